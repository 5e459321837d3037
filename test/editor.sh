#!/bin/sh
# Polishes a statement with real child processes standing in for the editor.
set -eu
codes=$(dirname "$0")/../codes.json
mkdir drafts

# Holds an interview with the given editor, and checks the report's statement.
polish() {
  printf '%s\n' "$(date +%F)" 49.90 'Lamp Shop' 1 n y 'it nvr came' 3 1 |
    TMPDIR=${3:-$PWD/drafts} VISUAL=$1 "$PROGRAM" "$codes" > out 2> err
  grep -q '^Code: C1' out
  statement=$(sed '1,/^Statement:/d' out)
  [ "$statement" = "$2" ] || { echo "with $1, the statement is: $statement"; exit 1; }
}

polish 'sed -i "s/it nvr came/It never came.\nI waited./"' '  It never came.
  I waited.'
polish 'truncate -s 0' '  it nvr came'
grep -q "can't be blank" err
# An editor that writes a byte-order mark leaves one in an emptied file.
polish 'printf "\357\273\277" >' '  it nvr came'
grep -q "can't be blank" err
polish false '  it nvr came'
grep -q 'The editor failed' err
polish true '  it nvr came' "$PWD/no-such-folder"
grep -q 'The editor failed' err

# An editor that saves Latin-1 is caught before the next menu. The same words in UTF-8 are taken.
polish 'printf "I paid \24349 at the Caf\351.\n" >' '  it nvr came'
sed -n '/^What next/,$p' err | sed '1d; /^What next/,$d' > between
grep -q "didn't save UTF-8 text" between
grep -qF 'I paid �49 at the Caf�.' between
grep -q 'The statement is unchanged' between
polish 'printf "I paid £49 at the Café.\n" >' '  I paid £49 at the Café.'
if grep -q 'UTF-8\|unchanged' err; then exit 1; fi

# The cardholder's words aren't left on the disk, unless they're an edit that would be lost.
[ -z "$(ls -A drafts)" ]
polish 'sh -c "echo Draft > \$0; exit 1"' '  it nvr came'
grep -qF "$(ls -A drafts)" err
grep -qx Draft drafts/"$(ls -A drafts)"
