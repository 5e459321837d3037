# Dispute intake interview

This is a console for a card issuer's call desk. When a cardholder calls to say "the lamp never
came" or "I was charged twice", the interviewer runs it to find the one reason code that the dispute
qualifies for. It takes down the transaction, offers a menu of complaints, and asks only the
follow-up questions that decide between the codes. It ends by printing a report with one code and
its filing deadline, or else with a referral that says why there is none.

## Taking a call

Build the program, and start it with a file of reason codes, such as the sample:

    stet build -o tmp/intake
    tmp/intake codes.json

Choose from a menu with the arrow keys or by typing a few letters. If you type a date that's before
the transaction and could skip a wait, you're asked whether it's right. Before you finish, you can
correct any fact, polish the cardholder's statement in the editor that VISUAL or EDITOR names, or
refer the call yourself. Ctrl-C cuts the call short, with a referral that has what's known so far.

Questions go to standard error and the report to standard output, so `> report.txt` saves just the
report. Without a terminal, the program reads one answer a line, and the menus are numbered. This
is a whole call about a lamp that was charged twice today:

    printf '%s\n' "$(date +%F)" 49.90 'Lamp Shop' 2 1 y 'I was charged twice.' 1 |
      tmp/intake codes.json 2> /dev/null

It prints this report, with the dates of the day that you run it:

    Code: P1 (Duplicate charge)
    Filing deadline: 2027-04-07
    Interview date: 2027-01-07

    Facts:
      Transaction date: 2027-01-07 (today)
      Amount: 49.90
      Merchant: Lamp Shop
      Complaint: I was charged twice, or the wrong amount
      Error in the charge: It is on this card twice
      One purchase: yes

    Statement:
      I was charged twice.

## Keeping cases

Some cardholders have to call back, as when a delivery isn't yet fifteen days late. With
`--cases FOLDER`, each call that gets as far as its complaint is kept as a numbered case, and its
report has a line such as "Case: 1". The case stays open if the call was cut short, or ended with
"no code's conditions are met". Any other ending closes it for good.

In a new folder, these commands keep a call that's cut short, list it, finish it with code C1, and
then clear out the cases from before today, of which there are none yet:

    printf '%s\n' "$(date +%F)" 49.90 'Lamp Shop' 1 | tmp/intake codes.json --cases tmp/cases
    tmp/intake codes.json --cases tmp/cases --list
    printf '%s\n' y n y 'It never came.' 1 | tmp/intake codes.json --cases tmp/cases --resume 1
    tmp/intake codes.json --cases tmp/cases --purge "$(date +%F)"

**`--list`** prints the open cases that a code could still take, with the most urgent first. A case
is ready if some code isn't ruled out today.

    2 ready, file by 2027-04-02: 49.90 Lamp Shop
    1 waits until 2027-01-22, file by 2027-05-02: 49.90 Lamp Shop

**`--resume N`** judges an open case for today, by today's codes file. It shows the facts and the
statement, and asks "Is all of this still true?". No lets you correct a fact or refer the call.
After a yes, it asks only for what's missing, including any answer whose question has changed in
the codes file. The call's ending then replaces the case.

**`--purge DATE`** removes each case that was closed before that date, which can't be later than
today. It also removes each open case whose transaction date, plus the longest window of any code,
is before that date. It asks nothing, and prints a line such as `Removed case 1` for each.

Several desks may share the folder if its disk has file locks. Desks that run as different users
have to be able to write each other's files, as with a common group and `umask 002`. Don't edit a
case's file, since that damages it. A new case's number comes after the highest file's, so if you
delete files by hand, leave that one.

## Exit codes

| Code | Meaning |
|-|-|
| 0 | The call ended with a code or a referral, or the list or the purge is complete. |
| 1 | The call was cut short. |
| 2 | The program couldn't start, because of an option, the codes file, the folder or the case to resume. |
| 3 | Standard output couldn't be written. A call then shows its whole report on standard error. |
| 4 | The report says "Case: not kept", or a list or a purge met a case that's damaged or can't be removed. |

If more than one applies, 3 outranks 4, and both outrank 1.

## Limits

In a call:
- A call uses the codes file as it was at its start, and can't tell that a number or a wording in it
  is wrong.
- A date is queried only as it's typed, and only if it's before the transaction. Correcting some
  other fact brings no query, even if the date then skips a wait.
- The editor mustn't return until the edit is done, and has to save UTF-8.
- A signal can cut off a report that's stuck in a pipe, if it's megabytes long or standard error is
  stuck too.

With cases:
- "Refer for another reason" closes even a waiting case.
- An open case that waiting won't help, as with an unknown date, isn't listed, but can be resumed by
  its number.
- A correction isn't kept if the line drops before the yes, though the report shows it.
- A resumed case that couldn't be saved stays open, and a closed case's report can't be printed
  again.
- If a save is given up after a signal, or the disk fails at its very end, the folder may have a
  case that's reported as "not kept".
- A case's file that's replaced whole by another valid one isn't seen as damaged. A change by hand
  in the instant before a save is lost.
- The umask decides who can read the cases.

In a purge:
- A purge trusts its own desk's date and codes file. A repeated `--purge` takes the last date.
- It doesn't reach saved reports, backups, an edit that was left in a desk's temporary folder, or
  the disk's freed blocks.
- If it's killed or the disk fails, one case may be gone without its line. Run it again to finish.

NOTES.md has the finer rules, such as what happens after a signal or on a slow disk.

## The codes file

codes.json is a made-up sample, and not any card network's rules. The file has three parts.

- `complaints` is the first menu, as ids and their wording. "Something else" is added to it.
- `questions` gives each follow-up its wording (`ask`), its name in the report (`fact`) and its kind
  of `answer`.
- `codes` gives each code its `code`, `title`, the `complaints` that it covers, `window_days`, an
  optional `min_amount` and its `conditions`. A condition names a `question` and what the answer
  `must` do. All of them have to hold, and they're asked about in the order written.

| `answer` | `must` |
|-|-|
| `"yes_no"` | `"be_yes"` or `"be_no"` |
| `{"menu": {"id": "Wording"}}` | `{"be_one_of": ["id"]}` |
| `"date"` | `{"wait_full_days": 15}` or `"be_before_transaction"` |
| `{"date_if": "Was there one?"}` | The same. If there's no such date, there's nothing to wait for, and it isn't before the transaction |

Codes may overlap, and a call that qualifies for two is referred. They may share a question only if
it means the same for each, because an answer still counts after any other fact is corrected, and
isn't asked for again.

These mistakes stop the program before the first question:
- A name that's unknown, missing or repeated, a value of the wrong kind, blank wording or an empty
  menu.
- A window or a wait outside 0 to 36,500 days, or a `min_amount` that's negative or isn't a whole
  number of cents.
- No codes at all.
- Two codes, two choices of one menu, or two questions' names in the report, that are the same apart
  from spaces at their ends. The menu of complaints counts, with its added "Something else", and
  the names count with the report's own "Transaction date", "Amount", "Merchant" and "Complaint".
  Different menus may share a wording.
- A code that names a complaint, a question or a choice that the file lacks.
- A condition that doesn't suit its question, or conditions of one code that no answer can meet
  together, such as both yes and no.

## What's proved

These hold for any codes, any answers and any date, in a new call or a resumed one.

**The verdict.** A code qualifies when it covers the complaint, the amount is enough, its deadline
hasn't passed, and each of its conditions has been answered and holds, including the full days of a
wait. It's offered exactly when it qualifies and every other code is ruled out. Its deadline is the
transaction date plus its window in calendar days. "No code" is the verdict exactly when all are
ruled out, and "more than one" exactly when two or more qualify. The reason chosen for a refusal is
true. If it's a wait, the day worked out is the first on which the wait is over, and no answer that
was given stands against the code then.

**The interview.** Any of those three verdicts is the right one for the facts that the call lists,
on the date that was read from the clock after its last menu. Except to correct it, a follow-up is
asked only if it has no answer yet and a code that's still possible depends on it. A follow-up date
is queried exactly when it's before the transaction and a code that's otherwise possible has a wait
on it, and is then taken only after a yes. Unless the call is cut short, each fact that it lists is
as it was last given or kept, no answer is left out that would change whether a code qualifies or is
ruled out, and the statement isn't blank.

**The report.** One report is sent to standard output, and it's made from that call's outcome and
statement. If that write fails, all of it is sent to standard error, unless the program is killed
first.

**Cases.** A new case is saved only under a name that's free, and a call that ends with a code saves
only a closed case. Only an open case can be resumed. A call back gives a code, or asks a new
follow-up, only after its yes. It saves only its own ending, and nothing if it's cut short before
the yes. A kept complaint or answer is dropped exactly when the codes file no longer has it as it
was asked. Two calls on one day, with the same codes and facts that agree, can't get different
codes. A call or a purge replaces a case only after it has taken the lock, read the file again and
found the same case.

**The list and the purge.** The list changes no file. Of the cases that it reads, it picks every
open one that a code could take today or later, with the first such day and that day's earliest
deadline. A purge removes a case only if its file says that it was closed, or had lapsed, before a
date that's no later than today. No code in today's file could take such an open case from that date
on, unless its transaction date was corrected. The purge removes each old case that it finds, or
else fails on it, and prints "Removed case 1" only after it has replaced that case's file.

**The codes file.** Once its JSON has been read, a file is accepted exactly when it has none of the
last four kinds of mistake above. No accepted `min_amount` is negative.

## What's only tested

The proofs follow one desk, and stop at the words, the clock and the disk.

- **Input** is only tested. That covers the options, the file's JSON and the trimming of its names,
  turning what's typed into answers, which fact a correction asks for again, and working out today's
  date.
- **Wording** is only tested. That covers the questions, the messages and the exit codes, what a
  call back shows before the yes, that the report spells out the verdict that was chosen and omits
  needless answers, and that the list and the purge print all their lines, in order.
- **How a call ends** is only tested. That covers being referred or cut short only when that
  happened, what a call that's cut short lists, and that a yes isn't taken for a transaction that's
  dated after today.
- **The terminal, the editor and signals** are only tested. That covers the statement being the one
  that was last typed or saved, the refusal of an edit that isn't UTF-8, and that no slow disk,
  Ctrl-C or hang-up ends the program before its report.
- **The folder** is only tested. That covers finding its cases, telling that one is damaged or was
  moved, saving a call under its report's number and date, and which referrals close a case. It
  also covers a purge failing only with good reason, leaving other files alone, and leaving nothing
  of a removed case.
- **Crashes and other desks** are only tested. That covers the lock keeping others out, a stuck desk
  holding up no other case, and that no crash, power cut, failing disk or second desk loses or
  damages a case, changes a closed one or gives a number twice.

A few things are checked as the program runs, and would stop it with a panic and no report. For
example, an id that it looks up has to be in the codes file, and no deadline can be later than
the year 9999.

`stet prove` checks the proofs, and `stet test --scripts` runs the tests. Those in src/scenes/ run
the whole program on a simulated machine, and include random calls that a separate plain model
judges. The scripts in test/ run the built program with real terminals, editors and disks.
