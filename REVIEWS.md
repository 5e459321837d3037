# Reviews

## 2027-01-07, of commit ca7126e

Tried on the built program, with the sample codes unless it says otherwise:
- Both sides of a wait's end and of a deadline, odd amounts, dates, text, options and time zones,
  broken codes files, 2,000 codes with a 3 MB statement, and the report piped back in.
- A real terminal with vim and ed: pastes, a small window, long choices, Ctrl-C and a hang-up.
- The list and three purges of 30,000 cases, which matched a separate model.
- A case cut short or changed at every byte, links, no room to write, killed saves and purges, files
  replaced during a call, and twelve desks calling, resuming and purging at once.

Not tried: desks that run as different users, a network disk, or a real power cut.

No call got a wrong code or deadline. The bugs are in what's kept. Below, answers are separated by
`|`, and "the lamp call" is `2027-01-02|49.90|Lamp Shop|1`, whose input ends there, so it's open.

### Bugs, worst first

1. **A resumed call can overwrite another cardholder's closed case.**
   - Input: keep the lamp call in `cases`, and leave `--resume 1` at its first question. Archive the
     folder with `mv cases cases.old`. Take a new call with `--cases cases`:
     `2027-01-07|12.00|Oak Cafe|2|1|y|Billed two times.|1`, which is closed with P1 as case 1. Then
     finish the resumed call.
   - Right: Oak Cafe's case stays, since a closed case never changes and no second desk loses one
     (NOTES.md, rule 11). The lamp call is saved where it came from, or is "not kept".
   - Seen: both calls exit with 0 and "Case: 1". `cases/1.case` holds the lamp call, and Oak Cafe's
     case is gone, with no warning.
2. **Other desks' new calls can stop a resumed case from being kept, so it gets its code twice.**
   - Input: twelve desks share a folder. Each keeps the lamp call, resumes its own case at once with
     `y|n|y|It never came.|1`, and repeats. Nothing is killed, and the disk has room.
   - Right: each ends with C1 and its number, and is closed. README.md says that desks may share a
     folder and that the ending replaces the case, and no two of these calls have the same case.
   - Seen: 46 of 400 gave C1 with "Case: not kept", exit code 4 and `"…/808.case": it's busy`. Case
     808 was still listed as ready, and resuming it gave C1 again. In such a crowd, a purge also
     leaves some old cases, as "busy" or with "a copy of it is left". It took brand-new cases and
     scripted speed: there were none in 400 with two or four desks, or with no new calls.
3. **Deleting an empty lock file lets a closed case be reopened.**
   - Input: keep the lamp call, and leave `--resume 1` at its first question. Delete `1.lock`, as
     someone might who takes it for a leftover. At a second desk, resume with
     `y|n|y|It never came.|1`, which closes it with C1. At the first, answer `y` and end the input.
   - Right: one of the calls is refused or "not kept", and a closed case stays closed (rule 11).
     README.md allows deleting files by hand, and only says to leave the highest.
   - Seen: no warning. The case is open and listed again, its statement and verdict are gone, and a
     third call gives it C1 a second time.
4. **An editor that doesn't save UTF-8 garbles the statement, with no warning.**
   - Input: with `LC_ALL=C VISUAL=vim`, polish a statement by adding "I paid £49 at the Café.", which
     vim saves as Latin-1. Without a terminal, use
     `VISUAL='printf "I paid \24349 at the Caf\351.\n" >'` and
     `2027-01-07|49.90|Lamp Shop|1|n|y|It never came.|3|1`.
   - Right: the words are kept, or the interviewer is told before finishing, as a piped answer gets
     "That isn't UTF-8 text." NOTES.md gives U+FFFD only for control characters.
   - Seen: exit code 0, and the report has "I paid �49 at the Caf�." The statement isn't shown
     between the editor and the end of the call, which closes the case.
5. **A case file that's replaced by a copy of another isn't seen as damaged.**
   - Input: keep `2026-01-02|49.90|Old Shop|1|Old.|1` as case 1, and a waiting call as case 2. Run
     `cp cases/1.case cases/2.case`, then `--list`, then `--purge 2027-01-07`.
   - Right: case 2 is named as damaged and stays, with exit code 4. NOTES.md calls a case damaged
     "if its file was changed by anything but this program".
   - Seen: the list is empty, and the purge prints "Removed case 2", both with exit code 0. Likewise,
     putting back an earlier copy of a case that has since been closed lists it as ready again.

### For the owner to decide

Each of these was seen. They follow from the ticket, README.md or NOTES.md, but could hurt someone.
- **A purge trusts whichever codes file it's given.** With a file that had only P1, it removed for
  good a case that the full file listed as "ready, file by 2027-01-29". There's no trial run.
- **"Today" is the purging desk's.** One that was already on 8 January removed a case that a desk
  still on the 7th listed as ready, on its last day.
- **A correction can skip a wait.** `2027-01-02|49.90|Gym|4|1|2026-01-06`, with the year mistyped,
  and then "Canceled" corrected to a single order with a refund agreed, gives C4 with no query.
- **A closed case's report can't be printed again.** A call that was killed just after its save left
  a case closed with P1, and no report. It isn't listed, and `--resume` gives only the code and day.
- **A code that's "not kept" leaves its resumed case open.** With no room to write, the report gave
  C1 and the case stayed on the list, so it could be filed twice. A purge can't make room either.
- **A purge doesn't reach the temporary folder** (the open question in NOTES.md). A failed editor's
  draft, with the whole statement, outlived its case. After a hang-up, vim's swap file is left too.
- **Case files can be read by every user of the machine,** with the usual umask of 022.
- **Enter ends the statement.** A paste that the terminal didn't mark kept only its first line, with
  no warning.
- **A signal loses a 3 MB report that's stuck in a pipe,** if the answers came from a file.
