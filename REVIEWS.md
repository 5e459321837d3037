# Reviews

Bugs 1, 2, 4, 6 and 7 below have been fixed. So has the harm of bug 3: with the lock deleted, two
calls can still take up one case, but only the first to save it is kept. Bug 5, and what's listed
for the owner to decide, stay as built.

## 2027-01-07, of commit ca7126e

Tried on the built program, with the sample codes unless it says otherwise:
- Both sides of a wait's end and of a deadline, odd amounts, dates, text, options and time zones,
  broken codes files, 2,000 codes with a 3 MB statement, and the report piped back in.
- A real terminal with vim and ed: pastes, a small window, long choices, Ctrl-C and a hang-up.
- The list and three purges of 30,000 cases, which matched a separate model.
- A case cut short or changed at every byte, links, no room to write, killed saves and purges, files
  replaced during a call, and twelve desks calling, resuming and purging at once.

Not tried: desks that run as different users, a network disk, or a real power cut.

No call got a wrong code or deadline. The bugs are in what's kept. Below, answers are separated by
`|`, and "the lamp call" is `2027-01-02|49.90|Lamp Shop|1`, whose input ends there, so it's open.

### Bugs, worst first

1. **A resumed call can overwrite another cardholder's closed case.**
   - Input: keep the lamp call in `cases`, and leave `--resume 1` at its first question. Archive the
     folder with `mv cases cases.old`. Take a new call with `--cases cases`:
     `2027-01-07|12.00|Oak Cafe|2|1|y|Billed two times.|1`, which is closed with P1 as case 1. Then
     finish the resumed call.
   - Right: Oak Cafe's case stays, since a closed case never changes and no second desk loses one
     (NOTES.md, rule 11). The lamp call is saved where it came from, or is "not kept".
   - Seen: both calls exit with 0 and "Case: 1". `cases/1.case` holds the lamp call, and Oak Cafe's
     case is gone, with no warning.
2. **Other desks' new calls can stop a resumed case from being kept, so it gets its code twice.**
   - Input: twelve desks share a folder. Each keeps the lamp call, resumes its own case at once with
     `y|n|y|It never came.|1`, and repeats. Nothing is killed, and the disk has room.
   - Right: each ends with C1 and its number, and is closed. README.md says that desks may share a
     folder and that the ending replaces the case, and no two of these calls have the same case.
   - Seen: 46 of 400 gave C1 with "Case: not kept", exit code 4 and `"…/808.case": it's busy`. Case
     808 was still listed as ready, and resuming it gave C1 again. In such a crowd, a purge also
     leaves some old cases, as "busy" or with "a copy of it is left". It took brand-new cases and
     scripted speed: there were none in 400 with two or four desks, or with no new calls.
3. **Deleting an empty lock file lets a closed case be reopened.**
   - Input: keep the lamp call, and leave `--resume 1` at its first question. Delete `1.lock`, as
     someone might who takes it for a leftover. At a second desk, resume with
     `y|n|y|It never came.|1`, which closes it with C1. At the first, answer `y` and end the input.
   - Right: one of the calls is refused or "not kept", and a closed case stays closed (rule 11).
     README.md allows deleting files by hand, and only says to leave the highest.
   - Seen: no warning. The case is open and listed again, its statement and verdict are gone, and a
     third call gives it C1 a second time.
4. **An editor that doesn't save UTF-8 garbles the statement, with no warning.**
   - Input: with `LC_ALL=C VISUAL=vim`, polish a statement by adding "I paid £49 at the Café.", which
     vim saves as Latin-1. Without a terminal, use
     `VISUAL='printf "I paid \24349 at the Caf\351.\n" >'` and
     `2027-01-07|49.90|Lamp Shop|1|n|y|It never came.|3|1`.
   - Right: the words are kept, or the interviewer is told before finishing, as a piped answer gets
     "That isn't UTF-8 text." NOTES.md gives U+FFFD only for control characters.
   - Seen: exit code 0, and the report has "I paid �49 at the Caf�." The statement isn't shown
     between the editor and the end of the call, which closes the case.
5. **A case file that's replaced by a copy of another isn't seen as damaged.**
   - Input: keep `2026-01-02|49.90|Old Shop|1|Old.|1` as case 1, and a waiting call as case 2. Run
     `cp cases/1.case cases/2.case`, then `--list`, then `--purge 2027-01-07`.
   - Right: case 2 is named as damaged and stays, with exit code 4. NOTES.md calls a case damaged
     "if its file was changed by anything but this program".
   - Seen: the list is empty, and the purge prints "Removed case 2", both with exit code 0. Likewise,
     putting back an earlier copy of a case that has since been closed lists it as ready again.

### For the owner to decide

Each of these was seen. They follow from the ticket, README.md or NOTES.md, but could hurt someone.
- **A purge trusts whichever codes file it's given.** With a file that had only P1, it removed for
  good a case that the full file listed as "ready, file by 2027-01-29". There's no trial run.
- **"Today" is the purging desk's.** One that was already on 8 January removed a case that a desk
  still on the 7th listed as ready, on its last day.
- **A correction can skip a wait.** `2027-01-02|49.90|Gym|4|1|2026-01-06`, with the year mistyped,
  and then "Canceled" corrected to a single order with a refund agreed, gives C4 with no query.
- **A closed case's report can't be printed again.** A call that was killed just after its save left
  a case closed with P1, and no report. It isn't listed, and `--resume` gives only the code and day.
- **A code that's "not kept" leaves its resumed case open.** With no room to write, the report gave
  C1 and the case stayed on the list, so it could be filed twice. A purge can't make room either.
- **A purge doesn't reach the temporary folder** (the open question in NOTES.md). A failed editor's
  draft, with the whole statement, outlived its case. After a hang-up, vim's swap file is left too.
- **Case files can be read by every user of the machine,** with the usual umask of 022.
- **Enter ends the statement.** A paste that the terminal didn't mark kept only its first line, with
  no warning.
- **A signal loses a 3 MB report that's stuck in a pipe,** if the answers came from a file.

## 2027-01-07, a second review, of commit 5ecd314

The code hasn't changed since the review above, and its bugs weren't tried again. Tried on the built
program, with the sample codes unless it says otherwise:
- Slow and failing disks, and disks without locks or atomic renames, by faults injected with strace.
  Signals during a save, and a desk that's stopped partway through one.
- 7,000 new and resumed calls on random codes files, with corrections, dropped lines, changed files
  and changed days. Their verdicts, deadlines, closings and list lines matched a separate model.
- Real midnights during a call, a codes file changed during one, and odd JSON in that file.
- At a terminal: choosing by typing, typing ahead, Ctrl-Z, `| tee` and `2> log`. Editors that
  return at once, or remove or relink the draft. Closed standard streams, and right-to-left text.
- A purge beside 37 files and folders with names like the program's own. It removed only the two
  that had the exact form of the library's temporary files.
- 2,000 questions, a menu of 10,000 and a folder of 200,000 case files, each in under two seconds.

Not tried: desks that run as different users, a real network disk, or a real power cut.

No call got a wrong code or deadline. Both bugs need a save that's held up. "The Oak Cafe call" is
`2027-01-07|12.00|Oak Cafe|2|1|y|Billed two times.|1`, or the same answers at a terminal.

### Bugs, worst first

6. **Ctrl-C or a hang-up during a slow save loses the report, and sometimes the whole call.**
   - Input: make each sync take 4 s, as a struggling shared disk might. At a terminal, with `cases`
     already made, run `strace -DD -f -o /dev/null -e inject=fsync:delay_enter=4s tmp/main
     codes.json --cases cases > report.txt`. Take the Oak Cafe call, choose "Finish with code P1",
     and when nothing happens, press Ctrl-C once.
   - Right: the report is in report.txt, or else on the screen (rule 8). README.md says that Ctrl-C
     ends a call with a report, and that a case which can't be kept still has its report printed.
     Its one exception is a report of megabytes in a pipe, and here standard output works.
   - Seen: after 12 s, "stopped: the grace period after a signal ran out". report.txt is empty, and
     the screen has no report. Case 1 is closed with P1, so it isn't listed and can't be resumed.
   - Likewise, with 6 s syncs, closing the terminal at "What next?" left an empty report.txt and no
     case. So did two Ctrl-Cs after "Finish", with 1 s syncs. With 3 s or 6 s syncs and one Ctrl-C,
     report.txt was empty, but the report was shown. With 2 s syncs, one Ctrl-C did no harm.
7. **One desk that's stuck in a save holds up every other desk's new call, with no limit.**
   - Input: take the Oak Cafe call, and send it SIGSTOP as soon as `.1.case.….saving~` appears in
     the folder. No fault is injected. At other desks, finish new calls with the same folder.
   - Right: they print their reports within seconds, under another number or as "not kept".
     README.md says that desks may share a folder, and these calls have nothing to do with the first.
   - Seen: two desks were still waiting after two minutes, with no report, and one that was left
     alone went on only when the first did. The message tells the interviewer to "end the run that
     has it", and to remove a file "on WASI". Giving up leads to bug 6, even on a fast disk: after
     two Ctrl-Cs, or closing the terminal, there was no report and no case. The moment in which a
     desk has to stall is short, unless the disk is slow.

### For the owner to decide

Each of these was seen, and isn't in the list above.
- **A call uses the codes file as it was when the program started.** A desk was left at its first
  question while P1's window was cut to 30 days. It then gave P1 to a charge of 2026-11-20, with a
  deadline of 2027-02-18, while a fresh call refused it. A desk could wait there overnight.
- **A correction is lost if the line drops before the yes, though the report shows it.** Keep
  `2026-01-02|49.90|Lamp Shop|1|It never came.|1`, with the year mistyped, and resume it with
  `n|2|2027-01-02`. The report has "Case: 1", the new date, and C1 "isn't ruled out, until
  2027-05-02". But the case has the old date, so it isn't listed, and `--purge 2027-01-01` removes it.
- **A cardholder who's asked to find a date isn't on the list.** After
  `2026-12-01|49.90|Lamp Shop|1|y|?|It never came.|1`, the report says that the date "must be known,
  by the deadline of 2027-03-31", and a call back with it gets C1. Only that report has the number.
- **"Refer for another reason" closes a waiting case for good, with no warning.** Its report still
  says "Try again from 2027-01-22", but the case is off the list and can't be resumed. At a terminal,
  typing "refer" picks that choice ahead of "Finish with this referral", which keeps the case open.
- **An editor that returns at once loses the polish, with no warning.** A stand-in for one that opens
  its own window saved a second later. The report had the old statement, and the edit stayed in the
  temporary folder, unnamed.
- **A wrong statement can't be corrected before the yes.** It's shown above "Is all of this still
  true?", but the menu that no opens has only the facts. The interviewer has to say yes first.
- **Some statements are changed with no warning.** Direction marks, as in pasted Hebrew or Arabic,
  and U+2028 line breaks are printed as U+FFFD. A Latin-1 terminal's £ and é are dropped. With
  `TERM=dumb`, the terminal cut a line of 5,000 characters to 4,095.
