# Notes

## Rules that must always hold
1. An interview ends with exactly one code or an explicit referral, never both and never neither. A
   cardholder who qualifies for just one code is offered that code.
2. A code is never offered while any of its conditions fails or hasn't been asked about. So
   non-receipt waits for fifteen full days after the promised date, if one was given.
3. The filing deadline is the transaction date plus the code's window in calendar days, and a code
   whose deadline has passed is refused.
4. No question is asked that no remaining code depends on, and none twice, except to correct it.
5. A follow-up date that's before the transaction is never taken without the interviewer's yes, if
   a code that the other facts don't rule out has a wait on it.
6. A call's report goes whole to standard output, once, or else is shown whole with the questions.
   No slow disk, other desk, Ctrl-C or hang-up costs a call its report. It has a case's number only
   if that case is known to be kept.
7. An accepted codes file has a code, and no two codes, choices of one menu, or names in the report
   that are the same apart from spaces at their ends.
8. A resumed case gets a code only after that call's yes, and only the code that a new call with
   the same facts would get that day.
9. A kept case changes in only two ways: its own call back replaces it while it's open, or a purge
   removes it. Either happens only if the case is still as it was found, in the same folder. Once
   it's reported as removed, nothing of the cardholder's call is left in the folder. No crash or
   second desk loses a case, damages it, brings it back or gives its number to another.
10. The list leaves out no open, undamaged case that a code could still take, today or later.
11. A purge removes only a case that was closed before its date, or an open one whose transaction
    date plus the longest window of any of today's codes is before it. That date is never later
    than today, so the list is the same after a purge as before.
12. A desk that's busy or stuck doesn't keep another from saving or removing a different case,
    except that purges of one folder take turns.

## Other rules

### Dates and verdicts
- "Today" is the date in the machine's time zone. A transaction can't be dated later.
- Fifteen full days count neither the promised day nor the day of the call. So a delivery promised
  for 1 March can be disputed from 17 March.
- A code can still be filed on the day of its deadline.
- A wait that ends after the filing deadline makes the code unusable, and the referral says so.
- A date that the cardholder can't give meets no condition, so a code that needs it is refused.
- A code is refused for one reason. If it fails several conditions, that's the first that waiting
  won't meet, or else the wait that ends last. Questions that weren't reached may still refuse it
  when the cardholder tries again.
- An answer from before a correction can rule out a code whose earlier questions were never asked.
- If midnight passes during a call, the codes are checked again for the new day before it can
  finish.

### What's typed
- An amount is above zero, with at most two decimal places, and has no sign, comma or currency.
- The merchant, the statement and the reason for a referral can't be blank, which includes having
  only zero-width spaces. A yes-or-no question has no default.
- Enter ends the statement. For more lines, use the editor, or paste them into a terminal that marks
  what's pasted.
- The query about a date says how many days it's before the transaction. Yes keeps the date, and no
  asks for just the date again.
- If a call is cut short partway through a question, that question counts as unanswered, or keeps
  its earlier answer if it was being corrected. The query about a date is part of its question.

### The editor
- If the editor fails or saves a blank statement, the statement stays as it was. With no editor set,
  the interviewer can type it again. With no terminal, what the editor prints goes to standard
  error.
- If the editor fails or the call is cut short after an edit was saved, the edit is left in the
  temporary folder. The screen names that file, and the report doesn't.
- If an edit isn't UTF-8, or has a NUL as UTF-16 does, the interviewer is shown what could be read
  of it. The statement stays as it was, and the file is removed. A U+FFFD saved as UTF-8 is taken.

### The report
- A referral for more than one code names each of them.
- The report lists only the answers that a code depends on before it's ruled out, going through the
  codes and their conditions in the file's order, and then any other that a refusal rests on.
- A call that's referred by the interviewer or cut short after midnight also lists the answers that
  mattered on the day that it began.
- Control characters are printed as U+FFFD, and the statement is indented, so that nothing typed
  can pass for a line of the report.
- If the report can't be written, the program says why, and standard output may have part of it.

### Signals
- A slow disk is waited for. After Ctrl-C or a hang-up, a save that takes more than five seconds
  longer is "not kept". Another Ctrl-C changes nothing. The program ends by that signal, once it has
  printed its report.
- SIGTERM is treated like Ctrl-C, but ends the program within 15 seconds whatever it's waiting for.
- Ctrl-C at a terminal's question is a key, and not a signal, so a slow save is then waited for
  until a signal comes.

### The codes file
- The spaces at the ends of a code, a choice or a name include tabs, no-break spaces and zero-width
  spaces. Capitals and the spaces between words do tell two of them apart.

### Calls back
- A kept complaint or answer is dropped, with a message, unless the codes file still has its id,
  wording and kind of answer, and for a menu, its choice's id and wording. An answer's wording is
  its question's `ask`, and for a `date_if`, the yes-or-no question too. It has to match exactly.
- A dropped complaint is asked for first. "Something else" is never dropped.
- A kept date isn't queried again.
- Until the yes, the menu of corrections has every fact that's shown, even one that no code depends
  on today.
- A yes isn't taken while the kept transaction date is later than today, as it can be at a desk in
  another time zone. The menu of corrections opens instead.
- A case with no statement that's referred before the yes is asked for one, after the reason.
- A call that's killed, or is cut short before the yes, leaves its case as it was. If it's cut
  short, its report still has the case's number.
- If the case has changed during the call, or the folder was moved, the call says so and is "not
  kept", however it ends.
- A case that was put back with the same contents, in the same folder, is as it was found. One in
  another folder of the same name never is.
- A case that's unknown, closed, removed, damaged or in another call is refused before any question.

### The folder
- A case has the facts that its last report listed, and the statement. Case 1 is the file `1.case`,
  and an empty `1.lock` appears once it has been resumed. A removed case's file stays, with just the
  word "removed" in it.
- A new call makes the folder if it's missing. `--resume`, `--list` and `--purge` need `--cases` and
  a folder that's there, and exclude each other.
- A new call takes the next number if another desk is saving under one, so a number may be skipped.
- A case is damaged if its file can't be read, doesn't match its checksum, or doesn't hold a case.
- A folder that can't be made or written stops a call before its first question. A full disk
  doesn't, if the folder is there.
- If two desks save one case, as they can once its lock file is deleted, the second waits up to five
  seconds for the first, and is then "not kept".

### The list and the purge
- "File by" is the earliest deadline of the codes that aren't ruled out today, or on the day that
  the case waits for. The list is sorted by it, and then by number. If a complaint is dropped, every
  code counts as covering it.
- The list and the purge name each damaged case on standard error, leave it, and go on.
- A purge goes in order of number, and by the interview date of the report that closed a case.
- A purge refuses a folder that can't be written, even if no case in it is old.
- A purge clears what killed saves have left in the folder, whichever call it was for.
- An old case can't be removed while it's in a call, while such a copy of it can't be cleared, or on
  a disk with no room at all. The purge names it with the reason, and goes on.
- If a purge's line can't be written, it names that case on standard error, and goes on.
