# Notes

## Open questions
None.

## Rules that must always hold
1. An interview ends with exactly one code or an explicit referral, never both and never neither.
2. A code is never offered while any of its conditions fails or hasn't been asked about.
3. Non-receipt isn't offered until fifteen full days after the promised date, if one was given.
4. The filing deadline is the transaction date plus the code's window in calendar days, and a code
   whose deadline has passed is refused.
5. A cardholder who qualifies for just one code is offered that code.
6. No question is asked that no remaining code depends on, and none twice, except to correct it.
7. A date that calls for the query is never taken without the interviewer's yes. It calls for one
   if it's typed for a follow-up, is before the transaction, and a code that the other facts don't
   rule out has a wait on it.
8. A call's report goes whole to standard output, once, or else is shown whole with the questions.
   No slow disk, other desk, Ctrl-C or hang-up costs a call its report. It has a case's number only
   if that case is known to be kept.
9. An accepted codes file has a code, and no two codes, choices of one menu, or questions' names in
   the report, that are the same apart from spaces at their ends. The menu of complaints counts,
   with "Something else", and the names count with the report's own "Transaction date", "Amount",
   "Merchant" and "Complaint".
10. A resumed case gets a code only after that call's yes, and only the code that a new call with
    the same facts would get that day.
11. A closed case never changes, until a purge removes it. No crash or second desk loses or damages
    a kept case. Its number is never given to another, even after it's removed.
12. The list leaves out no open, undamaged case that a code could still take, today or later.
13. A purge removes only a case that was closed before its date, or an open one whose transaction
    date plus the longest window of any of today's codes is before it. That date is never later
    than today, so the list is the same after a purge as before.
14. Once a case is reported as removed, nothing of the cardholder's call is left in the folder, and
    no crash or second desk brings it back.
15. A desk that's busy or stuck doesn't keep another from saving or removing a different case,
    except that purges of one folder take turns.
16. A call never replaces a case that's closed, removed or someone else's. A call or a purge changes
    a case only if it's still as it was found, in the same folder.

## Other rules
- Fifteen full days count neither the promised day nor the day of the call. So a delivery promised
  for 1 March can be disputed from 17 March.
- If two codes qualify, the dispute is referred, with both named.
- A wait that ends after the filing deadline makes the code unusable, and the referral says so.
- A code can still be filed on the day of its deadline.
- "Today" is the date in the machine's time zone. A transaction can't be dated later.
- An amount is above zero, with at most two decimal places, and has no sign, comma or currency.
- The merchant, the statement and the reason for a referral can't be blank, which includes having
  only zero-width spaces. A yes-or-no question has no default.
- In rule 9, spaces include tabs, no-break spaces and zero-width spaces. Two codes, choices or
  names that differ in their capitals, or in the spaces between words, are accepted.
- Enter ends the statement. For more lines, use the editor, or paste them into a terminal that marks
  what's pasted.
- Control characters are printed as U+FFFD, and the statement is indented, so that nothing typed
  can pass for a line of the report.
- If midnight passes during a call, the codes are checked again for the new day before it can
  finish.
- An answer still counts after any other fact is corrected, including the complaint. It isn't asked
  for again, and it can rule out a code whose earlier questions were never asked.
- The report lists only the answers that a code depends on before it's ruled out, going through the
  codes and their conditions in the file's order, and then any other that a refusal rests on.
- A code is refused for one reason. If it fails several conditions, that's the first that waiting
  won't meet, or else the wait that ends last. Questions that weren't reached may still refuse it
  when the cardholder tries again.
- A call that's referred by the interviewer or cut short after midnight also lists the answers that
  mattered on the day that it began.
- If the editor fails or saves a blank statement, the statement stays as it was. With no editor set,
  the interviewer can type it again. With no terminal, what the editor prints goes to standard
  error.
- If the editor fails or the call is cut short after an edit was saved, the edit is left in the
  temporary folder. The screen names that file, and the report doesn't. An edit that isn't UTF-8 is
  only shown, and its file is removed.
- A date that the cardholder can't give meets no condition, so a code that needs it is refused.
- If a call is cut short partway through a question, that question counts as unanswered, or keeps
  its earlier answer if it was being corrected. The query about a date is part of its question.
- A kept answer's wording is its question's `ask`, and for a `date_if`, the yes-or-no question too.
  It has to match exactly. A new name in the report, or a change to a menu's other choices, drops
  nothing. "Something else" is never dropped.
- A resumed call that's cut short before the yes still has its case's number in the report, unless
  the case is no longer as it was found. Then it's "not kept" too.
- A case that was put back with the same contents, in the same folder, is as it was found. One in
  another folder of the same name never is.
- If two desks save one case, as they can once its lock file is deleted, the second waits up to five
  seconds for the first, and is then "not kept".
- Until the yes, the menu of corrections has every fact that's shown, even one that no code depends
  on today.
- A case with no statement that's referred before the yes is asked for one, after the reason.
- A yes isn't taken while the kept transaction date is later than today, as it can be at a desk in
  another time zone, since a new call would refuse that date. The menu of corrections opens instead.
- Ctrl-C at a terminal's question is a key, and not a signal, so a slow save is then waited for
  until a signal comes.
- SIGTERM is treated like Ctrl-C, but ends the program within 15 seconds whatever it's waiting for.
- A case is damaged if it can't be read, or if its file was changed by anything but this program.
- A folder that can't be made or written stops a call before its first question. A full disk
  doesn't, if the folder is there.
- An old case that's in a call can't be removed, so a purge names it and exits with 4.
- A purge refuses a folder that can't be written, even if no case in it is old.
- A purge clears what killed saves have left in the folder, whichever call it was for. If it can't
  clear an old case's, that case can't be removed.
- If a purge's line can't be written, it names that case on standard error and goes on. Exit code 3
  outranks 4.
