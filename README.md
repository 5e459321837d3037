# Dispute intake interview

A console for a card issuer's call desk. It takes down the transaction, offers a menu of
complaints, and asks the follow-up questions that the remaining reason codes depend on. It ends by
printing one code with its filing deadline, or else a referral that says why, followed by the facts
and the cardholder's statement.

## Running it

    stet build -o tmp/intake
    tmp/intake codes.json

Questions go to standard error and the report to standard output, so `> report.txt` saves just the
report. On a terminal, choose from a menu with the arrow keys or by typing a few letters. Before
finishing, you can correct any fact, polish the statement in the editor that VISUAL or EDITOR names,
or refer the call yourself. Ctrl-C ends the call with a referral that has what's known so far.

If the editor doesn't save UTF-8 text, you're told at once and shown what could be read of it, and
the statement stays as it was. A file with a NUL in it, as UTF-16 has, doesn't count as text. A "�"
that's saved as UTF-8 is taken like any other character.

A mistyped year could skip a wait. So when you type a follow-up date that's before the transaction,
and a code that the other facts don't rule out has a wait on it, you're asked: "That is 361 days
before the transaction. Is it right?" Yes keeps the date, and no asks for it again. This has two
limits:
- The query comes only when that date is typed, at first or as a correction. Correcting some other
  fact brings none, even if the date is then before the transaction, or then starts a wait.
- A wrong date on or after the transaction isn't noticed.

Without a terminal, it reads one answer a line, and the menus are numbered:

    printf '%s\n' "$(date +%F)" 49.90 'Lamp Shop' 2 1 y 'I was charged twice.' 1 |
      tmp/intake codes.json 2> /dev/null

On 7 January 2027, that prints:

    Code: P1 (Duplicate charge)
    Filing deadline: 2027-04-07
    Interview date: 2027-01-07

    Facts:
      Transaction date: 2027-01-07 (today)
      Amount: 49.90
      Merchant: Lamp Shop
      Complaint: I was charged twice, or the wrong amount
      Error in the charge: It is on this card twice
      One purchase: yes

    Statement:
      I was charged twice.

It exits with 0 after a code or a referral, 1 if the call was cut short, 2 if it couldn't start, and
3 if the report couldn't be written, as on a full disk. It then says why on standard error, and
shows the whole report there. Standard output may have the first part of it. If the answers come
from a file, and a report of megabytes is stuck in a pipe, a signal may end the program before that.
It does if standard error is stuck too.

## Cases

    tmp/intake codes.json --cases cases                      # a new call, which is kept
    tmp/intake codes.json --cases cases --list               # who is waiting
    tmp/intake codes.json --cases cases --resume 1           # the cardholder has called back
    tmp/intake codes.json --cases cases --purge 2027-01-01   # clear out old cases

**Keeping.** With `--cases`, each call whose complaint was chosen is kept in that folder, with the
facts that its report lists and the statement. A new call makes the folder if it's missing. The
report has "Case: 1" under its interview date. The case is open if the call was cut short or ended
with "no code's conditions are met", and any other ending closes it for good.

If it can't be kept, the program says why, prints the report with "Case: not kept" and exits with 4,
unless it's 3. A disk that fails at the very end of the save may have the case even so.

A slow disk is waited for. After Ctrl-C or a hang-up, the save gets five more seconds, and pressing
Ctrl-C again changes nothing. If the save hasn't finished by then, the report says "Case: not kept",
though the folder may have the case even so. The program then ends by that signal.

**Calling back.** `--resume` judges an open case for today, by today's codes file. A kept complaint
or answer is dropped, with a message, unless the file still has its id, wording and kind of answer,
and for a menu, its choice's id and wording. A dropped complaint is asked for first.

You're then shown the facts and the statement, and asked "Is all of this still true?". No lets you
correct a fact or refer the call. After yes, only what's missing is asked for, and a kept date isn't
queried again. The ending replaces the case. A call that's killed, or is cut short before the yes,
leaves it as it was.

If the case has changed during the call, or the folder was moved, the call changes nothing. It says
so, prints its report with "Case: not kept" and exits with 4.

**Who is waiting.** `--list` prints the open cases that a code could still take, today or later:

    2 ready, file by 2027-04-02: 49.90 Lamp Shop
    1 waits until 2027-01-22, file by 2027-05-02: 49.90 Lamp Shop

"Ready" means that some code isn't ruled out today. "File by" is the earliest deadline of the codes
that aren't ruled out today, or on the day that the case waits for. The list is sorted by it, and
then by number. If a complaint is dropped, every code counts as covering it. Damaged cases are named
on standard error, and the exit code is then 4. It's 3 if the list couldn't be written.

These stop the program before any question, with exit code 2: `--resume` or `--list` without
`--cases`, the two together, a folder that can't be used, and resuming a case that's unknown,
closed, removed, damaged or in another call.

**Clearing out.** `--purge DATE` asks nothing, and removes each case that was closed before that
date, going by the interview date of the report that closed it. It also removes each open case that
lapsed before it: its transaction date plus the longest window of any code in today's file is before
that date. It prints a line such as `Removed case 1` for each, in order of number.

A case that's damaged, or can't be removed, stays and is named on standard error with the reason,
and the exit code is 4. An old case can't be removed while it's in a call, or on a disk with no room
left at all. If a line can't be written, its case is named on standard error, the purge goes on, and
the exit code is 3. These stop it before anything is removed, with exit code 2: `--purge` without
`--cases`, or with `--resume` or `--list`, a date that's malformed or later than today, and a folder
that's missing or can't be used.

A purge also clears the hidden copies that killed saves have left in the folder. It has limits:
- It doesn't reach saved reports, backups, an edit that was left in a desk's temporary folder, or
  the disk's freed blocks.
- If it's killed, or the disk fails at the very end of a removal, one case may be gone without its
  line. Run it again to finish the rest.

**The folder.** Several desks may share it, if its disk has file locks. Desks that run as different
users have to be able to write each other's files, as with a common group and `umask 002`. Case 1 is
the file `1.case`, which has a checksum, so an edit by hand damages it. An empty `1.lock` appears
once it has been resumed. A removed case's file stays, with just the word "removed" in it, so that
its number is never used again. A new case gets the number after the highest file, so if you delete
files by hand, leave that one. It doesn't wait for a desk that's saving under that number, but takes
the next, so a number may be skipped.

## The codes file

codes.json is a made-up sample, and not any card network's rules. The file has three parts.

- `complaints` is the first menu, as ids and their wording. "Something else" is added to it.
- `questions` gives each follow-up its wording (`ask`), its name in the report (`fact`) and its kind
  of `answer`.
- `codes` gives each code its `code`, `title`, the `complaints` that it covers, `window_days`, an
  optional `min_amount` and its `conditions`. A condition names a `question` and what the answer
  `must` do. All of them have to hold, and they're asked about in the order written.

| `answer` | `must` |
|-|-|
| `"yes_no"` | `"be_yes"` or `"be_no"` |
| `{"menu": {"id": "Wording"}}` | `{"be_one_of": ["id"]}` |
| `"date"` | `{"wait_full_days": 15}` or `"be_before_transaction"` |
| `{"date_if": "Was there one?"}` | The same. If there's no such date, there's nothing to wait for, and it isn't before the transaction |

Codes may share a question only if it means the same for each. An answer still counts after any
other fact is corrected, so it passes from one code to another without being asked for again. That's
why the sample asks separately for proof of another payment and for a receipt that shows the
agreed amount.

These mistakes stop the program before the first question:
- A name that's unknown, missing or repeated, a value of the wrong kind, blank wording or an empty
  menu.
- A window or a wait outside 0 to 36,500 days, or a `min_amount` that's negative or isn't a whole
  number of cents.
- No codes at all.
- Two codes, two choices of one menu, or two questions' names in the report, that are the same apart
  from spaces at their ends. The menu of complaints counts, with its added "Something else", and
  the names count with the report's own "Transaction date", "Amount", "Merchant" and "Complaint".
  Different menus may share a wording.
- A code that names a complaint, a question or a choice that the file lacks.
- A condition that doesn't suit its question, or conditions of one code that no answer can meet
  together, such as both yes and no.

The program can't tell that a number or a wording is wrong. Codes may overlap, and a call that
qualifies for two is referred.

## What's proved, and what's tested

These are proved for any codes, any answers and any date of the call:
- A code is offered only if it covers the complaint, the amount is enough, and each of its
  conditions has been answered and holds. That includes the full days of a wait.
- Its filing deadline is the transaction date plus its window in calendar days, and hasn't passed.
- A code is offered exactly when it qualifies and every other one is ruled out. "No code" is the
  verdict exactly when all are ruled out, and "more than one" exactly when two or more qualify.
- The reason chosen for a refusal is true: another complaint, a passed deadline, too small an
  amount, or one of the code's own conditions. The day worked out for the end of a wait is the first
  on which it's over, and there is such a day unless it's after the year 9999.
- If the reason is a wait, none of the answers given stands against the code once that wait is over.

These are proved of a whole call, new or resumed, with any corrections and however the date changes:
- If it ends with a code, "no code" or "more than one", that's the right verdict for the facts that
  it lists, on its interview date. That date is the last one read from the clock, and was read after
  the last menu was answered.
- Unless it's cut short, each fact that it lists is what was answered the last time that it was
  asked for, or else what was kept.
- Unless it's cut short, no answer is left out that would change whether a code qualifies or is
  ruled out, or would rule it out on a later day.
- Except to correct it, a follow-up is asked only if the interview has no answer to it, and a code
  that's still possible depends on it. No answer is forgotten during the call.
- A follow-up date that calls for the query is taken only after a yes to it, and no other date is
  queried. That's judged on the last date read from the clock.
- Unless it's cut short, it has a statement that isn't blank, whatever the editor saves.
- One report is sent to standard output, and it's made from that call's outcome and statement.
- If that write fails, the whole report is sent to standard error, unless the program is killed
  first.

These are proved of cases:
- A resumed call gives a code, or asks a new follow-up, only after its own yes. Except to correct
  it, it never asks for a kept answer that still counts.
- If one call gets a code, another with the same day and codes, whose facts agree with it, can't get
  a different one or be told that there's none.
- A kept complaint or answer is dropped exactly when the codes file has changed as described above.
  With the same file, a case gives back its report's facts and its statement.
- If a call ends with a code, what it saves is a closed case.
- A call can resume only a case that's open when the call takes it up. It saves only its own ending,
  and saves nothing if it's cut short before the yes.
- A call or a purge replaces a case only after reading its file again, and finding the same case.
- A new case is saved only under a name that's free.
- The list changes no file. Of the cases that it reads, it picks every open one that a code could
  take today or later, with the first such day and that day's earliest deadline.

These are proved of a purge:
- It removes a case only if the case's file says that it was closed, or had lapsed, before the date
  that was given. A date that's later than today removes nothing.
- From that date on, an open case that it removes wouldn't have been listed. No code in today's file
  could have taken it, unless its transaction date was corrected.
- It looks at each case that it finds, and either removes an old one or fails on that case.
- It prints "Removed case 1" only after that case's file has been replaced by the word "removed".

The proofs of cases and purges each follow one desk. They show that it takes a lock and then reads
the case, before it changes it. That the lock keeps other desks out is only tested. So is telling
that the folder was moved, or that the file changed while the save waited for the disk. A change by
hand in the instant before the new file takes its place is still lost. REVIEWS.md has the known
bugs.

Once its JSON has been read, a codes file is proved to be accepted exactly when it has none of the
last four kinds of mistake above. No accepted `min_amount` is negative. Taking the spaces off the
ends of a code, a choice or a name, before they're compared, is only tested.

The proofs stop at the words, the clock and the disk. These are only tested:
- Reading the options and the file's JSON, turning what's typed into answers, and which fact a
  choice in the menu of corrections asks for again.
- Turning the clock's time into today's date.
- The query's wording, that the clock is read for it after the date is typed, and that a no asks for
  just the date again.
- The report's wording, including that it spells out the code, the deadline and the reasons that
  were chosen, and that it leaves out needless answers.
- That a call is referred by the interviewer or cut short only when that happened, and that one
  that's cut short lists what's known.
- That the statement is the one that was last typed or saved, and that an edit which isn't UTF-8 is
  refused.
- The exit code, and the message about a report that couldn't be written.
- That no crash, power cut, failing disk or second desk loses or damages a case, changes a closed
  one, or gives a number twice.
- That a desk which is busy or stuck holds up no other case.
- That no slow disk, Ctrl-C or hang-up ends the program before its report.
- That a call's case is saved, under the number in its report, and which referrals close it.
- That the closing date in a case's file, which a purge goes by, is its report's interview date.
- Finding the folder's cases, and telling that one is damaged.
- That nothing of a removed case is left in the folder, even after a crash or beside other desks.
- That a purge fails on a case only with good reason, and then names it. That it prints every line
  in order, and leaves the desk's own files alone.
- That the list prints a line for each case that it picked and for no other, and its wording and
  order.
- What a resumed call shows before the yes, and that a yes isn't taken for a transaction that's
  dated after today.
- The terminal's menus, signals and the editor, and that the editor prints nothing into the report.

Besides fixed calls, the tests play whole random calls on random codes files, with corrections,
midnights and dropped lines (src/player.tests). A separate plain model judges each question and each
line of the report (src/model.tests). They also keep, list, resume and purge such calls on later
days, as the codes change. The sample's codes, with their fifteen days, are compared with a model of
their own.

A few things are checked as it runs, and would stop it with a panic and no report: that an id which
it looks up is in the codes file, that a code which is still open has a question left, that only an
answer breaks a condition and only a date breaks a wait, that a resumed case has a complaint by the
time that it's replaced, and that a deadline isn't after the year 9999.
