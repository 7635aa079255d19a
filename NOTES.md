# Notes

## Open questions
- **Does a reel that outlasts the shift need a splice?** SPEC.md puts every slot in the plan or in
  the uncovered list, but only the operators on shift can splice. So such a reel is in the plan,
  marked as needing no splice this shift, and so is a slot that the job doesn't use.
- **What if the new reel runs out in the same shift?** The export doesn't give the size of the next
  reel, so each slot gets at most one splice. The lead has to run the tool again with fresh counts,
  and nothing says so: a slot that empties a full reel every 3 hours is still "All covered".
- **When exactly can a reel "no longer build a whole board"?** It's taken to be when its last whole
  board is finished, and not when that board is begun. The reject rate is taken as a share of all
  the parts on the reel, which gives an earlier runout than a share of the parts placed would.
  The last part can leave the reel up to a board's time before that, so on a line that takes longer
  than `--margin` for a board, the tape may be gone when the splice is due.
- **Is a window longer than its splice?** Here it's exactly as long, and every splice takes the same
  time. The lead has to count the walk between feeders in that time.
- **Should job.csv have to list every slot?** A slot that it leaves out is taken to be idle. So a
  file that was cut short is accepted, and the slots that it lost are shown as "not on this job".
  Asking for a row with 0 picks would catch that.
- **Should a count from the future be refused?** `--counted-at` may be as late as the plan's start,
  which suits a line that's idle until then. If the line is running, every forecast is that late.
- **Should a mail that goes after the plan's start be reported?** The start is fixed before the
  first mail, and each may take a minute. With a slow relay, an operator's list can go after their
  first splice was to begin, and it still counts as mailed.
- **Do real exports have long lists that wrap inside a cell?** A cell that spans lines is refused if
  it has as many commas as a row, since it looks just like rows that two stray quotes have joined.
  So a wrapped list of designators has to be put on one line, even in a column that's ignored.

## Rules that must always hold
1. A forecast runout is never later than the time when the remaining count, less the expected
   rejects, can no longer build a whole board.
2. No operator is given two splices whose windows overlap.
3. Every splice finishes before its reel's forecast runout, and a reel that's due and gets no splice
   is listed as uncovered.
4. Every slot appears once, in the plan or in the uncovered list, never both.
5. A reel is only left uncovered when the crew has no time for it.
6. Each operator is mailed their own splices and the lead the whole plan, with the uncovered reels
   first. If a mail may not have gone, the lead is told whose.
7. The relay password is never printed, logged or sent unencrypted.

## Other rules
- The line is taken to run without a stop from `--counted-at`. A stop only makes a forecast early.
- When reels compete, the one that runs out first is covered, and a tie goes by slots.csv's order.
- Operators take the splices in turn, in crew.csv's order, and any of them can splice any slot.
- A splice is as late as its margin allows, and ends on a whole minute where there's room. The
  margin is given up before a reel is. One window may begin at the second that the last one ends.
- Nothing in the export is guessed. It's refused if a file has no rows, a slot or a part is listed
  twice, the job names a slot that has no count, or a part that the job uses has no reject rate.
- A file is refused if it isn't UTF-8, two of its columns have the same name (even ignored ones), or
  it's a link that leads out of the folder.
- A slot that isn't in job.csv, or has 0 picks, runs out "not on this job". So does a reel that would
  last past the year 9999.
- Slots and parts are matched exactly, apart from spaces around them. Rates have up to 6 decimals.
- Two operators can't share a name or an address, whatever the case. A lead who also splices has a
  row for each role, and gets both mails.
- A local time that a change of the clocks repeats or skips is refused.
- A plan can't start before its counts were taken, and only a dry run can start in the past.
- The lead is mailed first. An operator with no splices is mailed too, to replace any earlier list.
- Each mail gets one try of up to a minute. A refused address doesn't stop the others, but after a
  failed connection or login the rest aren't tried. Running it again mails everyone a new plan.
- A run that's interrupted says no more, so anyone who isn't yet named may or may not have a mail.
- A relay's refusal is shown by its code and never its words, which could echo the password.
