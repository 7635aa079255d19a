# Notes

## Open questions
- **With `--spares`, should a splice go where the least margin is lost even if none would begin too
  early?** It doesn't as built, since the ticket leaves the usual dealing as it was. It matters when
  the plan starts with a backlog. The last splice in it can then lose more margin than it would take
  from any one of the more urgent ones by going ahead of them.

## Rules that must always hold
1. A forecast runout, first or later, is never later than the time when the remaining count, less
   the expected rejects, can no longer build a whole board.
2. No operator is given two splices whose windows overlap.
3. Every splice begins no sooner than its slot's previous runout, and finishes before its own. A
   reel that's due and gets no splice is listed as uncovered.
4. Without `--spares`, every slot appears once, in the plan or in the uncovered list, never both.
   With it, every runout appears once, and each slot's last is under UNCOVERED or NO SPLICE THIS
   SHIFT, never both.
5. A reel is only left uncovered when the crew has no time for it, or it has no spare. With
   `--spares`, having no time means that the printed plan leaves no operator free for it.
6. Each operator is mailed their own splices and the lead the whole plan, with the uncovered reels
   first. If a mail may not have gone, the lead is told whose.
7. The relay password is never printed, logged or sent unencrypted.
8. No spare is given out twice, or to a slot of another part.
9. With `--spares`, "All covered" means that no slot is forecast to run dry by the end of the
   handover.
10. Nobody is given a splice during the break. Time in it doesn't count as free in rule 5.
11. The line doesn't stop for the break, so no forecast is put off by it.
12. No slot gets a spare that leaves its next runout no window, while a big enough one that doesn't
    is in stock.
13. No row of a file is ever swallowed by another.
14. Only a slot that the job doesn't use is called "not on this job".

## Other rules
- The line is taken to run without a stop from `--counted-at`. A stop only makes a forecast early.
- `--counted-at` may be in the future, as late as the plan's start.
- A reel runs out when its last whole board is finished, and not when that board is begun. The
  reject rate is a share of all the parts on the reel.
- A reel that outlasts the handover is in the plan, marked as needing no splice this shift. So is a
  slot that the job doesn't use.
- Without `--spares`, only the first runout of each slot is planned, and the lead's letter says so.
- A window is exactly as long as its splice, and every splice takes the same time.
- When reels compete, the one that runs out first is covered, and a tie goes by slots.csv's order.
- Operators take the splices in turn, in crew.csv's order, and any of them can splice any slot.
- A splice is as late as its margin allows, and ends on a whole minute where there's room. The
  margin is given up before a reel is. One window may begin at the second that the last one ends.
- Nothing in the export is guessed. It's refused if a file has no rows, a slot or a part is listed
  twice, the job names a slot that has no count, or a part that the job uses has no reject rate.
- A file is refused if it isn't UTF-8, two of its columns have the same name (even ignored ones), or
  it's a link that leads out of the folder.
- A cell spans lines if it has a line feed or a carriage return, even in the header or a blank row.
- job.csv needn't list every slot. One that it leaves out, or that has 0 picks, runs out "not on this
  job".
- A reel that would last past the year 9999, in UTC, runs out "after 9999". It's listed last, among
  the slots that aren't on the job, in slots.csv's order.
- Slots and parts are matched exactly, apart from spaces around them. Rates have up to 6 decimals.
- Two operators can't share a name or an address, whatever the case. A lead who also splices has a
  row for each role, and gets both mails.
- A local time that a change of the clocks repeats or skips is refused.
- A plan can't start before its counts were taken, and only a dry run can start in the past.
- The lead is mailed first. An operator with no splices is mailed too, to replace any earlier list.
- Each mail gets one try of up to a minute. A refused address doesn't stop the others, but after a
  failed connection or login the rest aren't tried. Running it again mails everyone a new plan.
- A mail that the relay accepts after the plan's start still counts as mailed.
- A run that's interrupted says no more, so anyone who isn't yet named may or may not have a mail.
- A relay's refusal is shown by its code and never its words, which could echo the password.

With `--spares`:
- The file is refused as the others are, so also if it has no rows. A blank reel or part, or a reel
  that's listed twice, is refused even if nothing needs it. The file may be anywhere, or be a link.
- Runouts are settled earliest first, and a tie goes by slots.csv's order.
- A spare is big enough if it puts the runout off by more than the splice time plus the margin. If
  no unused one of the part is, a runout that's due is uncovered as `no spare reel`, which comes
  before any other reason.
- Otherwise it takes the first of them, in the file's order, with which the slot's next runout isn't
  due or has a window, or failing that the first of them all. The others stay in stock.
- That window lies within the shift and outside the break, begins no sooner than this runout, and
  ends before the next. It needn't leave any margin, and no operator need be free for it.
- A slot's next runout is forecast from its count plus those of all its spares so far.
- A runout that's uncovered for lack of time still takes its spare. Nothing is forecast for a slot
  after an uncovered runout.
- Splices are dealt and placed as without the option, unless that would begin one too early. From
  then on, a splice goes where the least margin is lost: to the first such operator in turn, as far
  down their list as it can. The next turn is the following operator's.
- What counts is the most margin that putting it there takes from any one splice, itself included.
  Margin that a splice has lost already doesn't count, nor does what it would lose anywhere.
- The plan is never dealt again to save a runout. A runout is fitted into any operator's list at any
  place, and the splices around it move to make room, but keep their operators and their order. So
  one can be uncovered that another dealing would cover.

With a break:
- A splice would fall in the break if its usual window does, which ends on the last whole minute
  that keeps its margin, or as its operator's next splice begins or the shift ends.
- One that's brought forward ends just as the break starts, even off the whole minute, and its
  operator's earlier splices move forward to make room. Where they can't all fit, the reels that run
  out first go before the break.
- A reel that's uncovered because of the break has `no operator is free in time`, unless another
  reason comes first.
- With `--spares`, a splice whose margin calls for it to begin before the break ends only goes after
  the break if no operator can fit it in before. That comes ahead of its turn, and of losing the
  least margin. No splice is pushed past the break to make room for a less urgent one.
- Bringing a splice forward may cost a more urgent one some margin, though never its cover.
