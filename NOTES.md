# Notes

## Rules that must always hold
1. A forecast runout, first or later, is never later than the time when the remaining count, less
   the expected rejects, can no longer build a whole board. The break puts off no forecast.
2. No operator is given two splices whose windows overlap.
3. Nobody is given a splice during the break.
4. Every splice begins no sooner than its slot's previous runout, and finishes before its own. A
   reel that's due and gets no splice is listed as uncovered.
5. Without `--spares`, every slot appears once, in the plan or in the uncovered list, never both.
   With it, every runout appears once, and each slot's last is under UNCOVERED or NO SPLICE THIS
   SHIFT, never both.
6. A reel is only left uncovered when it has no spare, or the crew has no time for it outside the
   break. With `--spares`, having no time means that the printed plan leaves no operator free for it.
7. With `--spares`, "All covered" means that no slot is forecast to run dry by the end of the
   handover.
8. No spare is given out twice, or to a slot of another part.
9. No slot gets a spare that leaves its next runout no window, while a big enough one that doesn't
   is in stock. So a runout that's due takes the first unused spare of its part, in the file's
   order, that's big enough and leaves a window, or failing that the first that's big enough.
   - A spare is big enough if it puts the runout off by more than the splice time plus the margin.
   - It leaves a window if the next runout isn't due, or a splice could begin no sooner than this
     runout and end before the next, within the shift and outside the break. That splice needn't
     have any margin, and no operator need be free for it.
10. Each operator is mailed their own splices and the lead the whole plan, with the uncovered reels
    first. If a mail may not have gone, the lead is told whose.
11. The relay password is never printed, logged or sent unencrypted.
12. No row of a file is ever swallowed by another. So a file is refused if any cell has a line feed
    or a carriage return, even in the header or a blank row.
13. A slot is called "not on this job" just when the job doesn't use it, which is when job.csv
    leaves it out or gives it 0 picks.

## Other rules

### The input
- Nothing is guessed. A file is refused if it has no rows, or lists a slot, a part or a spare twice.
  So is a job that names a slot with no count, or uses a part with no reject rate, and a spare with
  a blank reel or part, even if nothing needs it.
- A file is refused if it isn't UTF-8, or two of its columns have the same name, even ignored ones.
- A file in the folder can't be a link that leads out of it. The spares may be anywhere, or a link.
- Slots and parts are matched exactly, apart from spaces around them.
- A reject rate is a share of all the parts on the reel. Rates have up to 6 decimals.
- Two operators can't share a name or an address, whatever the case. A lead who also splices has a
  row for each role, and gets both mails.
- A local time that a change of the clocks repeats or skips is refused.
- `--counted-at` may be in the future, but not after the plan's start. Only a dry run can start in
  the past.

### The plan
- The line is taken to run without a stop, so a stop only makes a forecast early.
- Runouts are settled earliest first, and a tie goes by slots.csv's order. So when reels compete for
  time or for a spare, the one that runs out first gets it, and a backlog is done most urgent first.
- Operators take the splices in turn, in crew.csv's order, and any of them can splice any slot.
- A window is exactly as long as its splice, and may begin at the second that the last one ends.
- A splice's usual window ends on the last whole minute that keeps its margin, or sooner if its
  operator's next splice begins or the shift ends. The margin is given up before a reel is.
- A splice whose usual window falls in the break is brought forward to end just as the break starts,
  even off the whole minute. Its operator's earlier splices move forward to make room. Where they
  can't all fit, the reels that run out first go before the break.
- An uncovered reel has the first reason that fits: `no spare reel` if none is big enough, `already
  out`, `too soon to splice`, or else `no operator is free in time`, even if the break is the cause.
- The year 9999 ends in UTC. Reels that outlast it are listed last, among the slots that aren't on
  the job, in slots.csv's order.

### The plan with `--spares`
- A runout that's uncovered for lack of time still takes its spare.
- Splices are dealt and placed as without the option, until that would begin one before its slot's
  previous runout. From then on, a splice may go to any place in any operator's list, and the next
  turn is the following operator's. These choose the place, in this order:
  1. No splice is pushed past the break to make room for a less urgent one.
  2. A splice whose margin calls for it to begin before the break ends only follows the break if no
     operator can fit it in before. That may cost a more urgent one some margin, but never its cover.
  3. It goes where it takes the least margin from any one splice, itself included. Margin that a
     splice has lost already doesn't count, nor does what it would lose anywhere.
  4. It goes to the first such operator in turn, as far down their list as it can.
- The plan is never dealt again to save a runout. The splices around a new one move to make room,
  but keep their operators and their order. So a runout can be uncovered that another dealing would
  cover.

### The mail
- The lead is mailed first. An operator with no splices is mailed too, to replace any earlier list.
- Each mail gets one try of up to a minute. A refused address doesn't stop the others, but after a
  failed connection or login the rest aren't tried. Running it again mails everyone a new plan.
- A run that's interrupted says no more, so anyone who isn't yet named may or may not have a mail.
- A relay's refusal is shown by its code and never its words, which could echo the password.
