# Notes

## Open questions
- **Does a reel that outlasts the shift need a splice?** SPEC.md puts every slot in the plan or in
  the uncovered list, but only the operators on shift can splice. So such a reel is in the plan,
  marked as needing no splice this shift, and so is a slot that the job doesn't use.
- **What if the new reel runs out in the same shift?** The export doesn't give the size of the next
  reel, so each slot gets at most one splice. The lead has to run the tool again with fresh counts.
- **When exactly can a reel "no longer build a whole board"?** It's taken to be when its last whole
  board is finished, and not when that board is begun. The reject rate is taken as a share of all
  the parts on the reel, which gives an earlier runout than a share of the parts placed would.
- **Is a window longer than its splice?** Here it's exactly as long, and every splice takes the same
  time. The lead has to count the walk between feeders in that time.

## Rules that must always hold
1. A forecast runout is never later than the time when the remaining count, less the expected
   rejects, can no longer build a whole board.
2. No operator is given two splices whose windows overlap.
3. Every splice finishes before its reel's forecast runout, and a reel that's due and gets no splice
   is listed as uncovered.
4. Every slot appears once, in the plan or in the uncovered list, never both.
5. A reel is only left uncovered when the crew has no time for it.
6. Each operator is mailed their own splices and the lead the whole plan, with the uncovered reels
   first. If a mail may not have gone, the lead is told whose.
7. The relay password is never printed, logged or sent unencrypted.
