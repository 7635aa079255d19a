# Reviews

## 2027-01-07: the whole program, after the meal break (76d6c74)
**No bug found.**

### What was tried
All of it was on the built program.
- 40,000 small random shifts and 1,500 full ones, most with spares and a break, against a separate
  model in exact fractions. Forecasts, spares, reasons and exit codes all matched. No window
  overlapped another or the break, no reel was uncovered while the printed plan left someone free,
  and no splice was put off for the break while someone was free before it. A few with spares lost
  some margin, as in 3 below.
- The 16 given cases. Breaks that cover the whole plan or its start, end at 24:00, fall on another
  day, or span a change of the clocks. Odd time zones, and the largest counts, rates and spans.
- Files with decimal commas, stray quotes, a BOM, UTF-16, bare CRs or their content twice. Files
  that were cut short, linked, or replaced during a run, and the plan piped back in as the spares.
- A relay that refuses one address or one message, hangs up, answers nonsense, is slow or hangs.
  Two runs at once, a full disk, and names and parts that are very long or look like mail syntax.
- 5,000 slots with 50,000 spares of one part took 1 s, or 6 s if nearly all were too small.

### For the owner to decide
Each follows README.md or NOTES.md as written, but could hurt a user. Unless it says otherwise, a
case has one operator, 60 boards an hour, 1 pick a board and no rejects, so a part lasts a minute.
It's counted and starts at 09:00 and ends at 14:00, with a break from 10:00 to 10:30. Each slot has
its own part, and its spares are given in the file's order.

1. **With spares, a reel can run dry in the break although the operator had time.** F1 has 54 parts
   and spares of 12 and 900, F2 has 54 and spares of 20 and 900, and F3 has 70 and a spare of 900.
   F2's 10:14 runout is uncovered, with `no operator is free in time`. F3 holds the 09:57 window,
   though it could go at 09:51, when the operator is idle. With only 65 parts in F3, that's what
   happens, and all are covered. The rule that a plan is never dealt again allows this. Should a
   splice be able to change places in its own operator's list, to save a reel?
2. **A small spare is chosen that's sure to run out in the break.** F1 has 59 parts, and spares of
   15 and 900. It gets the 15 at 09:51, and its 10:14 runout is then uncovered, however many
   operators there are. Taking the 900 would cover the shift. Should such a spare be passed over?
3. **With spares, a less urgent splice can cost a more urgent one some margin** (the open question
   in NOTES.md). F1 has 55 parts and spares of 9 and 900, and F2 has 54 and spares of 41 and 900.
   F2's splice for 10:35 is brought forward to 09:54, so F1's ends 4 minutes before its 10:04 runout,
   and not 5. In 8 of the 1,500 full shifts, a splice lost margin although its own operator was idle
   at a time that would have kept it.
4. **A break with the wrong date is accepted.** With yesterday's break, as from a recalled command,
   a reel of 80 parts is spliced at 10:12, in today's break, and the run exits with 0. The only sign
   is `Break: 6 Jan 10:00:00 to 6 Jan 10:30:00`. Should a break on another day get a warning?
5. **A job.csv that's cut short can give "All covered".** Cut example/job.csv to its first 26 bytes,
   and run README.md's dry run. Seven slots are "not on this job", as its limits warn. But F01's 12
   picks are also read as 1, so its runout moves from 08:43:30 to the next day. It exits with 0.
   The limits don't say that a cut can change a number.
6. **Three limits that the owner has already accepted still apply, with no warning in a run.**
   - At 4 boards an hour, with no break, a reel of 6 parts is spliced at 10:22, though its last
     board is begun at 10:15.
   - `--counted-at` may be in the future, which makes every forecast late if the line is running.
   - Lists that a slow relay took 5 seconds after the plan's start were reported as mailed.

## 2027-01-07: a second look, where the first didn't (5a3555b)
**One bug found.** Its cases are written as those above are, and use `--spares`.

### Bug: a splice isn't put where the least margin is lost, which can leave a reel uncovered
NOTES.md says that where the usual dealing would begin a splice too early, "a splice goes where the
least margin is lost". Here one loses margin although its operator is idle at a time that costs no
splice any. F1 and F2 each have 51 parts, and spares of 9 and 900. F3 has 48, and spares of 16 and
900.

1. **A reel runs dry in the break.** Add F4, with 57 parts and spares of 12 and 900.
   - Right: F3's splice for 10:04 is at 09:48, where it keeps its margin and costs the others none.
     That leaves 09:57 for F4's 10:09 runout, so all are covered. Nothing has to be dealt again.
   - Seen: F3's is at 09:57, with 4 minutes of margin. F4's 10:09 runout is uncovered, with
     `no operator is free in time`, and the run exits with 1. With a smaller spare for F3, of 14
     parts, the program prints the right order and exits with 0.
2. **Margin is lost for nothing.** Take just the three slots, with no break.
   - Right: F3's splice for 10:04 is at 09:48, as the operator is idle from 09:46 to 09:51.
   - Seen: it's at 09:57, with 4 minutes of margin. Add an F4 with 51 parts and spares of 10 and 900,
     and it's at 10:00, with 1 minute, though the operator is still idle from 09:46 to 09:51.
3. **A splice is brought further forward than it need be.** This has other counts. F1 and F2 each
   have 54 parts and spares of 9 and 900, F3 has 47 and spares of 9 and 900, and F4 has 70 and a
   spare of 900.
   - Right: F4's splice is at 09:51. That costs no margin, NOTES.md puts it as far down the list as
     it can go, and TICKET.md has it "end as near the break's start as it can".
   - Seen: it's at 09:45, and the operator is idle from 09:51 to 09:54.

This isn't 1 or 3 of the first review, or NOTES.md's open question. There, each splice did go where
the rules say. Case 2 has no break, and it's the least urgent splice that loses. The bug seems rare:
2,000 random full shifts with no break, of about 200 splices each, had nothing like case 2.

### What was tried
All of it was on the built program.
- 110,000 small random shifts with spares, most of them crowded around the break, each compared with
  its own variants. A break that no splice touched changed nothing, and the plan was the one without
  `--spares` wherever that began nothing too early. No splice that was put off could have gone
  sooner. In 80,000 of them, an extra operator never spoiled a covered plan. One shift led to the bug.
- 3,000 runs against a relay that gives random answers at any step, in each `--tls` mode, with and
  without pipelining. None crashed, showed the password, or was wrong to say "mailed" or "NOT MAILED".
- AUTH LOGIN, a relay with only HELO, a size limit, TLS 1.2, IPv6, a certificate for another host,
  text slipped in after STARTTLS, and odd passwords and addresses.
- About 100 ways to write a count, a rate, a time or a span. Each was read rightly or refused.
- Mixed line endings with stray quotes, unnamed columns, odd paths, spares from a pipe, and a closed
  standard output.
- 1,000 slots with 200 operators, and a week's plan with 28,000 splices. Each took under a second.

### For the owner to decide
1. **Planning again after lunch on the morning's counts gives an empty plan.** Run README.md's dry
   run with its spares and break, but `--start 2027-01-07T10:30`. Reels that the morning's plan
   spliced are `already out`, and the splices at 12:02 and 13:25 are gone. It exits with 1, but a real
   run would mail each operator an empty list that "replaces any earlier list". Should README.md say
   that planning again takes new counts?
2. **Ditto marks can still hide a row, if it's also a cell short.** In a job.csv with the columns
   `slot,picks_per_board,note,by`, the rows `F1,1,,"` and `F2,1,"` are read as one. F2 is then "not on
   this job", and the run exits with 0. NOTES.md's rule on commas allows this. Should every cell that
   spans lines be refused?
