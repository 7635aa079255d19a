# Reel Runout Splice Mailer

On a surface-mount line, a machine picks parts from reels of tape, one reel to a slot, and places
them on circuit boards. If a reel runs out, the machine stops. An operator prevents that by splicing
a new reel onto the end of the old one shortly beforehand.

This command plans those splices for the line's lead. It forecasts when each reel will run out, and
spreads the splices across the operators on shift so that nobody has two at once. It prints the
plan, mails it to the lead, and mails each operator their own list. A reel that can't be spliced in
time is called *uncovered*, and those come first in the plan.

## Planning a shift
Build the program with `stet release -o out/splice-mailer`, and keep the files in out/ together.

Put the first four of these CSV files in a folder, as in example/. The list of spare reels is
optional, and may be anywhere. Other columns are ignored.

| File | Columns |
|-|-|
| slots.csv | `slot`, `part`, `remaining` |
| job.csv | `slot`, `picks_per_board` |
| rejects.csv | `part`, `reject_percent` (0.8 means 0.8%) |
| crew.csv | `name`, `email`, `role` (one `lead`, and any number of `operator`) |
| The spares | `reel`, `part`, `remaining` |

This plans a morning shift with spare reels and a break at noon, and mails nothing. Leave out
`TZ=UTC` to work in your own time zone.

    TZ=UTC out/splice-mailer example --boards-per-hour 120 --counted-at 2027-01-07T05:50 \
      --start 2027-01-07T06:00 --shift-end 2027-01-07T14:00 --spares example/spares.csv \
      --break-start 2027-01-07T12:00 --break-end 2027-01-07T12:30 --dry-run

It prints this plan:

    Splice plan for Thu 7 Jan 2027 06:00:00 UTC to 14:00:00
    Break: 12:00:00 to 12:30:00

    UNCOVERED: 2
    Slot  Part          Runs out  New reel  Why
    F04   LED-GRN-0603  06:03:30  D-0518    no operator is free in time
    F05   MCU-QFN48     06:04:00  none      no spare reel

    SPLICES: 6
    From      To        Slot  Part           Runs out  New reel  Operator
    06:00:00  06:03:00  F02   CAP-100N-0402  06:03:30  C-2210    Ann
    06:00:00  06:03:00  F03   CAP-10U-0805   06:03:30  C-3307    Bo
    08:35:00  08:38:00  F01   RES-10K-0402   08:43:30  R-1041    Ann
    09:41:00  09:44:00  F08   IND-4U7-1210   09:49:00  L-0077    Bo
    11:57:00  12:00:00  F01   RES-10K-0402   12:10:00  R-1042    Ann
    13:25:00  13:28:00  F02   CAP-100N-0402  13:33:00  C-2211    Bo

    NO SPLICE THIS SHIFT: 6
    Slot  Part           Runs out
    F06   CONN-USB-C     17:29:00
    F03   CAP-10U-0805   18:31:30
    F01   RES-10K-0402   19:03:30
    F02   CAP-100N-0402  21:02:00
    F08   IND-4U7-1210   8 Jan 02:25:00
    F07   RES-0R-0603    not on this job

Ann and Bo are both busy at 06:00, so nobody can get to F04, and there's no spare of F05's part. F01
needs two new reels. Its second runs out during the break, so Ann splices it just before noon.

To mail the plan, give your own times, and name your mail relay in place of `--dry-run`. Put the
relay's password in the variable `RELAY_PASSWORD`.

    --relay smtp.example.com:587 --relay-user line3

Mail goes by STARTTLS. Use `--tls implicit` for port 465, or `--tls off` for a relay that has
neither TLS nor a login. Standard error says what became of each mail.

The program exits with 0 if every reel is covered, 1 if some aren't (as here), 2 for bad input, and
3 if the plan couldn't be printed or a mail may not have gone.

## How the plan is made
`--help` lists every option, and NOTES.md has the finer rules.

**Times** are local unless they end in an offset. Without `--start`, the plan starts in 2 to 3
minutes. A reel's *runout* is when its last whole board is finished. The reel is *due* if that's no
later than `--handover` (30m) after the shift. Every other reel is listed last, with the slots that
the job doesn't use. Each splice takes `--splice-time` (3m), and ends `--margin` (5m) before its
runout if there's room.

**With `--spares`,** each runout that's due is given a spare of its part, and the plan and the
operators' mails say which reel to fetch. The slot's next runout is then forecast from its count
plus those of its spares so far. A slot is followed until a runout isn't due or is uncovered, so it
may have splices and then be uncovered. Without the option, only the first runout of each slot is
planned, and the lead's letter says so.

**The break** needs both of its times, and works with or without spares. A splice may end just as
the break starts, or begin just as it ends. One that would fall in the break is brought forward.
Failing that, it goes as soon after the break as it can, even with less margin, or else its reel is
uncovered. The line runs on through the break. Every letter gives the break's times, even if it's
outside the plan.

## Limits
- Planning again takes new counts and a new list of spares. Otherwise the reels that were spliced
  are shown as `already out`.
- A file that's cut short may still be accepted, and can hide a runout. A slot that job.csv leaves
  out is taken to be idle, and the cut can change the last number, so that 12 picks are read as 1.
- The line is taken to start at `--counted-at`. If it was running sooner on those counts, every
  forecast is that much too late.
- `--margin` should be at least one board's time, since the tape's last part can go up to a board
  before the runout.
- There's one break, for the whole crew. A second break, or staggered ones, can't be planned.
- A break is refused if it ends more than 12 hours before the plan starts, or starts more than 12
  hours after the shift ends. A nearer one is accepted, even if its date is wrong.
- No cell may span lines, even in an ignored column. It can't be told from rows that stray quotes,
  such as ditto marks, have joined. Quotes within one line are fine.
- A runout past the year 9999, as from a placeholder for a count, is shown as `after 9999`.
- A slow relay can deliver a list after the plan's start, and it still counts as mailed.

## What's proved, and what's only tested
What's proved holds for every input, in a run that doesn't crash, and assumes that Stet's libraries
do what they claim. `stet prove --list-claims` lists each claim.

**The input.** It's proved that no row of a file is lost or swallowed by another, and that each slot
is forecast from its own count, picks and reject rate. Input is refused if it lists a slot, a part,
a spare or an operator twice, if it lacks something that a forecast needs, or if the break is over
12 hours from the plan. Opening the files, reading a cell or an option, and accepting good input are
only tested.

**Every plan.** It's proved that a forecast is right to the second, and never late. No operator has
two splices that overlap, and nobody has one in the break. Every splice gets its full time within
the shift and ends before its runout, and every other reel that's due is listed as uncovered. A
splice waits for the last whole minute that keeps its margin, unless it has to make way for its
operator's next one, the break or the shift's end. How a tie is settled, and the reason beside an
uncovered reel, are only tested.

**Without spares,** it's proved that every slot appears once, and that the operators take turns. A
reel only loses its splice or its margin if reels that run out no later need all the time that would
have done. That no other schedule covers more reels is only tested.

**With spares,** it's proved that each slot's runouts appear once each, so if none is uncovered, no
slot is forecast to run dry by the end of the handover. No splice begins before its slot's previous
runout, and no spare is given out twice or for another part. A slot is never left with no spare, or
with one that even an idle crew couldn't splice again in time, while a big enough spare in stock
would avoid that. A runout that has a spare is only uncovered if the printed plan leaves nobody free
for it, though another plan might cover it. Which of the suitable spares is taken, who gets a
splice, whether it keeps its margin and whether it's brought ahead of the break are only tested.

**The mail.** It's proved that the lead's letter is the printed plan, with the uncovered reels
first, and that an operator's has all of their splices and nobody else's. Each letter gets at most
one try, and is only reported as mailed if the relay accepted it. A dry run, or one that refuses its
input, mails nothing. The exit code that's chosen hides neither a lost mail nor an uncovered reel.
The password is only sent after a TLS handshake, and only one small module can read it. Laying out a
letter as text, showing a time in the local zone, talking to the relay, trusting its certificate,
keeping the password out of the output, writing to standard error and exiting are only tested.
