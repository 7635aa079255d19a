# Reel Runout Splice Mailer

Forecasts when each slot's reel runs out, and spreads the splices across the operators on shift. It
prints the plan, mails it to the lead with the uncovered reels first, and mails each operator their
own list.

Build it with `stet release -o out/splice-mailer`, and keep the files in out/ together.

## Running it
Put four CSV files in a folder, as in example/. Other columns are ignored.

| File | Columns |
|-|-|
| slots.csv | `slot`, `part`, `remaining` |
| job.csv | `slot`, `picks_per_board` |
| rejects.csv | `part`, `reject_percent` (0.8 means 0.8%) |
| crew.csv | `name`, `email`, `role` (one `lead`, and any number of `operator`) |

To see a plan without mailing it:

    out/splice-mailer example --boards-per-hour 120 --counted-at 2027-01-07T05:50 \
      --start 2027-01-07T06:00 --shift-end 2027-01-07T14:00 --dry-run

It begins:

    Splice plan for Thu 7 Jan 2027 06:00:00 UTC to 14:00:00
    Only the first runout of each slot is planned.

    UNCOVERED: 2
    Slot  Part          Runs out  Why
    F04   LED-GRN-0603  06:03:30  no operator is free in time
    F05   MCU-QFN48     06:04:00  no operator is free in time

    SPLICES: 4
    From      To        Slot  Part           Runs out  Operator
    06:00:00  06:03:00  F02   CAP-100N-0402  06:03:30  Ann

To mail it, give your own times and relay, with the password in the variable `RELAY_PASSWORD`:

    out/splice-mailer example --boards-per-hour 120 --counted-at 2027-01-07T05:50 \
      --shift-end 2027-01-07T14:00 --relay smtp.example.com:587 --relay-user line3

- Times are local unless they end in an offset. Without `--start`, the plan starts in 2 to 3 minutes.
- A splice takes `--splice-time` (3m), and ends `--margin` (5m) before its runout if there's room.
- A reel is due if it runs out by `--handover` (30m) after the shift. The others are listed last.
- Mail goes by STARTTLS. Use `--tls implicit` for port 465, or `--tls off` for a relay that has
  neither TLS nor a login. `--help` has the rest.

It exits with 0 if every reel is covered, 1 if some aren't, 2 for bad input, and 3 if the plan
couldn't be printed or a mail may not have gone. Standard error says what became of each mail.

### Planning the reels that follow
That plans only the first runout of each slot. To plan them all, add `--spares example/spares.csv`,
a CSV file with a row for each spare reel and the columns `reel`, `part` and `remaining`. The plan
and the operators' mails then say which reel to fetch:

    UNCOVERED: 2
    Slot  Part          Runs out  New reel  Why
    F04   LED-GRN-0603  06:03:30  D-0518    no operator is free in time
    F05   MCU-QFN48     06:04:00  none      no spare reel

- Each runout that's due takes the first unused spare of its part that puts it off by more than the
  splice time plus the margin. The earliest runout chooses first.
- It passes over a spare that would leave the slot's next runout due with no window, even for an
  idle crew, because of the break or the shift's end. If they all would, it takes the first.
- The slot's next runout is forecast from its count plus those of its spares so far, and its splice
  can't begin before the previous runout.
- A slot is followed until a runout isn't due or is uncovered, so it may have splices and then be
  uncovered.

### Keeping the break free
To keep splices out of the crew's break, with or without `--spares`, give both of its times:

    --break-start 2027-01-07T10:00 --break-end 2027-01-07T10:30

- A splice may end just as the break starts, or begin just as it ends. One that would fall in the
  break is brought forward. Failing that, it goes as soon after the break as it can, even with less
  margin, or else its reel is uncovered.
- The line runs on through the break, so no forecast is put off.
- Every letter's opening ends with `Break: 10:00:00 to 10:30:00`, even if the break is outside the
  plan.

### Limits
- There's one break, for the whole crew. A second break, or staggered ones, can't be planned.
- A break is refused if it ends more than 12 hours before the plan starts, or starts more than 12
  hours after the shift ends. A nearer one is accepted, even if its date is wrong.
- No cell may span lines, in any of the five files, even in an ignored column. It can't be told from
  rows that stray quotes, such as ditto marks, have joined. Quotes within one line are fine.
- A runout past the year 9999, as from a placeholder for a count, is shown as `after 9999`.
- A file that's cut short may still be accepted, and can hide a runout. A slot that job.csv leaves
  out is taken to be idle, and the cut can change the last number, so that 12 picks are read as 1.
- Planning again takes new counts and a new list of spares. Otherwise the reels that were spliced
  are shown as `already out`.
- The line is taken to start at `--counted-at`. If it was running sooner on those counts, every
  forecast is that much too late.
- A slow relay can deliver a list after the plan's start, and it still counts as mailed.
- `--margin` should be at least one board's time. A runout is when the last whole board is finished,
  and the tape's last part can go up to a board before that.

## What's proved, and what's tested
These are proved for every input, of a run that doesn't crash. The proofs assume the claims of
Stet's libraries.

**The export**
- As many rows are read from each file as it has, not counting those whose cells are all blank. A
  file is only accepted if none of its cells spans lines, so no row is swallowed by another.
- Each row of slots.csv becomes exactly one reel, forecast from its own count, its slot's picks and
  its part's reject rate.
- Once their rows are read, slots.csv, job.csv and rejects.csv are refused if a slot or a part is
  listed twice, the job names a slot that has no count, or a part that the job uses has no reject
  rate. Otherwise they're accepted.
- Each person has the name, address and role of their own row, and no two operators share a name or
  an address.
- Each spare has the name, part and count of its own row. Once their rows are read, the spares are
  refused just when a reel is listed twice.

**The forecast and the plan**
- A forecast is the time when the last whole board that the reel can build, less its expected
  rejects, is finished, rounded down to the second. It's never later, even with a break.
- The plan uses the times and spans that the options give. A break is refused unless it has both of
  its times, ends after it starts, and comes within 12 hours of the plan.
- No operator has two windows that overlap, and no window has a second of the break in it.
- Every splice gets its full time within the shift, and ends before its reel's forecast runout.
  Every other reel that's due is marked uncovered.
- A splice ends no earlier than the last whole minute that keeps its margin, unless it has to make
  way for its operator's next splice, the shift's end or the break. Then it ends just as that comes.

**Without `--spares`**
- Every slot appears exactly once, and the operators take the splices in turn.
- A reel is only uncovered if reels that run out no later need every window that would be in time
  for it, within the shift and outside the break.
- A splice only loses margin if reels that run out no later need every earlier window.

**With `--spares`**
- Each slot's runouts appear once each, earliest first. All but the last have a splice and a spare,
  and the last is uncovered or isn't due. So if none is uncovered, no slot is forecast to run dry by
  the end of the handover.
- A later runout is forecast as the first is, from the slot's count plus its spares' so far.
- Every spare that's named is from the file, and none is given out twice or to a slot of another
  part.
- A runout that's due only gets no spare, or one that leaves the slot's next runout due with no
  window, if every big enough spare that wouldn't has gone to an earlier runout.
- No splice begins before its slot's previous runout.
- A runout that has a spare is only uncovered if the printed plan leaves no operator free for it
  outside the break. A different plan might still cover it.

**The mail**
- The lead's letter has one row for each of the plan's reels, in the right section, with the plan's
  own times, spare and operator. The uncovered reels come first, and the subject says "All covered"
  only if there are none.
- A slot with no forecast runs out `not on this job` just when the job doesn't use it. Otherwise its
  reel outlasts the calendar, and it runs out `after 9999`.
- An operator's letter has all of their splices and nobody else's, in the order that they begin.
- Each letter gets one try, with its own person as the only recipient. One is only left out if it
  can't be written as a mail, or an earlier try found the relay unusable.
- The plan that's printed is the lead's letter.
- Each person's mail gets a result, which is only "mailed" if the relay accepted it.
- A run exits with 0 or 1 only if the plan was printed and, unless it's a dry run, every mail was
  accepted. It's then 0 just when no reel is uncovered.
- A dry run, or one that refuses its input, mails nothing. Only mailing uses the network.
- The password is only sent after a TLS handshake with the relay has succeeded. It's sealed, so only
  one small module can read it. That this module never prints or logs it is only tested.

**Where the proofs stop.** They begin at rows and options that have been read, and end at a letter's
cells and the calls to the SMTP client. So these are only tested:
- Opening the right files, reading each cell into its field, and that a well-formed file or a valid
  crew is accepted.
- Refusing a blank name, or a spare with a blank part.
- Reading the command line, reading a time, and writing one in the local zone.
- That a break within 12 hours of the plan is accepted.
- Laying out a letter's cells as text, its opening lines (the break's too), and the reason beside an
  uncovered reel.
- That a tie goes by slots.csv's order.
- Without `--spares`, that no other schedule covers more reels, and that the plan keeps every margin
  if any schedule could. With it, neither is promised (see NOTES.md).
- With `--spares`:
  - That a runout takes the first spare that leaves a window, or else the first that's big enough,
    and has `no spare reel` only if none is.
  - That a splice keeps any margin at all. The tests let it lose margin only if it has to wait for
    the plan's start, its slot's previous runout, its operator's previous splice or the break's end.
  - That splices are dealt and placed as without the option, unless one would begin too early, and
    that each then goes where it takes the least margin from any one splice.
  - That a splice which would fall in the break is brought forward if an operator is free for it.
- What goes over the connection, which certificates are trusted, telling apart a mail that wasn't
  sent, one that may have been and an unusable relay, and keeping a relay's echo of the password out
  of the output.
- Writing each mail's result and any refusal to standard error.
- `main` itself, which passes on the exit code, or gives 2 for a refusal.

A few indexes and ranges, such as that of an operator in the crew, are checked at run time.
