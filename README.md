# Reel Runout Splice Mailer

Forecasts when each slot's reel runs out, and spreads the splices across the operators on shift. It
prints the plan, mails it to the lead with the uncovered reels first, and mails each operator their
own list.

Build it with `stet release -o out/splice-mailer`, and keep the files in out/ together.

## Running it
Put four CSV files in a folder, as in example/. Other columns are ignored.

| File | Columns |
|-|-|
| slots.csv | `slot`, `part`, `remaining` |
| job.csv | `slot`, `picks_per_board` |
| rejects.csv | `part`, `reject_percent` (0.8 means 0.8%) |
| crew.csv | `name`, `email`, `role` (one `lead`, and any number of `operator`) |

To see a plan without mailing it:

    out/splice-mailer example --boards-per-hour 120 --counted-at 2027-01-07T05:50 \
      --start 2027-01-07T06:00 --shift-end 2027-01-07T14:00 --dry-run

It begins:

    Splice plan for Thu 7 Jan 2027 06:00:00 UTC to 14:00:00

    UNCOVERED: 2
    Slot  Part          Runs out  Why
    F04   LED-GRN-0603  06:03:30  no operator is free in time
    F05   MCU-QFN48     06:04:00  no operator is free in time

    SPLICES: 4
    From      To        Slot  Part           Runs out  Operator
    06:00:00  06:03:00  F02   CAP-100N-0402  06:03:30  Ann

To mail it, give your own times and relay, with the password in the variable `RELAY_PASSWORD`:

    out/splice-mailer example --boards-per-hour 120 --counted-at 2027-01-07T05:50 \
      --shift-end 2027-01-07T14:00 --relay smtp.example.com:587 --relay-user line3

- Times are local unless they end in an offset. Without `--start`, the plan starts in 2 to 3 minutes.
- A splice takes `--splice-time` (3m), and ends `--margin` (5m) before its runout if there's room.
- A reel is due if it runs out by `--handover` (30m) after the shift. The others are listed last.
- Mail goes by STARTTLS. Use `--tls implicit` for port 465, or `--tls off` for a relay that has
  neither TLS nor a login. `--help` has the rest.

It exits with 0 if every reel is covered, 1 if some aren't, 2 for bad input, and 3 if the plan
couldn't be printed or a mail may not have gone. Standard error says what became of each mail.

## What's proved, and what's tested
Proved for every input, of the forecast and the plan:
- A forecast is the time when the last whole board that the reel can build, less its expected
  rejects, is finished, rounded down to the second. It's never later.
- No operator has two windows that overlap.
- Every splice gets its full time within the shift, and ends before its reel's forecast runout. Every
  other reel that's due is marked uncovered.
- Every reel appears exactly once.
- A reel is only uncovered if the crew already has as many splices as fit before it runs out or the
  shift ends, all on reels that run out no later.

It's also proved that a dry run, or one that refuses its input, mails nothing. The compiler keeps the
password sealed in one small module, which only hands it to the SMTP client.

Only tested: reading the files and the times, matching each slot to its picks and reject rate, that
no other schedule covers more reels, the margin, that the printed plan and each mail show the right
rows to the right person, and sending. That includes keeping the password out of the output, and off
a connection that isn't encrypted and trusted.
