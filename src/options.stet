// The command line, and what it says about the shift and the relay.
import cli
import settings
import smtp
import tls { Tls }
import zone { Zone }
import ./forecast { BoardsPerHour, Time }
import ./local_time
import ./password
import ./relay { Encryption, Login, Relay }
import ./shift { Break, Seconds, Shift }

// Without --start, the crew gets this long to read their lists before the first splice.
const notice = 2m

// A break that's further than this from the plan is taken to have the wrong date.
const max_hours_to_break = 12

// Forecasts when each reel runs out, spreads the splices across the operators on shift, prints the
// plan, and mails it to the lead and each operator.
// Times are written as 2027-01-07T06:00, and are local unless they end in an offset.
// Spans are written as 90s or 5m.
pub data Options {
  folder: cli.File,  // holds slots.csv, job.csv, rejects.csv and crew.csv
  boards_per_hour: BoardsPerHour,  // the line's board rate
  counted_at: Text,  // when the remaining counts were true
  shift_end: Text,  // when the operators leave
  start: Text?,  // when the first splice may begin (default: in 2 to 3 minutes)
  break_start: Text?,  // when the whole crew's break starts, to keep it free of splices
  break_end: Text?,  // when the break ends (give both or neither)
  splice_time: SpliceTime = 3m,  // how long one splice takes, with the walk to it
  margin: Span = 5m,  // end each splice this long before its runout, if there's room
  handover: Span = 30m,  // also splice the reels that run out this soon after the shift
  spares: cli.File?,  // a CSV file of spare reels, to plan each slot's later runouts too
  dry_run: Bool,  // print the plan, and mail nothing
  relay: settings.Peer?,  // the SMTP relay (required, except in a dry run)
  tls: Encryption = :starttls,  // how to encrypt mail to the relay
  relay_ca: cli.File?,  // trust these PEM certificates in place of the system's
  relay_user: Text?,  // sign in with this name, and the password in $RELAY_PASSWORD
  sender: Text?,  // who the mail is from (default: the lead)
}

pub Options is cli.Cli {
  folder as "FOLDER",
  counted_at as "--counted-at TIME",
  shift_end as "--shift-end TIME",
  start as "--start TIME",
  break_start as "--break-start TIME",
  break_end as "--break-end TIME",
  splice_time as "--splice-time SPAN",
  margin as "--margin SPAN",
  handover as "--handover SPAN",
  tls as "--tls",
  relay_user as "--relay-user NAME",
  sender as "--from ADDRESS"
}

pub type Span = Duration
  where is_whole_seconds(it), "must be a whole number of seconds, and fit the calendar"

pub type SpliceTime = Span where it > 0s, "must be more than 0"

pub data BadOption { message: Text }

fn is_whole_seconds(span: Duration) -> Bool {
  Seconds.of(span.seconds()) is some(seconds) and span == Duration.from_seconds(seconds)
}

fn read_time(option: Str, text: Str, local: Zone) -> Time {
  local_time.parse(text, local) catch problem {
    fail BadOption { message: "{option} {problem.message}" }
  }
}

fn Options.start_time(self, now: Moment, local: Zone) -> Time {
  if @start is some(text) { return read_time("--start", text, local) }
  Time((now + notice).seconds().round_up(60))
}

fn Options.crew_break(self, plan_start: Time, shift_end: Time, local: Zone) -> Break? {
  if @break_start is none and @break_end is none { return none }
  start_text = @break_start else fail BadOption { message: "a break needs a --break-start too" }
  end_text = @break_end else fail BadOption { message: "a break needs a --break-end too" }
  start = read_time("--break-start", start_text, local)
  end = read_time("--break-end", end_text, local)
  if end <= start {
    fail BadOption {
      message: "--break-end isn't after the break's start, {local_time.in_full(start, local)}",
    }
  }

  too_far = "more than {max_hours_to_break} hours"
  if plan_start - end > max_hours_to_break * 3600 {
    shown = local_time.in_full(plan_start, local)
    fail BadOption {
      message: "--break-start gives a break that ends {too_far} before the plan's start, {shown}",
    }
  }

  if start - shift_end > max_hours_to_break * 3600 {
    shown = local_time.in_full(shift_end, local)
    fail BadOption { message: "--break-start is {too_far} after the shift's end, {shown}" }
  }

  Break { start, end }
}

// Returns when the counts were taken, and the shift to plan.
pub fn Options.timing(self, operators: Size, now: Moment, local: Zone) -> (Time, Shift) {
  claim if succeeds {
    (counted_at, shift) = result
    counted_at == local_time.parse(@counted_at, local)
      and shift.end == local_time.parse(@shift_end, local)
      and (if @start is some(text) { shift.start == local_time.parse(text, local) })
      and shift.operators == operators
      and shift.splice_time == @splice_time.seconds()
      and shift.margin == @margin.seconds()
      and shift.handover == @handover.seconds()
  }

  // There's a break just when either option is given, and it has the times of both.
  claim if succeeds {
    match result.1.crew_break {
      some(crew_break) => @break_start is some(start)
        and @break_end is some(end)
        and crew_break.start == local_time.parse(start, local)
        and crew_break.end == local_time.parse(end, local)
      none => @break_start is none and @break_end is none
    }
  }

  // No plan is made around another day's break.
  claim if succeeds and result.1.crew_break is some(crew_break) {
    result.1.start - crew_break.end <= 12 * 3600 and crew_break.start - result.1.end <= 12 * 3600
  }

  // A plan that's mailed doesn't start before it was made, though a slow relay can still be late.
  claim if succeeds and not @dry_run { result.1.start >= now.seconds() }
  claim if succeeds and @start is none { 120 <= result.1.start - now.seconds() < 180 }

  counted_at = read_time("--counted-at", @counted_at, local)
  end = read_time("--shift-end", @shift_end, local)
  start = @start_time(now, local)
  if not @dry_run and start < now.seconds() {
    fail BadOption { message: "--start has passed, so the plan can only be a --dry-run" }
  }

  if counted_at > start {
    fail BadOption {
      message: "--counted-at is after the plan's start, {local_time.in_full(start, local)}",
    }
  }

  if end <= start {
    fail BadOption {
      message: "--shift-end isn't after the plan's start, {local_time.in_full(start, local)}",
    }
  }

  shift = Shift {
    start,
    end,
    operators,
    splice_time: @splice_time.seconds(),
    margin: @margin.seconds(),
    handover: @handover.seconds(),
    crew_break: @crew_break(start, end, local),
  }

  (counted_at, shift)
}

pub fn Options.sender_address(self, lead: smtp.Mailbox) -> smtp.Address {
  text = @sender else return lead.address
  smtp.Address.parse(text) else fail BadOption { message: "--from isn't a valid address" }
}

pub fn Options.load_relay(self) -> Relay {
  peer = @relay else fail BadOption { message: "give a --relay, or --dry-run to mail nothing" }
  Relay { peer, encryption: @tls, trust: @load_trust(), login: @login() }
}

fn Options.load_trust(self) -> tls.TrustStore? {
  file = try @relay_ca
  if @tls is :off {
    fail BadOption { message: "--relay-ca can't go with --tls off" }
  }

  :ok(trust) = Tls.load_trust(file.path())
    else fail BadOption { message: "--relay-ca must be a readable PEM file" }
  trust
}

fn Options.login(self) -> Login? {
  user = try @relay_user
  if @tls is :off {
    fail BadOption {
      message: "--relay-user can't go with --tls off, which would expose the password",
    }
  }

  secret = settings.secret("RELAY_PASSWORD")
    else fail BadOption { message: "--relay-user needs a password in RELAY_PASSWORD" }
  Login { user, password: password.of(secret) }
}
