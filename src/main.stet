// Reads the lead's export, plans the splices and prints the plan.
import cli
import io
import system
import zone
import ./exports { BadExport }
import ./options { BadOption, Options }
import ./planner { Plan }
import ./report { Report }

table Exit       | code: u8 {
  all_covered    | 0
  some_uncovered | 1
  bad_input      | 2
  not_delivered  | 3
}

fn complain(exit: Exit, message: Str) -> u8 {
  io.report(exit.code, "splice-mailer: {system.unquoted_line(message)}")
}

fn make_report(given: Options) -> Report {
  folder = given.folder.path()
  local = zone.local(system.time_zone())
  crew = exports.read_crew(io.read_text("{folder}/crew.csv"))
  (counted_at, shift) = given.timing(crew.operators.size, Clock.now(), local)
  reels = exports.read_reels(
    io.read_text("{folder}/slots.csv"),
    io.read_text("{folder}/job.csv"),
    io.read_text("{folder}/rejects.csv"),
    counted_at,
    given.boards_per_hour,
  )

  Report {
    plan: Plan(reels, shift),
    names: crew.operators.map(operator => operator.name),
    zone: local,
  }
}

fn main() -> u8 {
  given = cli.read<Options>("splice-mailer", reject_repeats: true) catch e { return cli.report(e) }
  report = make_report(given) catch failure {
    return match failure {
      BadExport(e) => complain(:bad_input, e.message)
      BadOption(e) => complain(:bad_input, e.message)
      io.Error(e) => complain(:bad_input, "{e}")
      zone.UnknownZone(e) => complain(:bad_input, "{e}")
    }
  }

  io.write_stdout(report.for_lead().body) catch e {
    return complain(:not_delivered, "the plan wasn't printed: {e}")
  }

  if report.plan.reels_with(:uncovered).is_empty() {
    Exit.all_covered.code
  } else {
    Exit.some_uncovered.code
  }
}
