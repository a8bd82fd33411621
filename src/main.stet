// unmarked LAYOUTS LOG
//
// Works out which layout each record of a log uses. README.md describes both files and the report.
import cli
import io
import system
import ./ambiguity { MinStretch }
import ./audit_summary
import ./layouts_file
import ./csv_writer
import ./scoring { Scoring }
import ./search { Findings, Margin }
import ./summary
import ./verdicts

// Works out which layout each record in a station's log uses, and where its firmware changed.
data Options {
  layouts: cli.File,            // the candidate layouts, and the scoring
  log: cli.FileOrDash,          // the raw log, or - for standard input
  margin: Margin = 0,           // besides ties, disclose what costs up to this much more
  min_stretch: MinStretch = 0,  // leave out shorter ambiguous stretches, unless they have a tie
  show: Show = :all,            // what to print
  audit: Bool,                  // add what each record paid, and which readings to distrust
}

type Show = all | summary | records

Options is cli.Cli {
  layouts as "LAYOUTS",
  log as "LOG",
  margin as "--margin COST",
  min_stretch as "--min-stretch BYTES",
  show as "--show",
  audit as "--audit"
}

// The ways that a run can fail. Each one holds the message for the user.
type Failure = bad_input(Text) | write_failed(Text)

fn read_scoring(file: cli.File) -> Scoring {
  bytes = io.read(file.path()) catch e { fail Failure.bad_input("{e}") }
  catalog = layouts_file.parse(bytes) catch mistake {
    line = if mistake.line is some(number) { ":{number}" } else { "" }
    fail Failure.bad_input("{file.text()}{line}: {mistake.message}")
  }

  Scoring(catalog)
}

fn read_log(file: cli.FileOrDash) -> List<u8> {
  io.reader_or_stdin(file.path()).read_all() catch e { fail Failure.bad_input("{e}") }
}

fn findings_to_print(
  scoring: Scoring,
  log: [u8],
  margin: Margin,
  min_stretch: MinStretch,
) -> Findings {
  spec catalog = scoring.catalog
  spec whole = search.search(scoring, log, margin)
  claim result.cost == whole.cost and result.runs == whole.runs
  claim result.ambiguous == whole.ambiguous.filter(each => each.is_listed(min_stretch))
  claim if min_stretch == 0 { result.ambiguous == whole.ambiguous }

  // No tie is hidden, and the search's other promises still hold.
  claim result.disclose_rivals(catalog, log, 0)
  claim result.are_cheapest(catalog, log) and result.are_sound(catalog, log)
  claim result.cost == verdicts.total_charge(catalog, log, result)

  var findings = search.search(scoring, log, margin)
  ambiguity.leave_out_short(edit findings.ambiguous, min_stretch)
  proof verdicts.charges_ignore_stretches(catalog, log, whole, findings)
  findings
}

fn run(options: Options) {
  scoring = read_scoring(options.layouts)
  log = read_log(options.log)
  findings = findings_to_print(scoring, log, options.margin, options.min_stretch)
  io.with_stdout(add => {
    if options.show is :all | :summary {
      summary.write(scoring.catalog, log, findings, add)
      if options.audit { audit_summary.write(scoring.catalog, log, findings, add) }
    }

    if options.show is :all { add("\nRecords:\n") }
    if options.show is :all | :records {
      _ = csv_writer.write(scoring, log, findings, options.audit, add)
    }
  }) catch e {
    fail Failure.write_failed("the output is incomplete: {e.text()}")
  }
}

// Prints the message on standard error, with any control characters escaped, and returns the code.
fn report_error(exit_code: u8, message: Str) -> u8 {
  io.report(exit_code, "unmarked: {system.unquoted_line(message)}")
}

// cli's own message leaves out the range if the number is too long for an Int. Only `--min-stretch`
// promises its range for every number outside it, so `--margin` keeps cli's "is out of range".
fn with_min_stretch_range(take error: cli.Error) -> cli.Error {
  if error.reason is :invalid and error.name == "--min-stretch" {
    cli.invalid("unmarked", "--min-stretch must be 0 to {ambiguity.min_stretch_limit}")
  } else {
    error
  }
}

fn main() -> u8 {
  options = cli.read<Options>("unmarked") catch e { return cli.report(with_min_stretch_range(e)) }
  run(options) catch failure {
    return match failure {
      :bad_input(message) => report_error(2, message)
      :write_failed(message) => report_error(3, message)
    }
  }

  0
}
