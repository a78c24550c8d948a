// cliffs RULES HOUSEHOLDS --to EARNINGS
//
// Reports where earning more would leave each household with less.
import cli
import glue
import io
import system
import ./analysis { Analysis, analyze, applies_rules }
import ./crossings { WrongCrossing }
import ./fraction { Fraction }
import ./gaps { refuse_gaps }
import ./households { Household, parse_households }
import ./json_report { json_report }
import ./mistake { Mistake }
import ./overhang { find_overhang }
import ./parser { parse_rules }
import ./pay { NoSuchColumn, Pay, is_pay_of, read_pay }
import ./precision { Precision }
import ./rulebook { Rulebook }
import ./span { Span }
import ./text_report { text_report }
import ./translation { translate }

// Finds the earnings at which earning more leaves a household with less.
data Options {
  rules: cli.File,                     // the benefit and tax rules
  households: cli.File,                // a CSV file of sample households
  from: Fraction = Fraction.whole(0),  // the lowest earnings to look at
  to: Fraction,                        // the highest earnings to look at
  current: Text?,                      // the households' column with their present earnings
  offer: Text?,                        // their column with the earnings after a raise
  segments: Bool,                      // also list the straight-line segments of total income
  cents: Bool,                         // show the text report's amounts in whole cents
  json: Bool,                          // write JSON, which always has the segments
}
  where from.compare(to) <= 0, "--from is above --to",
    offer is none or current is not none, "--offer needs --current"

Options is cli.Cli {
  rules as "RULES",
  households as "HOUSEHOLDS",
  from as "--from EARNINGS",
  to as "--to EARNINGS",
  current as "--current COLUMN",
  offer as "--offer COLUMN"
}

table Problem   | exit_code: u8 {
  refused       | 1
  unreadable    | 2
  wrong_option  | 2
  output_lost   | 3
  python_failed | 4
}

type Failure { problem: Problem, message: Text }

fn read_file(file: cli.File) -> Text {
  io.read_text(file.path()) catch e { fail Failure { problem: :unreadable, message: e.unquoted() } }
}

fn refusal(file: cli.File, mistake: Mistake) -> Failure {
  Failure { problem: :refused, message: "{file.text()}:{mistake.line}: {mistake.message}" }
}

fn pay_of(household: Household, options: Options) -> Pay? {
  claim if succeeds { is_pay_of(result, household, options.current, options.offer) }
  claim if succeeds and result is some(pay) { pay.fits(Span.through(options.from, options.to)) }

  current = try options.current
  read_pay(household, current, options.offer, Span.through(options.from, options.to)) catch e {
    fail match e {
      Mistake(mistake) => refusal(options.households, mistake)
      NoSuchColumn(column) => Failure {
        problem: :wrong_option,
        message: "{column.option}: `{column.name}` isn't one of the households' numeric columns",
      }
    }
  }
}

// One household's results, and how a text report shows them.
data Assessment { analysis: Analysis, precision: Precision }

spec fn Assessment.is_right_for(
  self,
  rulebook: Rulebook,
  household: Household,
  options: Options,
  pay: Pay?,
) -> Bool {
  opaque
  @analysis.is_right_for(rulebook.rules, household, options.from, options.to, pay)
    and if @precision is :cents(some(overhang)) {
      every segment in overhang.segments { applies_rules(segment, rulebook.rules, household) }
    }
}

fn assess(rulebook: Rulebook, household: Household, options: Options, pay: Pay?) -> Assessment {
  proved require if pay is some(it) { it.fits(Span.through(options.from, options.to)) }
  claim if succeeds { result.is_right_for(rulebook, household, options, pay) }

  calculation = translate(rulebook, household)
  analysis = analyze(calculation, rulebook, household, options.from, options.to, pay)
  if options.json or not options.cents { return Assessment { analysis, precision: :exact } }
  overhang = find_overhang(analysis, calculation, rulebook, household)
  Assessment { analysis, precision: :cents(overhang) }
}

fn analyze_all(rulebook: Rulebook, households: [Household], options: Options) -> List<Assessment> {
  claim if succeeds {
    result.size == households.size and every at, household in households {
      any pay: Pay? {
        is_pay_of(pay, household, options.current, options.offer)
          and result[at].is_right_for(rulebook, household, options, pay)
      }
    }
  }

  // Everyone's pay is read first, so that a refusal doesn't wait for the slow part.
  pays = households.map(household => pay_of(household, options))
  List.filled_by(
    households.size,
    at => assess(rulebook, households[at], options, pays[at]),
  ) catch e {
    fail match e {
      Mistake(mistake) => refusal(options.rules, mistake)
      WrongCrossing(_) => Failure {
        problem: :python_failed,
        message: "Python's crossings failed their check",
      }
      glue.LibraryError(error) => Failure {
        problem: :python_failed,
        message: "Python failed: {error.message}",
      }
    }
  }
}

fn report_on(take assessments: List<Assessment>, rulebook: Rulebook, options: Options) -> Text {
  if not options.json {
    return assessments
      .map(it => text_report(it.analysis, options.segments, it.precision))
      .join("\n")
  }

  var analyses = List<Analysis>()
  for assessment in take assessments { analyses.push(assessment.analysis) }
  json_report(analyses, rulebook)
}

// Nothing is printed until every household is done, so a refusal never leaves part of a report.
fn run(options: Options) {
  (rules_text, households_text) = (read_file(options.rules), read_file(options.households))
  rulebook = Rulebook(parse_rules(rules_text)) catch e { fail refusal(options.rules, e) }
  households = parse_households(households_text) catch e { fail refusal(options.households, e) }
  assessments = analyze_all(rulebook, households, options)
  for at, assessment in assessments {
    refuse_gaps(households[at], assessment.analysis.curve) catch e {
      fail refusal(options.households, e)
    }
  }

  report = report_on(assessments, rulebook, options)
  io.write_stdout(report) catch e {
    fail Failure { problem: :output_lost, message: "the output is incomplete: {e.unquoted()}" }
  }
}

fn main() -> u8 {
  options = cli.read<Options>("cliffs") catch e { return cli.report(e) }
  run(options) catch failure {
    return io.report(failure.problem.exit_code, "cliffs: {system.unquoted_line(failure.message)}")
  }

  0
}
