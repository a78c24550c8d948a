// The tests in this folder run the whole command, and each file has one subject. This one has the
// ways to run it, and the inputs that several of them use.
import system { FakeDisk, FakeEnv, FakeLog, FakeStdout }
import /src/main { command }

pub const ada = "household,children\nAda,1\n"
pub const no_facts = "household\nA\n"

pub const aid_cliff = "benefit aid\n  add 600\n  only if earnings < 1000\n"

// Up to 2,000, Ada has a slope, a cliff where it ends, and a cliff that doesn't recover.
pub const three_drops = """
  benefit aid
    add 100 * children
    withdraw 90% of earnings above 1000
  benefit meals
    only if aid > 0
    add 50
  tax levy
    add 20% of (earnings + meals)
    add 900 if earnings > 1900
  """

pub fn disk_with(rules: Str, homes: Str) -> FakeDisk {
  var disk = FakeDisk.new()
  disk.files["rules"] = copy rules.bytes
  disk.files["homes"] = copy homes.bytes
  disk
}

pub data RunResult { code: u8, output: Text, errors: List<Text> }

// Runs `cliffs rules homes OPTIONS`, with files of those names.
pub fn run(rules: Str, homes: Str, options: Str) -> RunResult {
  with Env = FakeEnv.new(),
      Fs, Disk = disk_with(rules, homes),
      Log = FakeLog.new(),
      Stdout, Console = FakeStdout.new() {
    code = command("rules homes {options}")
    RunResult { code, output: Stdout.out.utf8() else panic("a report is text"), errors: Log.lines }
  }
}

// The output of a run that has to succeed.
pub fn report(rules: Str, homes: Str, options: Str) -> Text {
  outcome = run(rules, homes, options)
  expect outcome.code == 0
  outcome.output
}

// The message of a run that has to be refused, in one line and with no report.
pub fn refusal(rules: Str, homes: Str, options: Str) -> Text {
  outcome = run(rules, homes, options)
  expect outcome.code == 1 and outcome.output == ""
  expect outcome.errors.size == 1 and outcome.errors[0].starts_with("cliffs: ")
  outcome.errors[0].trim_prefix("cliffs: ")
}

// The paragraphs that `raise_options` add to a report, under each household's name. They have to
// come ahead of its drops, and all the rest has to be as it is without them.
pub fn raises(rules: Str, homes: Str, options: Str, raise_options: Str) -> Text {
  var added = List<Text>(), rest = List<Text>(), is_among_drops = false
  for paragraph in paragraphs(report(rules, homes, "{options} {raise_options}")) {
    if paragraph.starts_with("  Now earning") or paragraph.starts_with("  Offer of") {
      expect not is_among_drops
      added.push(paragraph)
    } else {
      is_among_drops = paragraph.starts_with(" ")
      if paragraph.cut(':') is (name, some(_)) and not is_among_drops { added.push(name) }
      rest.push(paragraph)
    }
  }

  expect rest == paragraphs(report(rules, homes, options))
  added.join("\n")
}

fn paragraphs(output: Str) -> List<Text> { "{output}\n".split_text("\n\n").map(part => copy part) }

// A whole report, in which those households differ only in their names.
pub fn same_for(names: [Str], text: Str) -> Text { names.map(name => "{name}: {text}").join("\n") }
