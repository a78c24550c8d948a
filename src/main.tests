// The exit codes for what can go wrong outside the input. The other tests of the whole command are
// in the folder command/.
import system { FakeEnv, FakeLog, FakeStdout }
import ./calculation { Node }
import ./command/run { ada, disk_with, three_drops }
import ./crossings { Crossings }

with Env = FakeEnv.new(),
  Fs, Disk = disk_with(three_drops, ada),
  Log = FakeLog.new(),
  Stdout, Console = FakeStdout.new()

pub fn command(arguments: Str) -> u8 {
  Env.arguments = arguments.words().map(word => copy word)
  main()
}

test "a wrong command line or a missing file exits with 2" {
  arguments =
    each("rules homes", "rules homes --to x", "rules homes --from 2 --to 1", "rules x --to 1")
  expect command(arguments) == 2 and Stdout.out == ""
}

test "nothing is reported if Python misses a crossing" {
  Crossings.of_choices.answer_next([])
  expect command("rules homes --to 2000") == 4 and Stdout.out == ""
}

type BrokenPython {}

BrokenPython is Crossings {
  fn of_choices(self, _nodes: [Node], _low: Fraction, _high: Fraction) -> List<Fraction> {
    fail glue.LibraryError { message: "out of memory" }
  }

  forward of_level
}

test "nothing is reported if Python fails" {
  with Crossings = BrokenPython {} { expect command("rules homes --to 2000") == 4 }
  expect Log.lines == ["cliffs: Python failed: out of memory"] and Stdout.out == ""
}

test "a report that can't be written exits with 3" {
  Stdout.lost = true
  expect command("rules homes --to 2000") == 3
}
