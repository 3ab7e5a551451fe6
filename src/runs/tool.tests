// The tests in this folder run the whole program, and each file has one subject. This is what they
// share.
import ../main { run_main }

// All that a run printed. A blank line comes between the journal and the ending.
pub data Run { exit_code: Int, journal: List<Text>, ending: List<Text> }

// To keep scripts short, "; " separates commands as a new line does.
pub fn play(script: Str, options: Str = "") -> Run {
  run_to_end("play - {options}", script.replace("; ", "\n"))
}

pub fn storm(options: Str) -> Run { run_to_end("storm {options}", "") }

fn run_to_end(arguments: Str, input: Str) -> Run {
  result = run_main(arguments, input)
  expect result.stderr == ""
  printed = result.stdout.strip_suffix("\n") else panic("the last line is finished")
  lines = printed.split('\n').map(line => "{line}")
  gap = lines.find("") else panic("a blank line comes before the ending")
  Run { exit_code: result.exit_code, journal: lines[..gap], ending: lines[gap + 1..] }
}

// The journal without its ticks.
pub fn Run.events(self) -> List<Text> { @journal.map(line => "{line[8..]}") }

// How many lines of the journal and the ending have these words.
pub fn Run.count(self, words: Str) -> Int {
  (@journal + @ending).count(line => line.contains(words))
}

// The parts of the ending, in order.
pub fn Run.tremor_totals(self) -> Str { @ending[0] }

pub fn Run.entry_totals(self) -> Str { @ending[1] }

pub fn Run.machines(self) -> [Text] { @ending[2..5] }

pub fn Run.outcome(self) -> [Text] { @ending[5..] }

// The commands that damage both the record and the label of an entry.
pub fn lose(member: Str, index: Int) -> Text {
  "damage {member} record {index}; damage {member} label {index}"
}
