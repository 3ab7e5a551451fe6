// Reads and runs a script, which has one command on each line. README.md lists the commands.
import ./cluster { Cluster }
import ./disk { Area, Damage, Percent, Tear }
import ./entry { Index, Magnitude }
import ./member { Member }
import ./network { Weather }
import ./play { Step, calm_down, play }

data Command { line_number: Int, steps: List<Step> }

pub table Problem  | message: Str {
  bad_command      | "expected tremor, elect, off, on, isolate, rejoin, tear, damage, replace, network or wait, with its arguments"
  bad_magnitude    | "expected a magnitude with at most one decimal place, such as 3.2"
  bad_member       | "expected a machine: A, B or C"
  bad_torn_area    | "expected record, label or ballot"
  bad_percent      | "expected a percentage from 0 to 100"
  bad_damaged_area | "expected record or label"
  bad_index        | "expected an entry's number, which starts at 1"
  bad_damage       | "expected zero, flip or misdirect"
  bad_weather      | "expected calm or rough"
  bad_ticks        | "expected a number of ticks"
  no_such_entry    | "that machine has no such entry to damage"
}

pub data InvalidLine { line_number: Int, problem: Problem }

// On a calm network, this is long enough to commit a tremor or finish an election.
const pause = Step.pass(20)

// Nothing runs unless every line can be read. Machines that are left off or isolated stay that way.
pub fn run(text: Str, edit cluster: Cluster, watch: fn(Cluster)) {
  for command in parse(text) {
    for step in command.steps {
      if step is :change(change) and not cluster.can_apply(change) {
        fail InvalidLine { line_number: command.line_number, problem: :no_such_entry }
      }

      play(edit cluster, step, watch)
    }
  }

  calm_down(edit cluster, watch)
}

fn parse(text: Str) -> List<Command> {
  var commands = List<Command>()
  for at, line in text.lines() {
    line_number = at + 1
    words = line.cut('#').0.words().list()
    if words.is_empty() { continue }
    steps = parse_command(words) catch problem { fail InvalidLine { line_number, problem } }
    commands.push(Command { line_number, steps })
  }

  commands
}

fn parse_command(words: [Str]) -> List<Step> {
  match words {
    ["tremor", size] => [:tremor(Magnitude.read(size) else fail Problem.bad_magnitude), pause]
    ["elect", who] => [:elect(parse_member(who)), pause]
    ["off", who] => [:change(:power_off(parse_member(who)))]
    ["on", who] => [:change(:power_on(parse_member(who)))]
    ["isolate", who] => [:change(:isolate(parse_member(who)))]
    ["rejoin", who] => [:change(:rejoin(parse_member(who)))]
    ["tear", who, area] => [parse_tear(who, area, "50")]
    ["tear", who, area, percent] => [parse_tear(who, area, percent)]
    ["damage", who, area, index] => [parse_damage(who, area, index, "zero")]
    ["damage", who, area, index, kind] => [parse_damage(who, area, index, kind)]
    ["replace", who] => [:change(:replace_disk(parse_member(who)))]
    ["network", name] => [:change(:weather(Weather.from_name(name) else fail Problem.bad_weather))]
    ["wait"] => [:settle]
    ["wait", ticks] => [:pass(parse_ticks(ticks) else fail Problem.bad_ticks)]
    else => fail Problem.bad_command
  }
}

fn parse_member(word: Str) -> Member {
  Member.from_name(word.lower_ascii()) else fail Problem.bad_member
}

fn parse_ticks(word: Str) -> Size? { Size.of(try word.to_int()) }

fn parse_tear(who: Str, area_name: Str, percent: Str) -> Step {
  member = parse_member(who)
  area = Area.from_name(area_name) else fail Problem.bad_torn_area
  number = percent.to_int() else fail Problem.bad_percent
  :change(:tear(member, Tear { area, landed: Percent.of(number) else fail Problem.bad_percent }))
}

fn parse_damage(who: Str, area_name: Str, digits: Str, kind: Str) -> Step {
  member = parse_member(who)
  area = Area.from_name(area_name) else fail Problem.bad_damaged_area
  if area is :ballot { fail Problem.bad_damaged_area }
  number = digits.to_int() else fail Problem.bad_index
  index = Index.of(number) else fail Problem.bad_index
  damage: Damage = match kind {
    "zero" => :zeroed
    "flip" => :flipped_bit(100)
    "misdirect" => :misdirected
    else => fail Problem.bad_damage
  }

  :change(:damage(member, area, index, damage))
}
