import sim
import ./machine { Direction }
import ./samples

const code = [Instruction { opcode: :add, a: 1, b: 2 }]

fn loaded(text: Str) -> Machine {
  var machine = Machine.new(code, :forward)
  load(edit machine, text)
  check(machine, code)
  machine
}

test "a state shows what isn't 0, and the registers that the program uses" {
  expect render(loaded("m0x10=-1 r9=4 r3=0  # r4=4\r\n\nr1=7 pc=1 idle=2\n"), code)
    == "r1=7\nr2=0\nr9=4\nm16=4294967295\npc=1 jump=0 idle=2\n"
}

data Sample { cells: List<(Cell, u32)>, pc: Address, jump: Jump, idle: Idle }

fn Sample.machine(self) -> Machine {
  var machine = Machine { ..Machine.new(code, :forward), pc: @pc, jump: @jump, idle: @idle }
  for (cell, value) in @cells { machine.storage.set(cell, value) }
  machine
}

// This is none if the text is refused.
fn reread(text: Str) -> Machine? {
  var machine = Machine.new(code, :backward)
  load(edit machine, text) catch _ { return none }
  machine
}

test "any state is read back exactly" (sample: Sample) {
  original = sample.machine()
  expect reread(render(original, code)) == original
}

test "a report that's cut short is refused, unless it still has all of its state" (sample: Sample) {
  original = sample.machine()
  state = render(original, code)
  report = state + "# clean\n"
  for size in 0..=report.size {
    expect reread(report.first_bytes(size)) == if size < state.size { none } else { some(original) }
  }
}

test "a state that's cut anywhere in a line with an input is refused" (_seed: u64) {
  var text = if Sim.below(2) == 0 { "\u{feff}" } else { "" }, open_sizes = List<Int>()
  var lines = ["pc=10", "r1=12 m16=0x34", "jump=0", "", "# r2=5"]
  lines.rotate_left(Sim.below(lines.size))
  for line in lines {
    text.add(sim.one_of(["", " ", "\t"]))
    start = text.size
    text.add(line + sim.one_of(["\n", "\r\n", " \n", " # note\n"]))
    if line != "" and not line.starts_with("#") {
      for size in start + 1..text.size { open_sizes.push(size) }
    }
  }

  for size in 0..=text.size {
    piece = text.first_bytes(size)
    if open_sizes.has(size) {
      expect loaded(piece) fails :cut_short
    } else {
      expect reread(piece) == reread(piece + "\n")
      expect (reread(piece) is not none) == piece.contains("pc=")
    }
  }
}

test "several states in one text are never blended into one that wasn't printed" (
  states: List<Sample>,
  has_comments: Bool,
) {
  printed = states.map(sample => sample.machine())
  text =
    printed.map(machine => render(machine, code)).join(if has_comments { "# clean\n" } else { "" })
  if reread(text) is some(machine) { expect printed.has(machine) }
}

// There are few of these, so that a list of them often has one twice.
table Target | spellings: Str {
  r0         | "r0 r00"
  r1         | "r1 r01"
  m0         | "m0 m-0 m0x0"
  m1         | "m1 m+1 m01"
  m65535     | "m65535 m0xffff m0xFFFF"
  pc         | "pc"
  jump       | "jump"
  idle       | "idle"
}

test "a state is accepted just if no name is repeated, and then all its inputs take effect" (
  drawn: List<(Target, u8)>,
) {
  var inputs = copy drawn
  if not drawn.any(it => it.0 == :pc) { inputs.insert(Sim.below(drawn.size + 1), (:pc, 1)) }
  var text = ""
  for (target, value) in inputs {
    name = sim.one_of(target.spellings.words().list())
    number = if Sim.below(2) == 0 { "{value}" } else { "0x{value.hex(2)}" }
    gap = sim.one_of([" ", "\t", "\n", "\r\n", " # r1=9 pc=9\n", "\n\n# m0=9\n"])
    text.add("{name}={number}{gap}")
  }

  machine = reread(text + "\n")
  expect (machine is none) == (Set.of(inputs.map(it => it.0)).size < inputs.size)
  shown = render(machine else return, [])
  for (target, value) in inputs {
    expect (shown.words().filter_map(it => it.strip_prefix("{target.name}=")).first() else "0")
      == "{value}"
  }
}

test "any state that a run reaches is accepted" (direction: Direction, steps: u8) {
  sample = samples.any_code()
  var machine = Machine.new(sample, direction)
  machine.run_exactly(sample, direction, steps)
  expect check(machine, sample) succeeds
}

test "a bad state is refused" {
  expect loaded("") fails :no_pc
  expect loaded("r1=5 # pc=0\n") fails :no_pc
  expect loaded(each("pc=0 pc=0\n", "pc=0\npc=1\n")) fails :given_twice(_, :pc)
  expect loaded(each("pc=1", "r1=5\r\npc=1 jump=0 idle=1")) fails :cut_short
  expect loaded(each("5", "r1", "r16=1", "x=1", "=1") + "\n") fails :unknown_name(_)
  expect loaded(each("r1=", "r1=x", "pc=1.5") + "\n") fails :bad_value(_)
  expect loaded(each("r1=4294967296", "jump=2147483649") + "\n") fails :bad_value(_)
  expect loaded(each("pc=0x200000000000001\n", "idle=-9223372036854775808\n")) fails :bad_value(_)
  expect loaded(each("pc=2\n", "pc=-1\n", "pc=5 jump=2\n")) fails :outside_program
  expect loaded(each("pc=0 idle=1\n", "pc=1 idle=-1\n")) fails :idle_but_not_blocked
}
