import sim
import ./samples

fn listing(source: Str) -> Text {
  program = assemble(source) catch mistake { return mistake.text() }
  program.code.map(instruction => instruction.text()).join("; ")
}

test "labels, comments and spacing" {
  source =
    "# a: b\r\ntop:\n\tbeq r1,r2 , end  # why\n\n  exch r1, [ r2 ]\nend: bra top\nsubi r0, -1"
  expect listing(source) == "beq r1, r2, +2; exch r1, [r2]; bra -2; subi r0, 4294967295"
}

test "scratch is gathered from every declaration" {
  expect assemble("scratch r0, m0..m0xffff\nscratch r15").scratch
    == Scratch { registers: 0x8001, first_word: 0, word_count: 65_536 }
  expect assemble("scratch m7").scratch == Scratch { first_word: 7, word_count: 1 }
}

test "an instruction's text assembles to that instruction" (_seed: u64) {
  code = samples.any_code()
  expect assemble(code.map(instruction => instruction.text()).join("\n")).code == code
}

test "a mistake in an operand is reported before a later one of another kind" {
  expect listing("sub r1, r1\nmov r1, r2") == "line 1: sub r1, r1 would destroy information"
}

test "a branch isn't blamed for a mistake on the line that it points to" {
  expect listing("bra end\nend: mov r1") == "line 2: there's no instruction called mov"
  expect listing("bra end-if\nend-if:") == "line 2: expected a label, but found 'end-if'"
  expect listing("bra end\nend :") == "line 2: expected a label, but found 'end '"
}

test "a line takes one label, whatever else is wrong with it" {
  line = each("a:end:", "end: a: bra top", "top: end:", "end: end:", "1: end : mov r1", "a:: end:")
  expect listing("top: bra end\n{line}")
    == "line 2: a line takes one label, so put each on a line of its own"
}

test "a stray colon isn't a label" {
  expect listing("top: bra top:")
    == "line 1: expected a defined label or a 32-bit distance, but found 'top:'"
  expect listing("top:: bra top") == "line 1: there's no instruction called :"
  expect listing("bra\n:") == "line 1: expected a defined label or a 32-bit distance, but found ''"
}

const good_lines = ["", "add r1, r2", "scratch r1", "bra start", "bra end"]

// Each of these is a mistake wherever it is, given a first line of "start: scratch m0".
const bad_lines = [
  "mov r1, r2", "start:", "1:", "scratch q", "scratch m1",
  "add r1", "add r1, 5", "sub r1, r1", "bra nowhere",
]

test "of any mistakes, the first is reported just as if it were the only one" (
  are_bad: List<Bool>,
) {
  var source = "start: scratch m0\n", with_first_only = copy source
  for index, is_bad in are_bad {
    line = if is_bad { sim.one_of(bad_lines) } else { sim.one_of(good_lines) }
    source.add("{line}\n")
    if not are_bad[..index].has(true) { with_first_only.add("{line}\n") }
  }

  expect listing(source + "end:") == listing(with_first_only + "end:")
  if are_bad.find(true) is some(index) {
    expect listing(source + "end:").starts_with("line {index + 2}: ")
  }
}

const good_statements = ["", "add r1, r2", "scratch r1", "# a: b:"]
const bad_statements = ["mov r1", "scratch q", "sub r1, r1", "bra nowhere", "bra", "bz r1,", ":"]

test "the first line with a mistake is named, wherever the branches point" (_seed: u64) {
  // Each line gets its labels first, so that a branch can point to any of them.
  var starts = List<(Text, Bool)>(), targets: List<Text> = ["start"]
  for index in 0..Sim.below(8) {
    count = sim.one_of([0, 0, 0, 1, 1, 1, 2, 3])
    var start = "", is_bad = count > 1
    for place in 0..count {
      fresh = "at_{index}_{place}"
      spoiled: List<Text> = ["start", "{fresh} ", "{fresh}-x", "{fresh} x", "1{fresh}"]
      label = if Sim.below(4) == 0 { sim.one_of(spoiled) } else { copy fresh }
      if label != fresh { is_bad = true }
      targets.push(label.trim())
      start.add("{label}:{sim.one_of(["", " ", "\t"])}")
    }

    starts.push((start, is_bad))
  }

  var source = "start:\n", are_bad: List<Bool> = [false]
  for (start, has_bad_label) in starts {
    statement: Text = match Sim.below(6) {
      0 => sim.one_of(bad_statements)
      1 | 2 => sim.one_of(good_statements)
      else => "bra {sim.one_of(targets)}"
    }

    source.add("{start}{statement}\n")
    are_bad.push(has_bad_label or bad_statements.has(statement))
  }

  if are_bad.find(true) is some(index) {
    expect listing(source).cut(':').0 == "line {index + 1}"
  } else {
    expect assemble(source) succeeds
  }
}

test listing {
  "\nsub r1, r1"        => "line 2: sub r1, r1 would destroy information"
  "\nmuli r1, -2"       => "line 2: muli r1, 4294967294 would destroy information, since its constant is even"
  "muli r1, r2"         => "line 1: expected a 32-bit number, but found 'r2'"
  "muli: bra muli"      => "bra +0"
  "mov r1, r2"          => "line 1: there's no instruction called mov"
  "add r1"              => "line 1: expected operands as in add r1, r2"
  "add r1, 5"           => "line 1: expected a register from r0 to r15, but found '5'"
  "addi r1, 4294967296" => "line 1: expected a 32-bit number, but found '4294967296'"
  "exch r1, r2"         => "line 1: expected an address such as [r1], but found 'r2'"
  "bra nowhere"         => "line 1: expected a defined label or a 32-bit distance, but found 'nowhere'"
  "bra 2147483648"      => "line 1: expected a defined label or a 32-bit distance, but found '2147483648'"
  "a:\na:"              => "line 2: the label a is defined twice"
  "1: bra 1"            => "line 1: expected a label, but found '1'"
  "scratch m2..m1"      => "line 1: expected a register, or memory such as m0..m9, but found 'm2..m1'"
  "scratch m1, m2"      => "line 1: only one block of memory can be scratch"
}
