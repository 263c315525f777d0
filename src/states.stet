// A machine's state as text, such as "r1=5 m100=7 pc=3". Inputs are written the same way, so what
// one run prints can start the next.
part state_printing_spec, state_reading_spec

import ./instructions { Instruction, register_count }
import ./texts { is_comment, is_one_line, is_word, joined, lines_split_again, word_splits_off }
import ./machine { Address, Idle, Jump, Machine, max_steps }
import ./storage { Cell, Storage, memory_size }
import ./syntax { cell_named, decimal_in }

// What an input sets, however it's spelled.
pub type Name = cell(Cell) | pc | jump | idle

pub Name is Shown {
  fn text(self) -> Text {
    match self {
      :cell(cell) => cell.text()
      :pc => "pc"
      :jump => "jump"
      :idle => "idle"
    }
  }
}

// The names are numbered in this order: pc, jump and idle, the registers, and the words of memory.
const registers_start = 3
const words_start = registers_start + register_count
const name_count = words_start + memory_size

// Each name has its own number, so that a table can be used where a Set would be slower.
fn Name.number(self) -> Int {
  match self {
    :pc => 0
    :jump => 1
    :idle => 2
    :cell(:register(number)) => registers_start + Int(number)
    :cell(:word(address)) => words_start + Int(address)
  }
}

pub type BadState =
  | unknown_name(Text)
  | bad_value(Text)
  | no_pc
  | given_twice(Text, Name)
  | cut_short
  | outside_program
  | idle_but_not_blocked

pub BadState is Shown {
  fn text(self) -> Text {
    match self {
      :unknown_name(input) =>
        "{input}: expected NAME=VALUE, for r0 to r15, m0 to m65535, pc, jump or idle"
      :bad_value(input) => "{input}: the value isn't a number, or doesn't fit"
      :no_pc => "the state has no pc, so it's empty or incomplete"
      :given_twice(input, name) =>
        "{input}: {name} is given twice, so there may be more than one state"
      :cut_short => "the last line's newline is missing, so the state may have been cut short"
      :outside_program => "pc is outside the program"
      :idle_but_not_blocked => "idle has to be 0, since the program isn't blocked in this state"
    }
  }
}

// A cell that's 0 is left out, unless it's a register that the program uses.
pub fn render(machine: Machine, code: [Instruction]) -> Text {
  claim result == joined(state_lines(machine, code))

  var text = ""
  for number, value in machine.storage.registers {
    invariant text == joined(cell_inputs(machine, shown_registers(machine, code, number)))

    if value != 0 or code.any(it => uses_register(it, number)) { text.add("r{number}={value}\n") }
  }

  for address, value in machine.storage.memory {
    invariant text == joined(
      cell_inputs(
        machine,
        shown_registers(machine, code, register_count) + shown_words(machine, address),
      )
    )

    if value != 0 { text.add("m{address}={value}\n") }
  }

  text + "pc={machine.pc} jump={machine.jump} idle={machine.idle}\n"
}

fn uses_register(instruction: Instruction, number: Int) -> Bool {
  form = instruction.opcode.form
  (form.uses_a and instruction.a == number) or (form.uses_b and instruction.b == number)
}

// Reads what `render` wrote. It insists on a pc, or the empty output of a run that failed would
// pass for a state of all zeros. No name may be repeated, or two states would be blended.
pub fn load(edit machine: Machine, text: Str) fails BadState {
  claim if after_loading(old machine, text) is some(expected) { succeeds and machine == expected }
  claim (fails :cut_short) == ends_in_open_input(text)
  claim if succeeds {
    every input in inputs_of(text) { is_in_effect(machine, input) }
  }

  // This comes first, since a cut can also leave half an input, the wrong name or no pc.
  if is_cut_short(text) { fail :cut_short }

  var given = [false; name_count]
  for index, input in split_inputs(text) {
    invariant have_taken_effect(inputs_of(text)[..index], machine, given)
    invariant will_load(inputs_of(text)[index..], machine, given, after_loading(old machine, text))

    name = assign(edit machine, input)
    if given[name.number()] { fail :given_twice(input, name) }
    given[name.number()] = true
  }

  if not given[Name.pc.number()] { fail :no_pc }
}

fn split_inputs(text: Str) -> List<Str> {
  claim result.map(input => input.bytes) == inputs_of(text)

  spec lines = lines_of(text)
  proof lines_agree(text)
  var inputs = List<Str>()
  for index, line in text.lines() {
    invariant inputs.map(it => it.bytes) == inputs_in(lines[..index])

    for input in syntax.without_comment(line).words() {
      invariant inputs.map(it => it.bytes) + _rest.remaining() == inputs_in(lines[..index + 1])

      inputs.push(input)
    }
  }

  inputs
}

// A part of an input can look like a whole one, as r1=1 is of r1=12, so only the newline shows that
// a line is all there.
fn is_cut_short(text: Str) -> Bool {
  claim result == ends_in_open_input(text)

  not text.ends_with("\n") and text.lines().last() is some(line) and has_input(line)
}

pub fn has_input(line: Str) -> Bool {
  claim result == (inputs_on(line).size > 0)

  line.trim_start().get(0) is some(first) and first != '#'
}

// Returns the name that it set.
pub fn assign(edit machine: Machine, input: Str) -> ignorable Name fails BadState {
  claim if assigned(old machine, input) is some(expected) { succeeds and machine == expected }
  claim if succeeds and name_in(input) is some(name) { result == name }
  claim if succeeds {
    every other: Name {
      other == result or value_of(machine, other) == value_of(old machine, other)
    }
  }

  // The input takes effect, and doesn't undo one that has another name.
  claim if succeeds { is_in_effect(machine, input) } by {
    effect_is_made(old machine, machine, input.bytes)
  }

  claim if succeeds { keeps_effects(old machine, machine, result) } by {
    effects_are_kept(old machine, machine, result)
  }

  (spelling, some(value)) = input.cut('=') else fail :unknown_name(input)
  name = parse_name(spelling) else fail :unknown_name(input)
  number = syntax.parse_number(value) else fail :bad_value(input)
  match name {
    :cell(cell) => machine.storage.set(cell, syntax.to_word(number) else fail :bad_value(input))
    :pc => machine.pc = Address.of(number) else fail :bad_value(input)
    :jump => machine.jump = Jump.of(number) else fail :bad_value(input)
    :idle => machine.idle = Idle.of(number) else fail :bad_value(input)
  }

  name
}

fn parse_name(text: Str) -> Name? {
  match text {
    "pc" => :pc
    "jump" => :jump
    "idle" => :idle
    else => :cell(try syntax.parse_cell(text))
  }
}

// Refuses a state that makes no sense for this program.
pub fn check(machine: Machine, code: [Instruction]) fails BadState {
  claim succeeds == machine.is_valid(code)

  if not machine.is_inside(code) { fail :outside_program }
  if not machine.is_consistent(code) { fail :idle_but_not_blocked }
}
