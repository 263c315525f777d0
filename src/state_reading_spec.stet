// What a state's text means, for the reader's claims. None of this runs. It only covers numbers in
// plain decimal, which is how a run prints them, and is none for any other text.
part of states

// The machine after loading this text into it.
pub spec fn after_loading(machine: Machine, text: [u8]) -> Machine? {
  inputs = inputs_of(text)
  if ends_in_open_input(text) or not gives_pc(inputs) or repeats_a_name(inputs) { return none }
  assigned_all(machine, inputs)
}

spec fn gives_pc(inputs: [List<u8>]) -> Bool { inputs.any(input => name_in(input) == :pc) }

spec fn repeats_a_name(inputs: [List<u8>]) -> Bool {
  not inputs.all_distinct(input => name_in(input))
}

spec fn name_in(input: [u8]) -> Name? {
  name = input.cut('=').0
  if name == "pc" { return :pc }
  if name == "jump" { return :jump }
  if name == "idle" { return :idle }
  :cell(try cell_named(name))
}

spec fn value_of(machine: Machine, name: Name) -> Int {
  match name {
    :cell(cell) => machine.storage.get(cell)
    :pc => machine.pc
    :jump => machine.jump
    :idle => machine.idle
  }
}

spec fn inputs_on(line: [u8]) -> List<List<u8>> { line.cut('#').0.word_list() }

spec fn inputs_in(lines: [List<u8>]) -> List<List<u8>> { lines.flat_map(line => inputs_on(line)) }

// A byte-order mark at the very start isn't part of the first line.
spec fn lines_of(text: [u8]) -> List<List<u8>> {
  if text.starts_with("\u{feff}") { text[3..].line_list() } else { text.line_list() }
}

spec fn inputs_of(text: [u8]) -> List<List<u8>> { inputs_in(lines_of(text)) }

// Whether the last of the text's lines has an input, and no newline to show that it's all there.
spec fn ends_in_open_input(text: [u8]) -> Bool {
  lines_of(text).last() is some(line) and inputs_on(line).size > 0 and not text.ends_with("\n")
}

// Whether the machine has the value that this input gives, so that giving it again changes nothing.
spec fn is_in_effect(machine: Machine, input: [u8]) -> Bool {
  (assigned(machine, input) else machine) == machine
}

pub spec fn assigned_all(machine: Machine, inputs: [List<u8>]) -> Machine? {
  first = inputs.first() else return machine
  assigned_all(try assigned(machine, first), inputs[1..])
}

spec fn assigned(machine: Machine, input: [u8]) -> Machine? {
  number = try decimal_in(try input.cut('=').1)
  match try name_in(input) {
    :cell(cell) => with_cell(machine, cell, try u32.of(number))
    :pc => Machine { ..machine, pc: try Address.of(number) }
    :jump => Machine { ..machine, jump: try Jump.of(number) }
    :idle => Machine { ..machine, idle: try Idle.of(number) }
  }
}

spec fn with_cell(machine: Machine, cell: Cell, value: u32) -> Machine {
  var changed = machine
  changed.storage.set(cell, value)
  changed
}

spec fn is_given(input: [u8], given: [Bool; name_count]) -> Bool {
  name_in(input) is some(name) and given[name.number()]
}

// What `load` knows of the inputs that it has read.
spec fn have_taken_effect(inputs: [List<u8>], machine: Machine, given: [Bool; name_count]) -> Bool {
  every input in inputs {
    is_in_effect(machine, input) and (name_in(input) is none or is_given(input, given))
  }
}

// What `load` knows of those that are left: if the text should load, they'll finish the job.
spec fn will_load(
  inputs: [List<u8>],
  machine: Machine,
  given: [Bool; name_count],
  expected: Machine?,
) -> Bool {
  if expected is none { return true }
  assigned_all(machine, inputs) == expected and every input in inputs { not is_given(input, given) }
}

// Whether each input that was in effect still is, unless it has this name.
spec fn keeps_effects(previous: Machine, machine: Machine, name: Name) -> Bool {
  every input: List<u8> {
    if is_in_effect(previous, input) and name_in(input) != name { is_in_effect(machine, input) }
  }
}

proof fn lines_agree(text: Str) { claim text.lines().map(line => line.bytes) == lines_of(text) }

proof fn effect_is_made(previous: Machine, machine: Machine, input: [u8]) {
  require (assigned(previous, input) else machine) == machine
  claim is_in_effect(machine, input)
}

proof fn effects_are_kept(previous: Machine, machine: Machine, name: Name) {
  require every other: Name {
    other == name or value_of(machine, other) == value_of(previous, other)
  }

  claim keeps_effects(previous, machine, name)
}
