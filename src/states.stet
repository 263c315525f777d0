// A machine's state as text, such as "r1=5 m100=7 pc=3". Inputs are written the same way, so what
// one run prints can start the next.
part printing, reading

import ./instructions { Instruction, register_count }
import ./texts { is_comment, is_one_line, is_word, joined, lines_split_again, word_splits_off }
import ./machine { Address, Idle, Jump, Machine, max_steps }
import ./storage { Cell, Storage, memory_size }
import ./syntax { cell_named, decimal_in }

pub type BadState =
  | unknown_name(Text)
  | bad_value(Text)
  | no_pc
  | second_pc
  | cut_short
  | outside_program
  | idle_but_not_blocked

pub BadState is Shown {
  fn text(self) -> Text {
    match self {
      :unknown_name(input) =>
        "{input}: expected NAME=VALUE, for r0 to r15, m0 to m65535, pc, jump or idle"
      :bad_value(input) => "{input}: the value isn't a number, or doesn't fit"
      :no_pc => "the state has no pc, so it's empty or incomplete"
      :second_pc => "pc is given twice, so there's more than one state"
      :cut_short => "the line with pc has no newline, so the state may have been cut short"
      :outside_program => "pc is outside the program"
      :idle_but_not_blocked => "idle has to be 0, since the program isn't blocked in this state"
    }
  }
}

// A cell that's 0 is left out, unless it's a register that the program uses.
pub fn render(machine: Machine, code: [Instruction]) -> Text {
  claim result == joined(state_lines(machine, code))

  var text = ""
  for number, value in machine.storage.registers {
    invariant text == joined(cell_inputs(machine, shown_registers(machine, code, number)))

    if value != 0 or code.any(it => uses_register(it, number)) { text.add("r{number}={value}\n") }
  }

  for address, value in machine.storage.memory {
    invariant text == joined(
      cell_inputs(
        machine,
        shown_registers(machine, code, register_count) + shown_words(machine, address),
      )
    )

    if value != 0 { text.add("m{address}={value}\n") }
  }

  text + "pc={machine.pc} jump={machine.jump} idle={machine.idle}\n"
}

fn uses_register(instruction: Instruction, number: Int) -> Bool {
  form = instruction.opcode.form
  (form.uses_a and instruction.a == number) or (form.uses_b and instruction.b == number)
}

// Reads what `render` wrote. It insists on exactly one pc. Otherwise the empty output of a run that
// failed would pass for a state of all zeros, and two states would be blended into a third.
pub fn load(edit machine: Machine, text: Str) fails BadState {
  claim if after_loading(old machine, text) is some(expected) { succeeds and machine == expected }
  claim if succeeds {
    every input in inputs_of(text) { is_in_effect(machine, input) }
  }

  var has_pc = false
  for index, line in text.lines() {
    invariant if after_loading(old machine, text) is some(expected) {
      assigned_all(machine, inputs_in(text.line_list()[index..])) == expected
        and inputs_in(text.line_list()[index..]).count(is_pc) == if has_pc { 0 } else { 1 }
    }

    for input in syntax.without_comment(line).words() {
      invariant if after_loading(old machine, text) is some(expected) {
        assigned_all(machine, _rest.remaining() + inputs_in(text.line_list()[index + 1..]))
            == expected
          and (_rest.remaining() + inputs_in(text.line_list()[index + 1..])).count(is_pc)
            == if has_pc { 0 } else { 1 }
      }

      assign(edit machine, input)
      if input.starts_with("pc=") {
        if has_pc { fail :second_pc }
        has_pc = true
      }
    }
  }

  if not has_pc { fail :no_pc }
  if is_cut_short(text) { fail :cut_short }
}

// A printed state ends with a line such as "pc=12 jump=3 idle=0". A part of that can look like a
// whole state, so only the newline shows that it's all there.
fn is_cut_short(text: Str) -> Bool {
  claim result == ends_in_open_pc_line(text)

  (before, after) = text.cut_last('\n')
  (after else before).starts_with("pc=")
}

pub fn assign(edit machine: Machine, input: Str) fails BadState {
  claim if assigned(old machine, input) is some(expected) { succeeds and machine == expected }

  (name, some(value)) = input.cut('=') else fail :unknown_name(input)
  if syntax.parse_cell(name) is some(cell) {
    machine.storage.set(cell, syntax.parse_word(value) else fail :bad_value(input))
    return
  }

  if name is not "pc" | "jump" | "idle" { fail :unknown_name(input) }
  number = syntax.parse_number(value) else fail :bad_value(input)
  match name {
    "pc" => machine.pc = Address.of(number) else fail :bad_value(input)
    "jump" => machine.jump = Jump.of(number) else fail :bad_value(input)
    else => machine.idle = Idle.of(number) else fail :bad_value(input)
  }
}

// Refuses a state that makes no sense for this program.
pub fn check(machine: Machine, code: [Instruction]) fails BadState {
  claim succeeds == machine.is_valid(code)

  if not machine.is_inside(code) { fail :outside_program }
  if not machine.is_consistent(code) { fail :idle_but_not_blocked }
}
