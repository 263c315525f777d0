// The lines that show a state, and the proof that they read back exactly. None of this runs.
part of states

pub spec fn state_lines(machine: Machine, code: [Instruction]) -> List<List<u8>> {
  cell_inputs(machine, shown_cells(machine, code)) + [position_line(machine)]
}

pub spec fn cell_input(machine: Machine, cell: Cell) -> List<u8> {
  name_of(cell) + "=" + signed_decimal(machine.storage.get(cell))
}

pub spec fn name_of(cell: Cell) -> List<u8> {
  match cell {
    :register(number) => "r" + signed_decimal(number)
    :word(address) => "m" + signed_decimal(address)
  }
}

spec fn cell_inputs(machine: Machine, cells: [Cell]) -> List<List<u8>> {
  cells.map(cell => cell_input(machine, cell))
}

spec fn position_inputs(machine: Machine) -> List<List<u8>> {
  [
    "pc=" + signed_decimal(machine.pc),
    "jump=" + signed_decimal(machine.jump),
    "idle=" + signed_decimal(machine.idle),
  ]
}

spec fn position_line(machine: Machine) -> List<u8> {
  inputs = position_inputs(machine)
  inputs[0] + " " + inputs[1] + " " + inputs[2]
}

spec fn shown_cells(machine: Machine, code: [Instruction]) -> List<Cell> {
  shown_registers(machine, code, register_count) + shown_words(machine, memory_size)
}

spec fn shown_registers(machine: Machine, code: [Instruction], count: Int) -> List<Cell> {
  require 0 <= count <= register_count
  claim every number in 0..count {
    if machine.storage.registers[number] != 0 { result.has(:register(u8(number))) }
  }

  claim every cell in result { cell is :register(shown) and shown < count }
  claim result.all_distinct(cell => cell)

  if count == 0 { return [] }
  number = count - 1
  earlier = shown_registers(machine, code, number)
  is_shown = machine.storage.registers[number] != 0 or code.any(it => uses_register(it, number))
  if is_shown { earlier + [:register(u8(number))] } else { earlier }
}

spec fn shown_words(machine: Machine, count: Int) -> List<Cell> {
  require 0 <= count <= memory_size
  claim every address in 0..count {
    if machine.storage.memory[address] != 0 { result.has(:word(u16(address))) }
  }

  claim every cell in result { cell is :word(shown) and shown < count }
  claim result.all_distinct(cell => cell)

  if count == 0 { return [] }
  address = count - 1
  earlier = shown_words(machine, address)
  if machine.storage.memory[address] != 0 { earlier + [:word(u16(address))] } else { earlier }
}

proof fn number_is_read(number: Int) {
  require -max_steps <= number <= max_steps
  claim decimal_in(signed_decimal(number)) == number and is_word(signed_decimal(number))
}

proof fn cell_is_word(machine: Machine, cell: Cell) { claim is_word(cell_input(machine, cell)) }

proof fn cell_is_read(start: Machine, machine: Machine, cell: Cell) {
  claim assigned(start, cell_input(machine, cell))
    == with_cell(start, cell, machine.storage.get(cell))
}

proof fn position_splits(machine: Machine) {
  claim is_one_line(position_line(machine))
  claim inputs_on(position_line(machine)) == position_inputs(machine)

  number_is_read(machine.pc)
  number_is_read(machine.jump)
  number_is_read(machine.idle)
  inputs = position_inputs(machine)
  word_splits_off(inputs[0], inputs[1] + " " + inputs[2])
  word_splits_off(inputs[1], inputs[2])
  word_splits_off(inputs[2], [])
}

proof fn position_is_read(start: Machine, machine: Machine) {
  claim assigned_all(start, position_inputs(machine))
    == Machine { ..machine, storage: start.storage }

  number_is_read(machine.pc)
  number_is_read(machine.jump)
  number_is_read(machine.idle)
  cut_join("pc", '=', signed_decimal(machine.pc))
  cut_join("jump", '=', signed_decimal(machine.jump))
  cut_join("idle", '=', signed_decimal(machine.idle))
  inputs = position_inputs(machine)
  with_pc = Machine { ..start, pc: machine.pc }
  with_jump = Machine { ..with_pc, jump: machine.jump }
  prove assigned(start, inputs[0]) == with_pc
  prove assigned(with_pc, inputs[1]) == with_jump
  prove assigned(with_jump, inputs[2]) == Machine { ..with_jump, idle: machine.idle }
}

proof fn inputs_are_read(start: Machine, machine: Machine, cells: [Cell]) {
  require every cell: Cell {
    cells.has(cell) or start.storage.get(cell) == machine.storage.get(cell)
  }

  decreases cells.size
  claim assigned_all(start, cell_inputs(machine, cells) + position_inputs(machine)) == machine

  if cells.first() is some(cell) {
    cell_is_read(start, machine, cell)
    inputs_are_read(with_cell(start, cell, machine.storage.get(cell)), machine, cells[1..])
  } else {
    position_is_read(start, machine)
    prove every number in 0..register_count {
      start.storage.get(:register(u8(number))) == machine.storage.get(:register(u8(number)))
    }

    prove every address in 0..memory_size {
      start.storage.get(:word(u16(address))) == machine.storage.get(:word(u16(address)))
    }
  }
}

proof fn cell_is_named(machine: Machine, cell: Cell) {
  claim name_in(cell_input(machine, cell)) == :cell(cell)
}

proof fn position_is_named(machine: Machine) {
  inputs = position_inputs(machine)
  claim name_in(inputs[0]) == :pc and name_in(inputs[1]) == :jump and name_in(inputs[2]) == :idle
}

proof fn names_are_given_once(machine: Machine, cells: [Cell]) {
  require cells.all_distinct(cell => cell)

  inputs = cell_inputs(machine, cells) + position_inputs(machine)
  claim gives_pc(inputs) and not repeats_a_name(inputs)

  position_is_named(machine)
  prove every index in 0..cells.size { name_in(inputs[index]) == :cell(cells[index]) } by {
    cell_is_named(machine, cells[index])
  }
}

proof fn words_are_inputs(lines: [List<u8>]) {
  require every line in lines { is_word(line) }
  claim inputs_in(lines) == lines

  if lines.size > 0 {
    word_splits_off(lines[0], [])
    prove inputs_on(lines[0]) == [lines[0]]
    words_are_inputs(lines[1..])
  }
}

proof fn inputs_add_up(first: [List<u8>], second: [List<u8>]) {
  claim inputs_in(first + second) == inputs_in(first) + inputs_in(second)
}

proof fn comments_are_skipped(lines: [List<u8>]) {
  require every line in lines { is_comment(line) }
  claim inputs_in(lines) == []
}

// Whether loading the text into a machine whose cells are all 0 gives exactly this one.
pub spec fn shows(text: [u8], machine: Machine) -> Bool {
  every blank: Machine {
    if blank.storage == Storage.new() { after_loading(blank, text) == machine }
  }
}

// Loading what was printed, with any comments after it, gives back every bit.
pub proof fn state_reads_back(machine: Machine, code: [Instruction], comments: [List<u8>]) {
  require every line in comments { is_comment(line) }

  lines = state_lines(machine, code) + comments
  claim joined(lines).line_list() == lines and shows(joined(lines), machine)
  claim every line in state_lines(machine, code) { not is_comment(line) }

  cells = shown_cells(machine, code)
  prove every cell in cells { is_word(cell_input(machine, cell)) } by {
    cell_is_word(machine, cell)
  }

  position_splits(machine)
  lines_split_again(lines)
  words_are_inputs(cell_inputs(machine, cells))
  comments_are_skipped(comments)
  inputs_add_up(cell_inputs(machine, cells), [position_line(machine)])
  inputs_add_up(state_lines(machine, code), comments)
  prove inputs_in(lines) == cell_inputs(machine, cells) + position_inputs(machine)
  names_are_given_once(machine, cells)
  prove joined(lines)[0] == lines[0][0]
  prove lines[0][0] < 128
  prove every blank: Machine {
    if blank.storage == Storage.new() { assigned_all(blank, inputs_in(lines)) == machine }
  } by {
    inputs_are_read(blank, machine, cells)
  }
}
