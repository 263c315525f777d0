// A slow and obvious processor to compare the real one with. It shares no logic with that one, only
// runs forward, and will run any instruction, even one that destroys information.
import ./instructions { Instruction, Opcode }

const word = 1 << 32

pub data Model {
  registers: [Int; 16] = [0; 16],
  memory: Map<Int, Int> = Map(),  // This has no zeros in it.
  pc: Int = 0,
  jump: Int = 0,
}

pub data Line { opcode: Opcode, a: Int, b: Int, constant: Int }

pub fn as_lines(code: [Instruction]) -> List<Line> {
  code.map(it => Line { opcode: it.opcode, a: it.a, b: it.b, constant: it.constant })
}

fn rotated_left(value: Int, count: Int) -> Int {
  var bits = value
  for _ in 0..count.floor_mod(32) { bits = bits * 2 % word + bits * 2 / word }
  bits
}

// Long multiplication, a bit at a time, since the exact product may not fit in an Int.
fn product(value: Int, factor: Int) -> Int {
  if factor == 0 { 0 } else { (product(value, factor / 2) * 2 + factor % 2 * value) % word }
}

// Returns false, and changes nothing, at the end of the program or at a jump that isn't cancelled.
pub fn Model.step(edit self, lines: [Line]) -> Bool {
  line = lines.get(@pc) else return false
  (a, b, constant) = (@registers[line.a], @registers[line.b], line.constant)
  is_taken = [
    (Opcode.bra, true),
    (Opcode.bz, a == 0),
    (Opcode.bnz, a != 0),
    (Opcode.beq, a == b),
    (Opcode.bne, a != b),
    (Opcode.blt, a < b),
    (Opcode.bge, a >= b),
  ].has((line.opcode, true))
  distance = if not is_taken { 0 } else if constant < word / 2 { constant } else { constant - word }
  if @jump != 0 and distance != -@jump { return false }

  new_a = match line.opcode {
    :add => a + b
    :addi => a + constant
    :sub => a - b
    :subi => a - constant
    :xor => a ^ b
    :xori => a ^ constant
    :rol => rotated_left(a, b)
    :roli => rotated_left(a, constant)
    :ror => rotated_left(a, -b)
    :rori => rotated_left(a, -constant)
    :muli => product(a, constant)
    :swap => b
    :exch => @memory.swap_remove(b % 65_536) else 0
    else => a
  }

  if line.opcode == :swap { @registers[line.b] = a }
  if line.opcode == :exch and a != 0 { @memory[b % 65_536] = a }
  @registers[line.a] = new_a.floor_mod(word)
  @jump += distance
  @pc += if @jump == 0 { 1 } else { @jump }
  true
}

// This state and the one after each step, until the model is blocked or has taken `limit` steps.
pub fn Model.history(self, lines: [Line], limit: Int) -> List<Model> {
  var model = copy self, history: List<Model> = [self]
  while history.size <= limit and model.step(lines) { history.push(model) }
  history
}

// Those of these registers and addresses that aren't 0, each as NAME=VALUE.
pub fn Model.nonzero_cells(self, register_bits: Int, addresses: [Int]) -> List<Text> {
  var cells = List<Text>()
  for number, value in @registers {
    if register_bits / (1 << number) % 2 == 1 and value != 0 { cells.push("r{number}={value}") }
  }

  cells + addresses.filter_map(address => @memory.get(address).map(value => "m{address}={value}"))
}

// Every cell that differs in the other model, as NAME=THIS->OTHER.
pub fn Model.differences(self, other: Model) -> List<Text> {
  var cells = List<Text>()
  for number, value in @registers {
    if value != other.registers[number] {
      cells.push("r{number}={value}->{other.registers[number]}")
    }
  }

  for address in Set.of(@memory.keys() + other.memory.keys()).keys().sorted() {
    (before, after) = (@memory.get(address) else 0, other.memory.get(address) else 0)
    if before != after { cells.push("m{address}={before}->{after}") }
  }

  cells
}

// The addresses of the branches that no branch points back to from their target.
pub fn unpaired_lines(lines: [Line]) -> List<Int> {
  var arrows = List<(Int, Int)>()
  for from, line in lines {
    if line.opcode.name.starts_with("b") { arrows.push((from, (from + line.constant) % word)) }
  }

  arrows.filter(((from, to)) => not arrows.has((to, from))).map(arrow => arrow.0)
}
