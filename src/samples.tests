// Generates programs for tests, and states to start them in. Random branches would hardly ever
// match, so these come in pairs, and a few of those are then spoiled.
import sim
import ./instructions { Instruction, Opcode, Register, destroys_information }
import ./model { Model }

// A branch that tests r1.
pub fn branch(opcode: Opcode, distance: Int) -> Instruction {
  Instruction { opcode, a: 1, constant: u32.wrap(distance) }
}

// These values often come out equal, and reach the edges of a word, a rotation and the memory.
pub fn any_word() -> u32 {
  sim.one_of([u32(0), 0, 1, 1, 2, 3, 33, 0xffff, 0x1_0001, 0x8000_0000, 0xffff_ffff])
}

const busy_registers: [Register; 4] = [0, 1, 2, 15]

// A model at the start of a program, with any values in the registers that these programs work on.
pub fn any_model() -> Model {
  var model = Model {}
  for register in busy_registers { model.registers[register] = any_word() }
  model
}

// The inputs that give the command the registers that `any_model` drew.
pub fn inputs_for(model: Model) -> Text {
  busy_registers.map(register => "r{register}={model.registers[register]}").join(" ")
}

fn any_instruction(is_branch: Bool, constant: u32) -> Instruction {
  loop {
    opcode = sim.one_of(Opcode.all.filter(each => each.form.is_branch == is_branch))
    a = if opcode.form.uses_a { sim.one_of(busy_registers) } else { 0 }
    b = if opcode.form.uses_b { sim.one_of(busy_registers) } else { 0 }
    if destroys_information(opcode, a, b, constant) { continue }
    return Instruction {
      opcode,
      a,
      b,
      constant: if opcode.form.uses_constant { constant } else { 0 },
    }
  }
}

// Runs the body three times, if the body leaves the counter and r14 alone.
fn counted_loop(counter: Register, body: [Instruction]) -> List<Instruction> {
  distance = body.size + 2
  var code = List<Instruction>()
  code.push(Instruction { opcode: :bnz, a: counter, constant: u32(distance) })
  code.extend(body)
  code.push(Instruction { opcode: :addi, a: counter, constant: 1 })
  code.push(Instruction { opcode: :bne, a: counter, b: 14, constant: u32.wrap(-distance) })
  code.push(Instruction { opcode: :sub, a: counter, b: 14 })
  code
}

// Puts the body between a branch and its partner, or now and then a branch that isn't.
fn any_pair_around(body: [Instruction]) -> List<Instruction> {
  first = any_instruction(true, u32(body.size + 1))
  back = u32.wrap(-body.size - 1)
  last = match Sim.below(12) {
    0 => any_instruction(true, back)
    1 => any_instruction(true, u32.wrap(Sim.below(41) - 20))
    2 => any_instruction(false, back)
    else => Instruction { ..first, constant: back }
  }

  [first] + body + [last]
}

fn any_block(depth: Int) -> List<Instruction> {
  var code = List<Instruction>()
  for _ in 0..1 + Sim.below(4) {
    match if depth == 0 { 0 } else { Sim.below(4) } {
      2 => code.append(any_pair_around(any_block(depth - 1)))
      3 => code.append(counted_loop(u8(4 + depth), any_block(depth - 1)))
      else => code.push(any_instruction(false, any_word()))
    }
  }

  code
}

pub fn any_code() -> List<Instruction> {
  three = Instruction { opcode: :xori, a: 14, constant: 3 }
  [three] + any_block(2) + [three]
}
