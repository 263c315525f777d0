import ./instructions { Opcode }

fn branch(opcode: Opcode, distance: Int) -> Instruction {
  Instruction { opcode, a: 1, constant: u32.wrap(distance) }
}

const add_five = Instruction { opcode: :addi, a: 2, constant: 5 }
const count = Instruction { opcode: :addi, a: 1, constant: 1 }

// Adds 5 to r2 unless r1 is 0.
fn conditional() -> List<Instruction> { [branch(:bz, 2), add_five, branch(:bz, -2)] }

fn Machine.position(self) -> (Int, Int, Int) { (@pc, @jump, @idle) }

test "a branch sets the jump register, and its partner cancels it" {
  var machine = Machine.new(conditional(), :forward)
  machine.run(conditional(), :forward, 1)
  expect machine.position() == (2, 2, 0)
  machine.run(conditional(), :forward, 1)
  expect machine.position() == (3, 0, 0) and machine.storage.registers[2] == 0
}

test "a run from the end computes the inverse" {
  var machine = Machine.new(conditional(), :backward)
  (machine.storage.registers[1], machine.storage.registers[2]) = (1, 12)
  expect machine.advance(conditional(), :backward, max_steps) == 3
  expect machine.position() == (0, 0, 0) and machine.storage.registers[2] == 7
}

test "a jump that isn't cancelled blocks the machine" {
  code = [branch(:bz, 2), count, branch(:bnz, -2)]
  var machine = Machine.new(code, :forward)
  machine.run(code, :forward, 10)
  expect machine.position() == (2, 2, 9)
  machine.run(code, :backward, 10)
  expect machine == Machine.new(code, :forward)
}

test "going backward, so does a jump that can't have been made" {
  code = [branch(:bz, 2), count, branch(:bnz, -2)]
  var machine = Machine.new(code, :backward)
  machine.storage.registers[1] = 1
  machine.run(code, :backward, 10)
  expect machine.position() == (2, 2, -9)
}

test "the most steps that there can be are undone" {
  direction = each(Direction.all)
  var machine = Machine.new(conditional(), direction)
  machine.run(conditional(), direction, max_steps)
  expect machine.idle == direction.sign * (max_steps - 2)
  expect machine.run(conditional(), direction, 3) fails IdleOverflow {}
  machine.run(conditional(), direction.opposite, max_steps)
  expect machine == Machine.new(conditional(), direction)
}

test "an empty program only idles" {
  var machine = Machine.new([], :forward)
  machine.run([], :forward, 3)
  machine.run([], :backward, 5)
  expect machine.position() == (0, 0, -2)
}
