import sim
import ./model { Model, as_lines }
import ./samples { branch }

const add_five = Instruction { opcode: :addi, a: 2, constant: 5 }
const count = Instruction { opcode: :addi, a: 1, constant: 1 }

// Adds 5 to r2 unless r1 is 0.
fn add_if_r1() -> List<Instruction> { [branch(:bz, 2), add_five, branch(:bz, -2)] }

fn Machine.position(self) -> (Int, Int, Int) { (@pc, @jump, @idle) }

test "a branch sets the jump register, and its partner cancels it" {
  var machine = Machine.new(add_if_r1(), :forward)
  machine.run_exactly(add_if_r1(), :forward, 1)
  expect machine.position() == (2, 2, 0)
  machine.run_exactly(add_if_r1(), :forward, 1)
  expect machine.position() == (3, 0, 0) and machine.storage.registers[2] == 0
}

test "a run from the end computes the inverse" {
  var machine = Machine.new(add_if_r1(), :backward)
  (machine.storage.registers[1], machine.storage.registers[2]) = (1, 12)
  expect machine.run_at_most(add_if_r1(), :backward, max_steps) == 3
  expect machine.position() == (0, 0, 0) and machine.storage.registers[2] == 7
}

test "a jump that isn't cancelled blocks the machine" {
  code = [branch(:bz, 2), count, branch(:bnz, -2)]
  var machine = Machine.new(code, :forward)
  machine.run_exactly(code, :forward, 10)
  expect machine.position() == (2, 2, 9)
  machine.run_exactly(code, :backward, 10)
  expect machine == Machine.new(code, :forward)
}

test "going backward, so does a jump that can't have been made" {
  code = [branch(:bz, 2), count, branch(:bnz, -2)]
  var machine = Machine.new(code, :backward)
  machine.storage.registers[1] = 1
  machine.run_exactly(code, :backward, 10)
  expect machine.position() == (2, 2, -9)
}

test "the most steps that there can be are undone" {
  direction = each(Direction.all)
  var machine = Machine.new(add_if_r1(), direction)
  machine.run_exactly(add_if_r1(), direction, max_steps)
  expect machine.idle == direction.sign * (max_steps - 2)
  expect machine.run_exactly(add_if_r1(), direction, 3) fails IdleOverflow {}
  machine.run_exactly(add_if_r1(), direction.opposite, max_steps)
  expect machine == Machine.new(add_if_r1(), direction)
}

test "an empty program only idles" {
  var machine = Machine.new([], :forward)
  machine.run_exactly([], :forward, 3)
  machine.run_exactly([], :backward, 5)
  expect machine.position() == (0, 0, -2)
}

fn storage_of(model: Model) -> Storage {
  var storage = Storage.new()
  for register, value in model.registers { storage.registers[register] = u32(value) }
  for address, value in model.memory { storage.memory[address] = u32(value) }
  storage
}

fn Machine.agrees_with(self, model: Model) -> Bool {
  @storage == storage_of(model) and @pc == model.pc and @jump == model.jump
}

test "in either direction, the machine is where a model that keeps its history was" (_seed: u64) {
  code = samples.any_code()
  history = samples.any_model().history(as_lines(code), 300)

  var machine = Machine { ..Machine.new(code, :forward), storage: storage_of(history[0]) }, time = 0
  for _ in 0..6 {
    last = history.size - 1
    target = if last < 300 { Sim.below(last + 7) - 3 } else { Sim.below(last) }
    machine.run_exactly(
      code,
      if target > time { :forward } else { :backward },
      (target - time).abs(),
    )
    time = target
    expect machine.agrees_with(history[time.clamp(0, last)])
    expect machine.idle == time - time.clamp(0, last)
  }
}

test "a run is undone from any state, even one that no run leads to" (
  direction: Direction,
  steps: u8,
) {
  code = samples.any_code()
  var machine = Machine { storage: storage_of(samples.any_model()) }
  machine.pc = Sim.below(code.size + 1)
  machine.jump = sim.one_of([0, 0, 0, 2, -2, 3, -3])
  before = copy machine
  machine.run_exactly(code, direction, steps)
  machine.run_exactly(code, direction.opposite, steps)
  expect machine == before
}
