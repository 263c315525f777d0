// What a run means, one step at a time, and the proof that it can be undone. None of this runs.
part of machine

// A Machine whose numbers have no limits.
pub spec data State { storage: Storage, pc: Int, jump: Int, idle: Int }

pub spec fn Machine.state(self) -> State {
  State { storage: @storage, pc: @pc, jump: @jump, idle: @idle }
}

spec fn moves_by(jump: Int) -> Int {
  if jump == 0 { 1 } else { jump }
}

pub spec fn blocked(state: State, code: [Instruction], direction: Direction) -> Bool {
  address = if direction == :forward { state.pc } else { state.pc - moves_by(state.jump) }
  if not (0 <= address < code.size) { return true }
  distance = Int(state.storage.jump_of(code[address]))
  state.jump != 0 and state.jump != if direction == :forward { -distance } else { distance }
}

spec fn consistent(state: State, code: [Instruction]) -> Bool {
  state.idle == 0 or blocked(state, code, if state.idle > 0 { :forward } else { :backward })
}

spec fn inside(state: State, code: [Instruction]) -> Bool {
  0 <= state.pc < code.size
    or (state.jump == 0 and state.pc == code.size)
    or 0 <= state.pc - state.jump < code.size
}

// Whether the command may start a run from this state.
pub spec fn Machine.is_valid(self, code: [Instruction]) -> Bool {
  inside(@state(), code) and consistent(@state(), code)
}

// Whether the next step only counts in `idle`.
pub spec fn idles(state: State, code: [Instruction], direction: Direction) -> Bool {
  state.idle != 0 or blocked(state, code, direction)
}

pub spec fn stepped(state: State, code: [Instruction], direction: Direction) -> State {
  if idles(state, code, direction) { return State { ..state, idle: state.idle + direction.sign } }

  if direction == :forward {
    instruction = code[state.pc]
    jump = state.jump + state.storage.jump_of(instruction)
    State {
      storage: applied(state.storage, instruction),
      pc: state.pc + moves_by(jump),
      jump,
      idle: 0,
    }
  } else {
    pc = state.pc - moves_by(state.jump)
    jump = state.jump - state.storage.jump_of(code[pc])
    State { storage: applied(state.storage, code[pc].inverse()), pc, jump, idle: 0 }
  }
}

pub spec fn after(state: State, code: [Instruction], direction: Direction, steps: Int) -> State {
  if steps <= 0 {
    state
  } else {
    stepped(after(state, code, direction, steps - 1), code, direction)
  }
}

// Whether this is where single steps lead from `start`.
pub spec fn Machine.is_after(
  self,
  start: Machine,
  code: [Instruction],
  direction: Direction,
  steps: Int,
) -> Bool {
  @state() == after(start.state(), code, direction, steps)
}

// The state, between jumps, in which the next instruction is the one at this address.
spec fn facing(storage: Storage, address: Int, direction: Direction) -> State {
  State { storage, pc: if direction == :forward { address } else { address + 1 }, jump: 0, idle: 0 }
}

proof fn runs_add_up(
  state: State,
  code: [Instruction],
  direction: Direction,
  first: Int,
  second: Int,
) {
  require first >= 0, second >= 0
  claim after(after(state, code, direction, first), code, direction, second)
    == after(state, code, direction, first + second)
}

proof fn idling(state: State, code: [Instruction], direction: Direction, steps: Int) {
  require steps >= 0
  require steps == 0
    or steps <= -direction.sign * state.idle
    or (direction.sign * state.idle >= 0 and blocked(state, code, direction))
  claim after(state, code, direction, steps)
    == State { ..state, idle: state.idle + direction.sign * steps }
}

proof fn operation_is_undone(word: u32, operand: u32) {
  claim (word ^ operand) ^ operand == word by bits
  claim word.rotate_left(operand % 32).rotate_right(operand % 32) == word by bits
  claim word.rotate_right(operand % 32).rotate_left(operand % 32) == word by bits
}

pub proof fn instruction_is_undone(storage: Storage, instruction: Instruction) {
  claim applied(applied(storage, instruction), instruction.inverse()) == storage
  claim applied(applied(storage, instruction.inverse()), instruction) == storage

  operation_is_undone(storage.registers[instruction.a], storage.registers[instruction.b])
  operation_is_undone(storage.registers[instruction.a], instruction.constant)
  (word, factor, undoing) =
    (storage.registers[instruction.a], instruction.constant, instruction.inverse().constant)
  instructions.products_regroup(word, factor, undoing)
  instructions.products_regroup(word, undoing, factor)
}

proof fn step_is_undone(state: State, code: [Instruction], direction: Direction) {
  require consistent(state, code)
  claim consistent(stepped(state, code, direction), code)
  claim stepped(stepped(state, code, direction), code, direction.opposite) == state

  address = if direction == :forward { state.pc } else { state.pc - moves_by(state.jump) }
  if 0 <= address < code.size { instruction_is_undone(state.storage, code[address]) }
}

proof fn run_is_undone(state: State, code: [Instruction], direction: Direction, steps: Int) {
  require consistent(state, code), steps >= 0
  claim consistent(after(state, code, direction, steps), code)
  claim after(after(state, code, direction, steps), code, direction.opposite, steps) == state

  if steps > 0 {
    run_is_undone(state, code, direction, steps - 1)
    step_is_undone(after(state, code, direction, steps - 1), code, direction)
    runs_add_up(after(state, code, direction, steps), code, direction.opposite, 1, steps - 1)
  }
}

pub proof fn run_stays_valid(state: State, code: [Instruction], direction: Direction, steps: Int) {
  require inside(state, code), consistent(state, code), steps >= 0
  claim inside(after(state, code, direction, steps), code)
  claim consistent(after(state, code, direction, steps), code)

  if steps > 0 { run_stays_valid(state, code, direction, steps - 1) }
}

// A run can always be asked to go back, since that never takes `idle` past its limit.
pub proof fn way_back_is_open(
  start: Machine,
  end: Machine,
  code: [Instruction],
  direction: Direction,
  steps: Steps,
) {
  require start.is_valid(code), end.is_after(start, code, direction, steps)
  claim start.is_after(end, code, direction.opposite, steps)
  claim direction.opposite.sign * end.idle + steps <= max_steps

  run_is_undone(start.state(), code, direction, steps)
  if direction.opposite.sign * end.idle > 0 { idling(end.state(), code, direction.opposite, steps) }
}

// The rule itself, about the code that the command runs.
pub fn round_trip_restores(
  start: Machine,
  code: [Instruction],
  direction: Direction,
  steps: Steps,
) -> Bool {
  require start.is_consistent(code), direction.sign * start.idle <= max_steps - steps
  claim succeeds and result

  var machine = copy start
  machine.run_exactly(code, direction, steps)
  proof run_is_undone(start.state(), code, direction, steps)
  machine.run_exactly(code, direction.opposite, steps)
  machine == start
}
