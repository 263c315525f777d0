// The processor: its whole state, and how that moves forward and backward.
//
// A step executes the instruction at `pc`, and then moves `pc` on by the jump register, or by 1 if
// that's 0. A branch doesn't set `pc`, which would erase where it came from. It adds its distance
// to the jump register, and the branch that it lands on has to bring that back to 0.
//
// The processor is blocked at either end of the program, and at a jump that isn't cancelled. It
// counts the steps that it spends there in `idle`, so that those can be undone too.
part reversibility

import ./instructions { Instruction }
import ./storage { Storage, applied }

pub table Direction | sign: Int | opposite: Direction {
  forward           | 1         | :backward
  backward          | -1        | :forward
}

pub const max_steps = Int.max_value()

pub type Steps = Int where it >= 0
pub type Idle = Int where it >= -max_steps

// A branch's distance is an i32, which a step backward subtracts.
pub type Jump = Int where -(1 << 31) <= it <= 1 << 31

// A jump can leave the program, which has at most 2^56 instructions, but it gets no further.
pub type Address = Int where -(1 << 57) <= it <= 1 << 57

pub data Machine {
  storage: Storage,
  pc: Address = 0,
  jump: Jump = 0,
  idle: Idle = 0,  // This is negative if the idle steps were backward.
}

pub data IdleOverflow {}

// Returns a machine that's all zeros, where a run in this direction begins.
pub fn Machine.new(code: [Instruction], direction: Direction) -> Machine {
  Machine { storage: Storage.new(), pc: if direction == :forward { 0 } else { code.size } }
}

fn stride(jump: Jump) -> Jump {
  if jump == 0 { 1 } else { jump }
}

// The address of the instruction that a step would execute or undo.
pub fn Machine.next_address(self, direction: Direction) -> Int {
  if direction == :forward { @pc } else { @pc - stride(@jump) }
}

pub fn Machine.is_blocked(self, code: [Instruction], direction: Direction) -> Bool {
  claim result == blocked(@state(), code, direction)

  instruction = code.get(@next_address(direction)) else return true
  @jump != 0 and @jump + direction.sign * @storage.jump_of(instruction) != 0
}

// A machine only idles where it's blocked. No run leads to any other state, so one can't be undone.
pub fn Machine.is_consistent(self, code: [Instruction]) -> Bool {
  claim result == consistent(@state(), code)

  @idle == 0 or @is_blocked(code, if @idle > 0 { :forward } else { :backward })
}

// A mismatched jump may have one of its ends outside the program.
pub fn Machine.is_inside(self, code: [Instruction]) -> Bool {
  claim result == inside(@state(), code)

  if @jump == 0 {
    0 <= @pc <= code.size
  } else {
    0 <= @pc < code.size or 0 <= @pc - @jump < code.size
  }
}

pub inline fn Machine.step(edit self, code: [Instruction], direction: Direction) {
  proved require @idle == 0 and not @is_blocked(code, direction)
  claim @state() == stepped((old self).state(), code, direction)

  address = @next_address(direction)
  instruction = code[address]
  @jump += direction.sign * @storage.jump_of(instruction)
  match direction {
    :forward => {
      @storage.apply(instruction)
      @pc = address + stride(@jump)
    }
    :backward => {
      @storage.apply(instruction.inverse())
      @pc = address
    }
  }
}

// Takes steps until the machine is blocked or has taken `limit` of them, and returns how many.
fn Machine.step_until_blocked(
  edit self,
  code: [Instruction],
  direction: Direction,
  limit: Steps,
) -> Steps {
  proved require @idle == 0
  claim @idle == 0 and @state() == after((old self).state(), code, direction, result)
  claim result == limit or (result < limit and @is_blocked(code, direction))

  var taken: Steps = 0
  while taken < limit and not @is_blocked(code, direction) {
    @step(code, direction)
    taken += 1
    if @jump == 0 {
      sprinted = match direction {
        :forward => @sprint(code, :forward, limit - taken)
        :backward => @sprint(code, :backward, limit - taken)
      }

      proof runs_add_up((old self).state(), code, direction, taken, sprinted)
      taken += sprinted
    }
  }

  taken
}

// The hot loop. It takes a jump and its landing together, so the jump register stays 0, and it
// stops short of anything unusual. It's inlined with a constant direction, to get a loop for each.
inline fn Machine.sprint(
  edit self,
  code: [Instruction],
  direction: Direction,
  limit: Steps,
) -> Steps {
  proved require @jump == 0 and @idle == 0
  claim result <= limit and @idle == 0
  claim @state() == after((old self).state(), code, direction, result)

  var address = @next_address(direction), left = limit
  while left >= 2 {
    // Each pass begins between jumps, where single steps would have led.
    invariant left <= limit and @jump == 0 and @idle == 0
    invariant facing(@storage, address, direction)
      == after((old self).state(), code, direction, limit - left)

    instruction = code.get(address) else break
    jump = @storage.jump_of(instruction)
    if jump == 0 {
      @storage.apply(if direction == :forward { instruction } else { instruction.inverse() })
      left -= 1
    } else {
      partner = code.get(address + jump) else break
      if Int(@storage.jump_of(partner)) + jump != 0 { break }
      address += jump
      left -= 2
    }

    address += direction.sign
  }

  @pc = if direction == :forward { address } else { address + 1 }
  limit - left
}

// Takes a whole stretch of idle steps at once, up to the limit, and returns how many. Unless it may
// wait where it's blocked, it only undoes those that were spent in the other direction.
pub fn Machine.idle_for(
  edit self,
  code: [Instruction],
  direction: Direction,
  limit: Steps,
  may_wait: Bool,
) -> Steps {
  proved require not (may_wait and @would_overflow(direction, limit))
  claim never allocates
  claim @state() == State { ..(old self).state(), idle: old @idle + direction.sign * result }
  claim result
    == if may_wait and (old self).is_blocked(code, direction) {
      limit
    } else {
      min(max(-direction.sign * old @idle, 0), limit)
    }

  steps = if may_wait and @is_blocked(code, direction) {
    limit
  } else {
    (-direction.sign * @idle).clamp(0, limit)
  }

  @idle += direction.sign * steps
  steps
}

pub fn Machine.would_overflow(self, direction: Direction, steps: Steps) -> Bool {
  direction.sign * @idle > max_steps - steps
}

// Goes as far as it can, up to the limit, and returns how many steps that took. It first undoes any
// that were spent idling in the other direction, but it never waits where it's blocked.
pub fn Machine.run_at_most(
  edit self,
  code: [Instruction],
  direction: Direction,
  limit: Steps,
) -> Steps {
  proved require @is_consistent(code)
  claim never allocates
  claim never panics
  claim terminates
  claim @state() == after((old self).state(), code, direction, result)
  claim result == limit
    or (result < limit and @is_blocked(code, direction) and direction.sign * @idle >= 0)
  claim direction.sign * @idle <= max(direction.sign * old @idle, 0)
  claim if (old self).is_valid(code) { @is_valid(code) } by {
    run_stays_valid((old self).state(), code, direction, result)
  }

  undone = @idle_for(code, direction, limit, may_wait: false)
  proof idling((old self).state(), code, direction, undone)
  if @idle != 0 { return undone }

  executed = @step_until_blocked(code, direction, limit - undone)
  proof runs_add_up((old self).state(), code, direction, undone, executed)
  undone + executed
}

// Takes exactly this many steps, and idles for those that are left if it's blocked.
pub fn Machine.run_exactly(edit self, code: [Instruction], direction: Direction, steps: Steps) {
  proved require @is_consistent(code)
  claim never allocates
  claim never panics
  claim terminates
  claim fails == (direction.sign * old @idle + steps > max_steps)
  claim if succeeds {
    @state() == after((old self).state(), code, direction, steps)
  }

  claim if (old self).is_valid(code) { @is_valid(code) }

  if @would_overflow(direction, steps) { fail IdleOverflow {} }

  taken = @run_at_most(code, direction, steps)
  proof idling(@state(), code, direction, steps - taken)
  proof runs_add_up((old self).state(), code, direction, taken, steps - taken)
  _ = @idle_for(code, direction, steps - taken, may_wait: true)
}
