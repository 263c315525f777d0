import ./samples { branch }

const increment = Instruction { opcode: :addi, a: 15, constant: 1 }
const scratch = Scratch { registers: 0x8001, first_word: 10, word_count: 2 }

fn verdict_after(code: [Instruction], direction: Direction, steps: Int) -> Verdict {
  var machine = Machine.new(code, direction)
  machine.run_exactly(code, direction, steps)
  judge(Program { scratch, code }, machine, direction)
}

test "a run is clean once it has finished with its scratch at zero" {
  (code, direction) = ([increment, increment.inverse()], each(Direction.all))
  expect verdict_after(code, direction, each(2, 3)).is_clean()

  paused = verdict_after(code, direction, each(0, 1))
  expect not paused.is_clean() and not paused.has_faults()
}

test "exactly the declared cells have to be cleared" {
  (cell, is_scratch): (Cell, Bool) = each(
    (:register(0), true),
    (:register(1), false),
    (:register(15), true),
    (:word(9), false),
    (:word(10), true),
    (:word(11), true),
    (:word(12), false),
  )
  var machine = Machine.new([], :forward)
  machine.storage.set(cell, 0x8000_0000)
  verdict = judge(Program { scratch, code: [] }, machine, :forward)
  expect verdict.is_clean() == not is_scratch
  expect verdict.uncleared == if is_scratch { [cell] } else { [] }
}

test "a pair whose conditions disagree leaves the run stuck" {
  code = [branch(:bz, 2), increment, branch(:bnz, -2)]
  expect verdict_after(code, :forward, 9) == Verdict { ending: :stuck, unpaired: [], uncleared: [] }
}

test "a branch with no partner is found even if it's never taken" {
  code = [branch(:bnz, 1), branch(:bnz, 2), branch(:bnz, -3), branch(:bnz, -2), branch(:bnz, 1)]
  verdict = verdict_after(code, :forward, 9)
  expect verdict == Verdict { ending: :finished, unpaired: [0, 2, 4], uncleared: [] }
  expect not verdict.is_clean()
}

test "a jump to just past the last instruction isn't a finish" {
  expect verdict_after([branch(:bz, 1)], :forward, 1).ending == :stuck
}

test "a run that's still undoing idle steps is paused" {
  machine = Machine { ..Machine.new([], :forward), idle: -1 }
  expect judge(Program { scratch, code: [] }, machine, :forward).ending == :paused
}
