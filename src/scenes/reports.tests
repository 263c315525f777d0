// How a run is judged: its report and its exit code.
import sim
import server/scenarios { run_command, write_file }
import ../instructions { Instruction }
import ../main { header, lines_after, pair_bytes, printed, results, with_tool, write_assembled }
import ../model { as_lines, unpaired_lines }
import ../programs { Program }
import ../samples

test "a clean run, in each direction" with scenarios {
  with_tool(() => {
    expect run_command("forward p r3=7") == printed(0, [
      "r1=0\nr2=0\nr3=7\npc=3 jump=0 idle=0",
      "# ran 2 steps forward, and reached the end",
      "# clean",
    ])
    expect run_command("backward p r1=1 r2=7 r3=7") == printed(0, [
      "r1=1\nr2=0\nr3=7\npc=0 jump=0 idle=0",
      "# ran 3 steps backward, and reached the start",
      "# clean",
    ])
  })
}

test "a paused run isn't called clean" with scenarios {
  with_tool(() => {
    expect run_command("forward p --steps 1") == printed(0, [
      "r1=0\nr2=0\nr3=0\npc=2 jump=2 idle=0",
      "# ran 1 step forward, and paused",
      "# not finished",
    ])
  })
}

test "scratch that isn't cleared is named" with scenarios {
  with_tool(() => {
    expect run_command("forward p r1=1 r3=7 m5=1 m6=1") == printed(1, [
      "r1=1\nr2=7\nr3=7\nm5=1\nm6=1\npc=3 jump=0 idle=0",
      "# ran 3 steps forward, and reached the end",
      "# scratch not cleared: r2=7",
      "# scratch not cleared: m5=1",
      "# not clean",
    ])
  })
}

test "mismatched pairs are named" with scenarios {
  with_tool(() => {
    expect run_command("forward p r2=1") == printed(1, [
      "r1=0\nr2=1\nr3=0\npc=2 jump=2 idle=0",
      "# ran 1 step forward, and got stuck",
      "# mismatched pair: 0 (bz r1, +2) jumped to 2 (bz r2, -2), which didn't cancel the jump",
      "# scratch not cleared: r2=1",
      "# not clean",
    ])
    expect run_command("backward p r1=1") == printed(1, [
      "r1=1\nr2=0\nr3=0\npc=2 jump=2 idle=0",
      "# ran 1 step backward, and got stuck",
      "# mismatched pair: 2 (bz r2, -2) needs a jump from 0 (bz r1, +2), which didn't make one",
      "# not clean",
    ])

    write_file("p", concat([header, pair_bytes[..16]]))
    expect run_command("forward p r1=1") == printed(1, [
      "r1=1\nr2=0\nr3=0\npc=2 jump=0 idle=0",
      "# ran 2 steps forward, and reached the end",
      "# mismatched pair: 0 (bz r1, +2) points to 2 (outside the program), which doesn't point back",
      "# not clean",
    ])
  })
}

test "a run can undo idle steps, get stuck and then idle the other way" with scenarios {
  with_tool(() => {
    write_file("pair.asm", "if: bz r1, endif\naddi r3, 1\nendif: bz r2, if\n")
    expect run_command("backward pair.asm r1=1 idle=2 --steps 7") == printed(1, [
      "r1=1\nr2=0\nr3=0\npc=2 jump=2 idle=-4",
      "# ran 7 steps backward, and got stuck",
      "# mismatched pair: 2 (line 3: bz r2, -2) needs a jump from 0 (line 1: bz r1, +2), which didn't make one",
      "# not clean",
    ])
  })
}

test "an instruction that isn't a branch is no partner" with scenarios {
  with_tool(() => {
    write_file("lone.asm", "bnz r1, +1\naddi r2, 1\n")
    expect run_command("forward lone.asm") == printed(1, [
      "r1=0\nr2=1\npc=2 jump=0 idle=0",
      "# ran 2 steps forward, and reached the end",
      "# mismatched pair: 0 (line 1: bnz r1, +1) points to 1 (line 2: addi r2, 1), which doesn't point back",
      "# not clean",
    ])
  })
}

test "a branch without a partner isn't clean even while the run is paused" with scenarios {
  with_tool(() => {
    write_file("p", concat([header, pair_bytes[..16]]))
    expect run_command("forward p r1=1 r2=1 --steps 1") == printed(1, [
      "r1=1\nr2=1\nr3=0\npc=1 jump=0 idle=0",
      "# ran 1 step forward, and paused",
      "# mismatched pair: 0 (bz r1, +2) points to 2 (outside the program), which doesn't point back",
      "# not clean",
    ])
  })
}

test "every fault is named, however many there are" with scenarios {
  with_tool(() => {
    source = "scratch r0, r7, r15, m0..m65535\nbnz r1, -1\nbnz r1, +1\nbnz r1, +9\nbra +0"
    write_assembled("p", source)
    expect run_command("forward p r0=1 r7=2 r8=3 r15=4 m0=5 m9=6 m65535=-1") == printed(1, [
      "r0=1\nr1=0\nr7=2\nr8=3\nr15=4\nm0=5\nm9=6\nm65535=4294967295\npc=4 jump=0 idle=0",
      "# ran 4 steps forward, and reached the end",
      "# mismatched pair: 0 (bnz r1, -1) points to -1 (outside the program), which doesn't point back",
      "# mismatched pair: 1 (bnz r1, +1) points to 2 (bnz r1, +9), which doesn't point back",
      "# mismatched pair: 2 (bnz r1, +9) points to 11 (outside the program), which doesn't point back",
      "# scratch not cleared: r0=1",
      "# scratch not cleared: r7=2",
      "# scratch not cleared: r15=4",
      "# scratch not cleared: m0=5",
      "# scratch not cleared: m9=6",
      "# scratch not cleared: m65535=4294967295",
      "# not clean",
    ])
  })
}

test "an if that changes its own condition goes round again, unless it tests a copy"
    with scenarios {
  with_tool(() => {
    write_file("if.asm", "if:    bz r1, endif\n       subi r1, 1\nendif: bz r1, if\n")
    expect run_command("forward if.asm r1=1") == printed(0, [
      "r1=4294967295\npc=3 jump=0 idle=0",
      "# ran 6 steps forward, and reached the end",
      "# clean",
    ])

    write_file("if.asm", "xor r2, r1\nif: bz r2, endif\nsubi r1, 1\nendif: bz r2, if\n")
    (before, after) = each((0, 0), (1, 0), (2, 1))
    expect results("forward if.asm r1={before}") == "r1={after} r2={before}"
  })
}

test "a report and its exit code agree with the model" (scratch_registers: u16) with scenarios {
  with_tool(() => {
    var code = samples.any_code()
    for _ in 0..sim.one_of([0, 0, 1, 4]) {
      code.push(Instruction { opcode: :bnz, a: 13, constant: u32.wrap(Sim.below(9) - 4) })
    }

    scratch = programs.Scratch { registers: scratch_registers, first_word: 1, word_count: 3 }
    write_file("p", programs.encode(Program { scratch, code }))
    var model = samples.any_model()
    steps = sim.one_of([3, 300, 300])
    run = run_command("forward p -n {steps} {samples.inputs_for(model)}")

    lines = as_lines(code)
    for _ in 0..steps { _ = model.step(lines) }
    var ahead = copy model
    is_paused = ahead.step(lines)
    is_stuck = not is_paused and model.jump != 0
    uncleared = if is_paused { [] } else { model.nonzero_cells(scratch_registers, [1, 2, 3]) }
    var mismatched = unpaired_lines(lines)
    if is_stuck { mismatched.insert(0, model.pc - model.jump) }
    has_faults = not uncleared.is_empty() or not mismatched.is_empty()

    expect lines_after("# scratch not cleared: ", run) == uncleared
    expect lines_after("# mismatched pair: ", run).filter_map(rest => rest.cut(' ').0.to_int())
      == mismatched
    expect run.stdout.lines().last()
      == if has_faults { "# not clean" } else if is_paused { "# not finished" } else { "# clean" }
    expect run.exit_code == if has_faults { 1 } else { 0 }
  })
}
