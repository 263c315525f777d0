// Watching a run with --trace, --break and --watch.
import sim
import server/scenarios { run_command, write_file }
import ../machine { Direction, max_steps }
import ../main { lines_after, printed, refused, state_in, with_sources, with_tool, write_assembled }
import ../model { as_lines }
import ../model_watcher { watch_history }
import ../programs { Program }
import ../samples

fn trace_of(arguments: Str) -> List<Text> {
  lines_after("# step", run_command("{arguments} --trace"))
}

test "a trace comes ahead of the state" with scenarios {
  with_sources(() => {
    expect run_command("forward sort.asm r1=3 r2=5 r3=1 --trace") == printed(1, [
      "# step 1: 0 (line 5: bge r2, r1, +3) jump=0->3",
      "r1=3\nr2=5\nr3=1\npc=3 jump=3 idle=0",
      "# ran 1 step forward, and got stuck",
      "# mismatched pair: 0 (line 5: bge r2, r1, +3) jumped to 3 (line 8: bz r3, -3), which didn't cancel the jump",
      "# scratch not cleared: r3=1",
      "# not clean",
    ])
  })
}

test "a trace gives what each step changed, in the order that the run met it" with scenarios {
  with_sources(() => {
    expect trace_of("forward mem.asm r1=7 r10=6 m7=8 -n 1,000") == [
      " 1: 0 (line 2: add r1, r9)",
      " 2: 1 (line 3: swap r10, r2) r2=0->6 r10=6->0",
      " 3: 2 (line 4: exch r2, [r1]) r2=6->8 m7=8->6",
      "s 4..1000: idle=0->997",
    ]
    expect trace_of("backward mem.asm r1=0x10007 r2=8 r9=2 m7=6 idle=1000") == [
      "s 1..1000: idle=1000->0",
      " 1001: undo 2 (line 4: exch r2, [r1]) r2=8->6 m7=6->8",
      " 1002: undo 1 (line 3: swap r10, r2) r2=6->0 r10=0->6",
      " 1003: undo 0 (line 2: add r1, r9) r1=65543->65541",
    ]
    expect trace_of("backward p")
      == [" 1: undo 2 (bz r2, -2) jump=0->2", " 2: undo 0 (bz r1, +2) jump=2->0"]
    expect trace_of("forward p -n 0") == []
  })
}

test "each unbroken stretch of idle steps gets one line" with scenarios {
  with_tool(() => {
    write_file("empty.asm", "")
    expect trace_of("forward empty.asm -n 1") == ["s 1..1: idle=0->1"]
    expect trace_of("forward empty.asm idle=-3 -n 8") == ["s 1..8: idle=-3->5"]
    expect trace_of("forward empty.asm idle=-3") == ["s 1..3: idle=-3->0"]
    expect trace_of("forward empty.asm idle=3") == []
    expect trace_of("backward empty.asm -n {max_steps}")
      == ["s 1..{max_steps}: idle=0->-{max_steps}"]
    expect trace_of("forward p r2=1 idle=-2 -n 5")
      == ["s 1..2: idle=-2->0", " 3: 0 (bz r1, +2) jump=0->2", "s 4..5: idle=0->2"]
  })
}

test "a run that's refused prints no trace" with scenarios {
  with_tool(() => {
    arguments = each("pc=3 idle=1 -n {max_steps}", "pc=4", "r1=x", "-s -")
    run = run_command("forward p {arguments} --trace")
    expect run.stdout == "" and run == run_command("forward p {arguments}")
  })
}

test "repeating a command on its output goes on to the next break" with scenarios {
  with_sources(() => {
    first = run_command("forward fib.asm r1=3 --break loop")
    expect first == printed(0, [
      "r1=3\nr2=0\nr3=1\nr4=0\npc=1 jump=0 idle=0",
      "# ran 1 step forward, and paused",
      "# break at 1 (line 4: bnz r4, +4)",
      "# not finished",
    ])
    expect run_command("forward fib.asm --state - --break loop --steps 100", input: first.stdout)
      == printed(0, [
        "r1=3\nr2=1\nr3=1\nr4=1\npc=1 jump=-4 idle=0",
        "# ran 5 steps forward, and paused",
        "# break at 1 (line 4: bnz r4, +4)",
        "# not finished",
      ])
  })
}

test "a run that stops at a break is judged as ever" with scenarios {
  with_sources(() => {
    write_assembled("three.ebb", "addi r1, 2\nxor r2, r1\naddi r1, 3")
    expect run_command("backward three.ebb r1=5 r2=2 --trace --break 0") == printed(0, [
      "# step 1: undo 2 (addi r1, 3) r1=5->2",
      "# step 2: undo 1 (xor r2, r1) r2=2->0",
      "# step 3: undo 0 (addi r1, 2) r1=2->0",
      "r1=0\nr2=0\npc=0 jump=0 idle=0",
      "# ran 3 steps backward, and reached the start",
      "# break at 0 (addi r1, 2)",
      "# clean",
    ])
    expect run_command("forward p r2=1 --break 2 --break 0x2 -n 9") == printed(1, [
      "r1=0\nr2=1\nr3=0\npc=2 jump=2 idle=0",
      "# ran 1 step forward, and got stuck",
      "# break at 2 (bz r2, -2)",
      "# mismatched pair: 0 (bz r1, +2) jumped to 2 (bz r2, -2), which didn't cancel the jump",
      "# scratch not cleared: r2=1",
      "# not clean",
    ])
  })
}

test "a break isn't met before the first step, while idling, or by jumping over it" with scenarios {
  with_tool(() => {
    (arguments, place) = each(
      ("forward p", 0),
      ("forward p idle=-3", 0),
      ("backward p pc=0 -n 3", 0),
      ("forward p r2=1 pc=2 jump=2 -n 3", 2),
      ("forward p", 1),
    )
    expect run_command("{arguments} --break {place}") == run_command(arguments)
  })
}

test "a place that names no instruction is refused" with scenarios {
  with_sources(() => {
    write_file("end.asm", "bra +0\nend:")
    (program, place) = each(
      ("fib.asm", "lopo"),
      ("fib.asm", "7"),
      ("fib.asm", "-1"),
      ("fib.asm", "-x"),
      ("fib.asm", "99999999999999999999"),
      ("end.asm", "end"),
      ("p", "loop"),
    )
    expect run_command("forward {program} r1=3 --trace --break 0 --break {place}") == refused(
      "--break: expected an instruction's address, or its label in a source, but found '{place}'"
    )
  })
}

test "running back with a watch finds what dirtied a scratch cell" with scenarios {
  with_sources(() => {
    dirty = run_command("forward sort.asm r1=5 r2=3").stdout
    expect run_command("backward sort.asm --state - --watch r3", input: dirty) == printed(0, [
      "r1=3\nr2=5\nr3=0\npc=2 jump=0 idle=0",
      "# ran 2 steps backward, and paused",
      "# watched r3=1->0 at 2 (line 7: xori r3, 1)",
      "# not finished",
    ])
  })
}

test "a watch on a block covers both its ends, and the steps that are left aren't idled"
    with scenarios {
  with_sources(() => {
    arguments = "forward mem.asm r1=5 r10=6 --steps 50"
    expect run_command("{arguments} --watch {each("m4..m5", "m5..m6", "m5", "m0..m0xffff")}")
      == printed(1, [
        "r1=5\nr2=0\nr9=0\nr10=0\nm5=6\npc=3 jump=0 idle=0",
        "# ran 3 steps forward, and reached the end",
        "# watched m5=0->6 at 2 (line 4: exch r2, [r1])",
        "# scratch not cleared: m5=6",
        "# not clean",
      ])
    expect run_command("{arguments} --watch m0..m4 --watch m6..m65535 --watch r5")
      == run_command(arguments)
  })
}

test "a watch needs a change of value, and each stop is reported once, in order" with scenarios {
  with_sources(() => {
    there = run_command("forward mem.asm r1=7 r10=6 m7=8 --trace --watch r1 --steps 1,000")
    expect there == printed(0, [
      "# step 1: 0 (line 2: add r1, r9)",
      "# step 2: 1 (line 3: swap r10, r2) r2=0->6 r10=6->0",
      "# step 3: 2 (line 4: exch r2, [r1]) r2=6->8 m7=8->6",
      "# steps 4..1000: idle=0->997",
      "r1=7\nr2=8\nr9=0\nr10=0\nm7=6\npc=3 jump=0 idle=997",
      "# ran 1,000 steps forward, and reached the end",
      "# clean",
    ])

    stops = "--watch r10 --break 1 --watch r2 --watch r10 --break 0"
    expect run_command("backward mem.asm --state - --trace {stops} r2=6", input: there.stdout)
      == printed(0, [
        "# steps 1..997: idle=997->0",
        "# step 998: undo 2 (line 4: exch r2, [r1])",
        "# step 999: undo 1 (line 3: swap r10, r2) r2=6->0 r10=0->6",
        "r1=7\nr2=0\nr9=0\nr10=6\nm7=6\npc=1 jump=0 idle=0",
        "# ran 999 steps backward, and paused",
        "# break at 1 (line 3: swap r10, r2)",
        "# watched r2=6->0 at 1 (line 3: swap r10, r2)",
        "# watched r10=0->6 at 1 (line 3: swap r10, r2)",
        "# not finished",
      ])
  })
}

test "a cell of any other form is refused" with scenarios {
  with_tool(() => {
    cell = each(
      "pc",
      "jump",
      "r16",
      "m65536",
      "r1..r3",
      "m5..m4",
      "m1..5",
      "m1..",
      "r1,r2",
      "r1=5",
      "-r1",
      "3",
    )
    expect run_command("forward p --trace --watch r1 --watch {cell}")
      == refused("--watch: expected a register, or memory such as m5 or m0..m9, but found '{cell}'")
  })
}

test "a watched run is the plain one, with the trace and stops of a model" (
  direction: Direction,
  is_traced: Bool,
  has_steps: Bool,
) with scenarios {
  with_tool(() => {
    code = samples.any_code()
    write_file("p", programs.encode(Program { scratch: programs.Scratch { registers: 2 }, code }))
    model = samples.any_model()

    // A loop that's been spoiled may go on for longer than this history.
    history = model.history(as_lines(code), 1000)
    (last, has_ended) = (history.size - 1, history.size <= 1000)
    start = Sim.below(if has_ended { last + 7 } else { 100 }) - 3
    setup = if start < 0 { "backward" } else { "forward" }
    state = run_command("{setup} p pc=0 -n {start.abs()} {samples.inputs_for(model)}")

    var options = if is_traced { " --trace" } else { "" }
    places = List.filled_by(Sim.below(3), _ => Int(Sim.below(code.size)))
    for place in places { options.add(" --break {place}") }
    var cells = List<Str>()
    for _ in 0..Sim.below(3) {
      (watch, named) = sim.one_of([
        ("r0", "r0"),
        ("r1", "r1"),
        ("r15", "r15"),
        ("r5", "r5"),
        ("m0", "m0"),
        ("m1..m3", "m1 m2 m3"),
        ("m65535", "m65535"),
      ])
      options.add(" --watch {watch}")
      cells.extend(named.words().list())
    }

    var limit = max(if direction == :forward { last - start } else { start }, 0)
    if has_steps or not has_ended {
      limit = sim.one_of([0, 1, 5, 300, 300])
      options.add(" -n {limit}")
    }

    seen = watch_history(history, code, direction, start, limit, places, cells)
    var expected = run_command("{direction.name} p -s - -n {seen.steps}", input: state.stdout)
    (before, some(after)) = expected.stdout.cut_text("# ran ") else panic("the plain run failed")
    (summary, verdict) = after.cut('\n')
    trace = if is_traced { seen.trace } else { "" }
    expected.stdout = "{trace}{before}# ran {summary}\n{seen.stops}{verdict else ""}"
    watched = run_command("{direction.name} p -s -{options}", input: state.stdout)
    expect watched == expected

    back = run_command("{direction.opposite.name} p -s - -n {seen.steps}", input: watched.stdout)
    expect state_in(back) == state_in(state)
  })
}
