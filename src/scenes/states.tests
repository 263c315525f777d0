// Reading a state with --state.
import sim
import server/scenarios { run_command, write_file }
import ../machine { Direction }
import ../main { printed, refused, state_in, with_examples, with_sources, with_tool }

test "inputs override a state file" with scenarios {
  with_tool(() => {
    write_file("state", "r3=1 r4=2 pc=3\n")
    expect state_in(run_command("forward p -s state r3=9"))
      == "r1=0\nr2=0\nr3=9\nr4=2\npc=3 jump=0 idle=0\n"
  })
}

test "a finished state needs pc=0 to run forward again" with scenarios {
  with_tool(() => {
    write_file("add.asm", "add r2, r1\n")
    ending = "pc=1 jump=0 idle=0\n# ran 1 step forward, and reached the end\n# clean"
    finished = "r1=5\nr2=5\n{ending}\n"
    expect run_command("forward add.asm --state - pc=0", input: finished)
      == printed(0, ["r1=5\nr2=10", ending])
    expect run_command("forward add.asm --state -", input: finished)
      == printed(0, ["r1=5\nr2=5", ending.replace("1 step", "0 steps")])
  })
}

test "a name may be repeated in a comment, or on the command line" with scenarios {
  with_tool(() => {
    write_file("fetch.asm", "exch r1, [r2]\n")
    state = "m0=5\nm1=7\n# my run\n\n# step 1: 0 (line 1: exch r1, [r2]) r1=3->7 m1=7->3\n"
      + "r1=3 # r1=4\r\npc=0\nr2=0\n  # r2=8"
    expect run_command("forward fetch.asm --state - r2=9 r2=1", input: state) == printed(0, [
      "r1=7\nr2=1\nm0=5\nm1=3\npc=1 jump=0 idle=0",
      "# ran 1 step forward, and reached the end",
      "# clean",
    ])
  })
}

test "two spellings of a cell are one name, even if the command line overrides it" with scenarios {
  with_tool(() => {
    write_file("fetch.asm", "exch r1, [r2]\n")
    expect run_command("forward fetch.asm --state - m16=2", input: "m0x10=1\nr2=16\nm16=1\npc=0\n")
      == refused("-: m16=1: m16 is given twice, so there may be more than one state")
  })
}

test "a file that two runs added their states to is refused" with scenarios {
  with_examples(() => {
    first = run_command("forward totals r1=2 m0=1 m1=-1 -n 0").stdout
    second = run_command("forward totals -s -", input: first).stdout
    expect first.contains("m1=") and not second.contains("m1=")
    write_file("log", first + second)
    expect run_command("backward totals -s log")
      == refused("log: r1=2: r1 is given twice, so there may be more than one state")
  })
}

test "a state with a piece of another after it is refused" with scenarios {
  with_examples(() => {
    whole = run_command("forward random r1=7 r2=3").stdout
    expect whole.starts_with("r1=2630631676\n")
    expect run_command("backward random --state -", input: whole + "r1=3074369515\n")
      == refused("-: r1=3074369515: r1 is given twice, so there may be more than one state")
  })
}

test "a state that's cut short in its last line is refused" with scenarios {
  with_examples(() => {
    state = run_command("forward speck r1=1 r2=2 -n 12").stdout
    expect state.contains("\npc=12 ")
    expect run_command("forward speck -s -", input: state.cut_text("\npc=").0 + "\npc=1")
      == refused("-: the last line's newline is missing, so the state may have been cut short")
  })
}

test "a hand-written state needs a newline after its last input" with scenarios {
  with_examples(() => {
    state = each("pc=0\nr1=1", "r1=5 pc=1", "\u{feff}pc=1", "pc=1 # note", "pc=0\r\nr1=12\r")
    expect run_command("{each(Direction.all).name} fibonacci --state -", input: state)
      == refused("-: the last line's newline is missing, so the state may have been cut short")
  })
}

test "thousands of comment lines above a state change neither its answer nor its refusal"
    with scenarios {
  with_tool(() => {
    rest: List<u8> = each(
      concat(["\nr3=7\npc=1\n"]),
      concat([" {"x".repeat(100_000)} r1=1\r\n# steps\npc=1\n"]),
      concat(["\npc=1"]),
      concat([" pc=1"]),
      concat([[0xff], "\npc=1\n"]),
    )
    trace = "# step 1: 0 (bra +0)\n".repeat(each(0, 5000))
    expect run_command("forward p -s - -n 0", input: concat([trace, "# step", rest]))
      == run_command("forward p -s - -n 0", input: concat(["#", rest]))
  })
}

test "comment lines and blank lines change no answer, wherever they stand" (note: Text, steps: u8)
    with scenarios {
  with_sources(() => {
    output = run_command("forward fib.asm r1=9 m7=8 --trace -n {steps}").stdout
    comment = "#" + note.replace("\n", "")
    fillers: List<Text> = ["", "\r", " \t", comment, " \t{comment}", "# pc=1 r1=5 é\r"]
    var state = if Sim.below(2) == 0 { "\u{feff}" } else { "" }
    for line in output.lines() {
      for _ in 0..Sim.below(3) { state.add("{sim.one_of(fillers)}\n") }
      state.add("{line}\n")
    }

    expected = run_command("backward fib.asm -s -", input: output)
    expect expected.stdout.ends_with("# clean\n")
    expect run_command("backward fib.asm -s -", input: state + sim.one_of(fillers)) == expected
  })
}

test "CR alone doesn't end a comment in a state" with scenarios {
  with_tool(() => {
    write_file("add.asm", "add r2, r1\n")
    state = "pc=0\n# note\rr1=5\nr2=3\n"
    expect run_command("forward add.asm --state -", input: state) == printed(0, [
      "r1=0\nr2=3\npc=1 jump=0 idle=0",
      "# ran 1 step forward, and reached the end",
      "# clean",
    ])
  })
}

test "a byte-order mark after a comment line is refused" with scenarios {
  with_tool(() => {
    write_file("add.asm", "add r2, r1\n")
    run = run_command("forward add.asm --state -", input: "# my run\n\u{feff}pc=0\n")
    expect run.exit_code == 2 and run.stdout == "" and run.stderr.contains("expected NAME=VALUE")
  })
}
