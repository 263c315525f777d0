// These tests run the real main on a simulated machine.
import sim
import server/scenarios { CommandResult, run_command, start_command, write_file }
import ./machine { max_steps }
import ./model { as_lines, unpaired_lines }
import ./model_watcher { watch_history }
import ./samples

// r2 and m5 are scratch.
pub const header: [u8] = ['E', 'B', 'B', '1', 4, 0, 5, 0, 1, 0, 0, 0]

// bz r1, +2; add r2, r3; bz r2, -2
pub const pair_bytes: [u8] = [
  0x21, 1, 0, 0, 2, 0, 0, 0,
  0x01, 2, 3, 0, 0, 0, 0, 0,
  0x21, 2, 0, 0, 0xfe, 0xff, 0xff, 0xff,
]

const sort_source = """
  # Puts the smaller of r1 and r2 in r1.
  # It can't always be clean.
         scratch r3

  if:    bge r2, r1, endif
         swap r1, r2
         xori r3, 1
  endif: bz r3, if
  """

const memory_source = "scratch m4..m5\nadd r1, r9\nswap r10, r2\nexch r2, [r1]\n"

const fibonacci_source = """
  scratch r4
  xori r3, 1
  loop:
    bnz r4, repeat
    add r2, r3
    swap r2, r3
    addi r4, 1
  repeat: bne r4, r1, loop
  sub r4, r1
  """

const examples = embed "../examples/"

pub fn write_assembled(name: Str, source: Str) {
  write_file(name, programs.encode(assembler.assemble(source)))
}

// Plays the scene on a machine that has one program, called p.
pub fn with_tool(scene: fn()) {
  scenarios.run(main, autostart: false, () => {
    write_file("p", concat([header, pair_bytes]))
    scene()
  })
}

// This machine also has the three sources above.
pub fn with_sources(scene: fn()) {
  with_tool(() => {
    write_file("sort.asm", sort_source)
    write_file("mem.asm", memory_source)
    write_file("fib.asm", fibonacci_source)
    scene()
  })
}

// This one also has the bytes of each program in examples/, under its name without the .asm.
pub fn with_examples(scene: fn()) {
  with_tool(() => {
    for (name, source) in examples {
      write_assembled(name.trim_suffix(".asm"), source.utf8_lossy())
    }

    scene()
  })
}

pub fn printed(exit_code: Int, lines: [Str]) -> CommandResult {
  CommandResult { exit_code, stdout: lines.join("\n") + "\n" }
}

pub fn refused(message: Str) -> CommandResult {
  CommandResult { exit_code: 2, stderr: "ebb: {message}\n" }
}

// The rest of each line that a run printed with this prefix.
pub fn lines_after(prefix: Str, run: CommandResult) -> List<Text> {
  run.stdout.lines().filter_map(line => line.strip_prefix(prefix).map(rest => "{rest}"))
}

pub fn state_in(run: CommandResult) -> Str { run.stdout.cut('#').0 }

// The state that a clean run ends in, on one line and without its position.
pub fn results(arguments: Str) -> Text {
  run = run_command(arguments)
  expect run.exit_code == 0 and run.stdout.ends_with("# clean\n")
  run.stdout.cut_text("\npc=").0.replace("\n", " ")
}

// Idle steps are undone all at once, so these runs meet the limit without taking centuries.
test "without --steps, a run only pauses after 2^63 - 1 steps" with scenarios {
  with_tool(() => {
    expect run_command("forward p idle=-9223372036854775805") == printed(0, [
      "r1=0\nr2=0\nr3=0\npc=3 jump=0 idle=0",
      "# ran 9,223,372,036,854,775,807 steps forward, and reached the end",
      "# clean",
    ])
    expect run_command("backward p idle=9223372036854775806") == printed(0, [
      "r1=0\nr2=0\nr3=0\npc=2 jump=2 idle=0",
      "# ran 9,223,372,036,854,775,807 steps backward, and paused",
      "# not finished",
    ])
  })
}

test "one command undoes another, from only what it printed" (
  direction: Direction,
  first: u8,
  steps: u8,
) with scenarios {
  with_tool(() => {
    program = Program { scratch: programs.Scratch {}, code: samples.any_code() }
    write_file("p", programs.encode(program))
    start = run_command("forward p -n {first % 16} r1={samples.any_word()} m1={samples.any_word()}")
    there = run_command("{direction.name} p -n {steps} -s -", input: start.stdout)
    back = run_command("{direction.opposite.name} p -n {steps} -s -", input: there.stdout)
    expect back.stderr == "" and state_in(back) == state_in(start)
  })
}

test "--steps takes a count as a report prints it" with scenarios {
  with_tool(() => {
    there = run_command("forward p r3=7 -n 1504")
    expect lines_after("# ran ", there) == ["1,504 steps forward, and reached the end"]
    expect state_in(run_command("backward p -s - --steps 1,504", input: there.stdout))
      == "r1=0\nr2=0\nr3=7\npc=0 jump=0 idle=0\n"
    expect run_command("forward p --steps {each("15,04", "-1,504", "x")}")
      == refused("--steps must be a count from 0 to 2^63 - 1, such as 1504 or 1,504 (see --help)")
  })
}

test "what's refused prints no state" with scenarios {
  with_tool(() => {
    write_file("bad", concat([header, pair_bytes, [0x02, 1, 1, 0, 0, 0, 0, 0]]))
    expect run_command("forward bad")
      == refused("bad: instruction 3: sub r1, r1 would destroy information")
    expect run_command("forward missing") == refused("missing: no such file or folder")
    expect run_command("forward p -s missing") == refused("missing: no such file or folder")
    expect run_command("forward p -s -", input: [0xff]) == refused("-: the state isn't text")
    expect run_command("forward p -s -")
      == refused("-: the state has no pc, so it's empty or incomplete")
    expect run_command("forward p r1=x")
      == refused("r1=x: the value isn't a number, or doesn't fit")
    expect run_command("forward p -s -", input: "pc=0 q=1\n")
      == refused("-: q=1: expected NAME=VALUE, for r0 to r15, m0 to m65535, pc, jump or idle")
    expect run_command("forward p idle=1")
      == refused("idle has to be 0, since the program isn't blocked in this state")
    expect run_command("forward p pc=4") == refused("pc is outside the program")
    expect run_command("forward p pc=3 idle=1 -n {max_steps}")
      == refused("idle can't count more than {max_steps} steps")
    expect run_command("forward p -n -1").exit_code == 2
  })
}

test "assemble prints a program's bytes, or the first mistake" with scenarios {
  with_tool(() => {
    write_file("source", "scratch r2, m5\nstart: xori r1, 0x41  # A\n")
    expect run_command("assemble source").stdout.bytes
      == concat([header, [0x13, 1, 0, 0, 0x41, 0, 0, 0]])
    write_file("source", "xor r1, r1")
    expect run_command("assemble source")
      == refused("source: line 1: xor r1, r1 would destroy information")
    expect run_command("assemble missing") == refused("missing: no such file or folder")
  })
}

test "a source's instructions are described with their lines" with scenarios {
  with_tool(() => {
    write_file("sort.asm", sort_source)
    expect lines_after("# mismatched pair: ", run_command("forward sort.asm r1=3 r2=5 r3=1")) == [
      "0 (line 5: bge r2, r1, +3) jumped to 3 (line 8: bz r3, -3), which didn't cancel the jump",
    ]
    expect lines_after("# mismatched pair: ", run_command("backward sort.asm r1=5 r2=3")) == [
      "3 (line 8: bz r3, -3) needs a jump from 0 (line 5: bge r2, r1, +3), which didn't make one",
    ]

    write_file("lone.asm", "top:\r\n\r\nbnz r1, +5")
    expect lines_after("# mismatched pair: ", run_command("forward lone.asm"))
      == ["0 (line 3: bnz r1, +5) points to 5 (outside the program), which doesn't point back"]
  })
}

test "a source runs as its assembled bytes would" (direction: Direction, steps: u8) with scenarios {
  with_tool(() => {
    code = samples.any_code()
    source = "scratch r1, m0..m3\n" + code.map(instruction => instruction.text()).join("\n")
    write_file("p.asm", source)
    write_assembled("p", source)
    options = "-n {steps} r1={samples.any_word()} m1={samples.any_word()}"

    var expected = run_command("{direction.name} p {options}")
    for address, instruction in code {
      expected.stdout = expected.stdout.replace(
        " {address} ({instruction})",
        " {address} (line {address + 2}: {instruction})",
      )
    }

    expect run_command("{direction.name} p.asm {options}") == expected
  })
}

test "a source is refused as assemble refuses it" with scenarios {
  with_tool(() => {
    write_file("mistake.asm", "\nxor r1, r1")
    write_file("bytes.asm", concat([header, pair_bytes]))
    name = each("mistake.asm", "bytes.asm", "missing.asm")
    run = run_command("{each(Direction.all).name} {name}")
    expect run.exit_code == 2 and run == run_command("assemble {name}")
  })
}

test "a second label is blamed on its own line, unless there's an earlier mistake" with scenarios {
  with_tool(() => {
    command = each("forward", "assemble")
    write_file("labels.asm", "bz r1, end\naddi r2, 1\nfoo: end: bz r1, -2\n")
    expect run_command("{command} labels.asm")
      == refused("labels.asm: line 3: a line takes one label, so put each on a line of its own")
    write_file("labels.asm", "bz r1, end\nadd r2, r2\nfoo: bar: end: bz r1, -2\n")
    expect run_command("{command} labels.asm")
      == refused("labels.asm: line 2: add r2, r2 would destroy information")
  })
}

test "only a name that ends in .asm is a source" with scenarios {
  with_tool(() => {
    name = each("p.asm.ebb", "pasm", "p.ASM")
    write_file(name, concat([header, pair_bytes]))
    expect run_command("forward {name}") == run_command("forward p")
  })
}

fn trace_of(arguments: Str) -> List<Text> {
  lines_after("# step", run_command("{arguments} --trace"))
}

test "a trace comes ahead of the state" with scenarios {
  with_sources(() => {
    expect run_command("forward sort.asm r1=3 r2=5 r3=1 --trace") == printed(1, [
      "# step 1: 0 (line 5: bge r2, r1, +3) jump=0->3",
      "r1=3\nr2=5\nr3=1\npc=3 jump=3 idle=0",
      "# ran 1 step forward, and got stuck",
      "# mismatched pair: 0 (line 5: bge r2, r1, +3) jumped to 3 (line 8: bz r3, -3), which didn't cancel the jump",
      "# scratch not cleared: r3=1",
      "# not clean",
    ])
  })
}

test "a trace gives what each step changed, in the order that the run met it" with scenarios {
  with_sources(() => {
    expect trace_of("forward mem.asm r1=7 r10=6 m7=8 -n 1,000") == [
      " 1: 0 (line 2: add r1, r9)",
      " 2: 1 (line 3: swap r10, r2) r2=0->6 r10=6->0",
      " 3: 2 (line 4: exch r2, [r1]) r2=6->8 m7=8->6",
      "s 4..1000: idle=0->997",
    ]
    expect trace_of("backward mem.asm r1=0x10007 r2=8 r9=2 m7=6 idle=1000") == [
      "s 1..1000: idle=1000->0",
      " 1001: undo 2 (line 4: exch r2, [r1]) r2=8->6 m7=6->8",
      " 1002: undo 1 (line 3: swap r10, r2) r2=6->0 r10=0->6",
      " 1003: undo 0 (line 2: add r1, r9) r1=65543->65541",
    ]
    expect trace_of("backward p")
      == [" 1: undo 2 (bz r2, -2) jump=0->2", " 2: undo 0 (bz r1, +2) jump=2->0"]
    expect trace_of("forward p -n 0") == []
  })
}

test "each unbroken stretch of idle steps gets one line" with scenarios {
  with_tool(() => {
    write_file("empty.asm", "")
    expect trace_of("forward empty.asm -n 1") == ["s 1..1: idle=0->1"]
    expect trace_of("forward empty.asm idle=-3 -n 8") == ["s 1..8: idle=-3->5"]
    expect trace_of("forward empty.asm idle=-3") == ["s 1..3: idle=-3->0"]
    expect trace_of("forward empty.asm idle=3") == []
    expect trace_of("backward empty.asm -n {max_steps}")
      == ["s 1..{max_steps}: idle=0->-{max_steps}"]
    expect trace_of("forward p r2=1 idle=-2 -n 5")
      == ["s 1..2: idle=-2->0", " 3: 0 (bz r1, +2) jump=0->2", "s 4..5: idle=0->2"]
  })
}

test "a run that's refused prints no trace" with scenarios {
  with_tool(() => {
    arguments = each("pc=3 idle=1 -n {max_steps}", "pc=4", "r1=x", "-s -")
    run = run_command("forward p {arguments} --trace")
    expect run.stdout == "" and run == run_command("forward p {arguments}")
  })
}

test "repeating a command on its output goes on to the next break" with scenarios {
  with_sources(() => {
    first = run_command("forward fib.asm r1=3 --break loop")
    expect first == printed(0, [
      "r1=3\nr2=0\nr3=1\nr4=0\npc=1 jump=0 idle=0",
      "# ran 1 step forward, and paused",
      "# break at 1 (line 4: bnz r4, +4)",
      "# not finished",
    ])
    expect run_command("forward fib.asm --state - --break loop --steps 100", input: first.stdout)
      == printed(0, [
        "r1=3\nr2=1\nr3=1\nr4=1\npc=1 jump=-4 idle=0",
        "# ran 5 steps forward, and paused",
        "# break at 1 (line 4: bnz r4, +4)",
        "# not finished",
      ])
  })
}

test "a run that stops at a break is judged as ever" with scenarios {
  with_sources(() => {
    write_assembled("three.ebb", "addi r1, 2\nxor r2, r1\naddi r1, 3")
    expect run_command("backward three.ebb r1=5 r2=2 --trace --break 0") == printed(0, [
      "# step 1: undo 2 (addi r1, 3) r1=5->2",
      "# step 2: undo 1 (xor r2, r1) r2=2->0",
      "# step 3: undo 0 (addi r1, 2) r1=2->0",
      "r1=0\nr2=0\npc=0 jump=0 idle=0",
      "# ran 3 steps backward, and reached the start",
      "# break at 0 (addi r1, 2)",
      "# clean",
    ])
    expect run_command("forward p r2=1 --break 2 --break 0x2 -n 9") == printed(1, [
      "r1=0\nr2=1\nr3=0\npc=2 jump=2 idle=0",
      "# ran 1 step forward, and got stuck",
      "# break at 2 (bz r2, -2)",
      "# mismatched pair: 0 (bz r1, +2) jumped to 2 (bz r2, -2), which didn't cancel the jump",
      "# scratch not cleared: r2=1",
      "# not clean",
    ])
  })
}

test "a break isn't met before the first step, while idling, or by jumping over it" with scenarios {
  with_tool(() => {
    (arguments, place) = each(
      ("forward p", 0),
      ("forward p idle=-3", 0),
      ("backward p pc=0 -n 3", 0),
      ("forward p r2=1 pc=2 jump=2 -n 3", 2),
      ("forward p", 1),
    )
    expect run_command("{arguments} --break {place}") == run_command(arguments)
  })
}

test "a place that names no instruction is refused" with scenarios {
  with_sources(() => {
    write_file("end.asm", "bra +0\nend:")
    (program, place) = each(
      ("fib.asm", "lopo"),
      ("fib.asm", "7"),
      ("fib.asm", "-1"),
      ("fib.asm", "-x"),
      ("fib.asm", "99999999999999999999"),
      ("end.asm", "end"),
      ("p", "loop"),
    )
    expect run_command("forward {program} r1=3 --trace --break 0 --break {place}") == refused(
      "--break: expected an instruction's address, or its label in a source, but found '{place}'"
    )
  })
}

test "running back with a watch finds what dirtied a scratch cell" with scenarios {
  with_sources(() => {
    dirty = run_command("forward sort.asm r1=5 r2=3").stdout
    expect run_command("backward sort.asm --state - --watch r3", input: dirty) == printed(0, [
      "r1=3\nr2=5\nr3=0\npc=2 jump=0 idle=0",
      "# ran 2 steps backward, and paused",
      "# watched r3=1->0 at 2 (line 7: xori r3, 1)",
      "# not finished",
    ])
  })
}

test "a watch on a block covers both its ends, and the steps that are left aren't idled"
    with scenarios {
  with_sources(() => {
    arguments = "forward mem.asm r1=5 r10=6 --steps 50"
    expect run_command("{arguments} --watch {each("m4..m5", "m5..m6", "m5", "m0..m0xffff")}")
      == printed(1, [
        "r1=5\nr2=0\nr9=0\nr10=0\nm5=6\npc=3 jump=0 idle=0",
        "# ran 3 steps forward, and reached the end",
        "# watched m5=0->6 at 2 (line 4: exch r2, [r1])",
        "# scratch not cleared: m5=6",
        "# not clean",
      ])
    expect run_command("{arguments} --watch m0..m4 --watch m6..m65535 --watch r5")
      == run_command(arguments)
  })
}

test "a watch needs a change of value, and each stop is reported once, in order" with scenarios {
  with_sources(() => {
    there = run_command("forward mem.asm r1=7 r10=6 m7=8 --trace --watch r1 --steps 1,000")
    expect there == printed(0, [
      "# step 1: 0 (line 2: add r1, r9)",
      "# step 2: 1 (line 3: swap r10, r2) r2=0->6 r10=6->0",
      "# step 3: 2 (line 4: exch r2, [r1]) r2=6->8 m7=8->6",
      "# steps 4..1000: idle=0->997",
      "r1=7\nr2=8\nr9=0\nr10=0\nm7=6\npc=3 jump=0 idle=997",
      "# ran 1,000 steps forward, and reached the end",
      "# clean",
    ])

    stops = "--watch r10 --break 1 --watch r2 --watch r10 --break 0"
    expect run_command("backward mem.asm --state - --trace {stops} r2=6", input: there.stdout)
      == printed(0, [
        "# steps 1..997: idle=997->0",
        "# step 998: undo 2 (line 4: exch r2, [r1])",
        "# step 999: undo 1 (line 3: swap r10, r2) r2=6->0 r10=0->6",
        "r1=7\nr2=0\nr9=0\nr10=6\nm7=6\npc=1 jump=0 idle=0",
        "# ran 999 steps backward, and paused",
        "# break at 1 (line 3: swap r10, r2)",
        "# watched r2=6->0 at 1 (line 3: swap r10, r2)",
        "# watched r10=0->6 at 1 (line 3: swap r10, r2)",
        "# not finished",
      ])
  })
}

test "a cell of any other form is refused" with scenarios {
  with_tool(() => {
    cell = each(
      "pc",
      "jump",
      "r16",
      "m65536",
      "r1..r3",
      "m5..m4",
      "m1..5",
      "m1..",
      "r1,r2",
      "r1=5",
      "-r1",
      "3",
    )
    expect run_command("forward p --trace --watch r1 --watch {cell}")
      == refused("--watch: expected a register, or memory such as m5 or m0..m9, but found '{cell}'")
  })
}

test "a multiplication is undone, and its trace shows the constant as it's written" with scenarios {
  with_tool(() => {
    write_file(
      "draw.asm",
      "# One draw from a random number generator.\nmuli r1, 1664525\naddi r1, 1013904223\n",
    )
    there = run_command("forward draw.asm r1=1013904223")
    expect there == printed(0, [
      "r1=1196435762\npc=2 jump=0 idle=0",
      "# ran 2 steps forward, and reached the end",
      "# clean",
    ])
    expect run_command("backward draw.asm --state - --trace", input: there.stdout) == printed(0, [
      "# step 1: undo 1 (line 3: addi r1, 1013904223) r1=1196435762->182531539",
      "# step 2: undo 0 (line 2: muli r1, 1664525) r1=182531539->1013904223",
      "r1=1013904223\npc=0 jump=0 idle=0",
      "# ran 2 steps backward, and reached the start",
      "# clean",
    ])
  })
}

const power_source = """
  scratch r4
  xori r2, 1
  loop: bnz r4, repeat
    muli r2, 3
    addi r4, 1
  repeat: bne r4, r1, loop
  sub r4, r1
  """

test "a multiplication in a loop wraps, and can be watched" with scenarios {
  with_tool(() => {
    write_file("power.asm", power_source)
    expect run_command("forward power.asm r1=21") == printed(0, [
      "r1=21\nr2=1870418611\nr4=0\npc=6 jump=0 idle=0",
      "# ran 86 steps forward, and reached the end",
      "# clean",
    ])
    expect run_command("backward power.asm r1=4 r2=81 --watch r2") == printed(0, [
      "r1=4\nr2=27\nr4=3\npc=2 jump=0 idle=0",
      "# ran 4 steps backward, and paused",
      "# watched r2=81->27 at 2 (line 4: muli r2, 3)",
      "# not finished",
    ])
  })
}

test "muli takes any form of constant, and its register is shown even at 0" with scenarios {
  with_tool(() => {
    write_file("forms.asm", "muli r1, -1\nmuli r2, 0x01000193\nmuli r3, 1\nmuli r15, 7\n")
    expect run_command("forward forms.asm r1=5 r2=0x811c9dc5 r3=9 --trace --watch r3 --watch r15")
      == printed(0, [
        "# step 1: 0 (line 1: muli r1, 4294967295) r1=5->4294967291",
        "# step 2: 1 (line 2: muli r2, 16777619) r2=2166136261->84696351",
        "# step 3: 2 (line 3: muli r3, 1)",
        "# step 4: 3 (line 4: muli r15, 7)",
        "r1=4294967291\nr2=84696351\nr3=9\nr15=0\npc=4 jump=0 idle=0",
        "# ran 4 steps forward, and reached the end",
        "# clean",
      ])
  })
}

test "muli is assembled to bytes, and runs from them" with scenarios {
  with_tool(() => {
    bytes = concat(["EBB1", [0; 8], [0x16, 2, 0, 0, 5, 0, 0, 0], [0x11, 2, 0, 0, 1, 0, 0, 0]])
    write_file("five.asm", "muli r2, 5\naddi r2, 1\n")
    write_file("five.ebb", bytes)
    assembled = run_command("assemble five.asm")
    expect assembled.exit_code == 0 and assembled.stdout.bytes == bytes
    expect run_command("forward five.ebb r2=8 --trace") == printed(0, [
      "# step 1: 0 (muli r2, 5) r2=8->40",
      "# step 2: 1 (addi r2, 1) r2=40->41",
      "r2=41\npc=2 jump=0 idle=0",
      "# ran 2 steps forward, and reached the end",
      "# clean",
    ])
  })
}

test "muli by a register or an even constant is refused before anything runs" with scenarios {
  with_tool(() => {
    command = each("forward", "forward --trace", "backward", "assemble")
    write_file("wrong.asm", "muli r1, 3\nmuli r1, r2\n")
    expect run_command("{command} wrong.asm")
      == refused("wrong.asm: line 2: expected a 32-bit number, but found 'r2'")
    write_file("even.asm", "muli r1, 3\nmuli r1, 10\n")
    expect run_command("{command} even.asm") == refused(
      "even.asm: line 2: muli r1, 10 would destroy information, since its constant is even"
    )
  })
}

test "a watched run is the plain one, with the trace and stops of a model" (
  direction: Direction,
  is_traced: Bool,
  has_steps: Bool,
) with scenarios {
  with_tool(() => {
    code = samples.any_code()
    write_file("p", programs.encode(Program { scratch: programs.Scratch { registers: 2 }, code }))
    model = samples.any_model()

    // A loop that's been spoiled may go on for longer than this history.
    history = model.history(as_lines(code), 1000)
    (last, has_ended) = (history.size - 1, history.size <= 1000)
    start = Sim.below(if has_ended { last + 7 } else { 100 }) - 3
    setup = if start < 0 { "backward" } else { "forward" }
    state = run_command("{setup} p pc=0 -n {start.abs()} {samples.inputs_for(model)}")

    var options = if is_traced { " --trace" } else { "" }
    places = List.filled_by(Sim.below(3), _ => Int(Sim.below(code.size)))
    for place in places { options.add(" --break {place}") }
    var cells = List<Str>()
    for _ in 0..Sim.below(3) {
      (watch, named) = sim.one_of([
        ("r0", "r0"),
        ("r1", "r1"),
        ("r15", "r15"),
        ("r5", "r5"),
        ("m0", "m0"),
        ("m1..m3", "m1 m2 m3"),
        ("m65535", "m65535"),
      ])
      options.add(" --watch {watch}")
      cells.extend(named.words().list())
    }

    var limit = max(if direction == :forward { last - start } else { start }, 0)
    if has_steps or not has_ended {
      limit = sim.one_of([0, 1, 5, 300, 300])
      options.add(" -n {limit}")
    }

    seen = watch_history(history, code, direction, start, limit, places, cells)
    var expected = run_command("{direction.name} p -s - -n {seen.steps}", input: state.stdout)
    (before, some(after)) = expected.stdout.cut_text("# ran ") else panic("the plain run failed")
    (summary, verdict) = after.cut('\n')
    trace = if is_traced { seen.trace } else { "" }
    expected.stdout = "{trace}{before}# ran {summary}\n{seen.stops}{verdict else ""}"
    watched = run_command("{direction.name} p -s -{options}", input: state.stdout)
    expect watched == expected

    back = run_command("{direction.opposite.name} p -s - -n {seen.steps}", input: watched.stdout)
    expect state_in(back) == state_in(state)
  })
}

test "a reader that goes away ends the tool with 141" with scenarios {
  with_tool(() => {
    process = start_command(each("forward p", "forward p --trace"))
    process.close_output()
    expect process.wait_for_exit(1m) == 141
  })
}

test "the examples" with scenarios {
  with_examples(() => {
    expect results("forward fibonacci r1=0") == "r1=0 r2=0 r3=1 r4=0"
    expect results("forward fibonacci r1=10") == "r1=10 r2=55 r3=89 r4=0"
    expect results("backward fibonacci r1=10 r2=55 r3=89") == "r1=10 r2=0 r3=0 r4=0"
    expect results("forward totals r1=3 m0=1 m1=2 m2=3") == "r1=3 r2=0 r3=0 r4=0 m0=1 m1=3 m2=6"
    expect results("backward totals r1=3 m0=1 m1=4 m2=9") == "r1=3 r2=0 r3=0 r4=0 m0=1 m1=3 m2=5"
    expect results("forward sort r1=3 r2=5") == "r1=3 r2=5 r3=0"
    expect run_command("forward sort r1=5 r2=3").stdout.ends_with("cleared: r3=1\n# not clean\n")
  })
}

// These are the draws from a seed of 0 that Numerical Recipes lists for this generator.
test "the generator makes its published draws, and runs back to its seed" with scenarios {
  draws = [0, 0x3c6e_f35f, 0x4750_2932, 0xd1cc_f6e9, 0xaaf9_5334, 0x6252_e503]
  (first, count) = (each(0, 2), each(0, 1, 3))
  (seed, last) = ("r1={draws[first]} r2={count} r3=0", "r1={draws[first + count]} r2={count} r3=0")
  with_examples(() => {
    expect results("forward random {seed}") == last
    expect results("backward random {last}") == seed
  })
}

test "the cipher agrees with its published test vector" with scenarios {
  key = "r3={0x0302_0100} r4={0x0b0a_0908} r5={0x1312_1110} r6={0x1b1a_1918} r7=0 r8=0"
  plain = "r1={0x3b72_6574} r2={0x7475_432d} {key}"
  secret = "r1={0x8c6f_a548} r2={0x454e_028b} {key}"
  with_examples(() => {
    expect results("forward speck {plain}") == secret
    expect results("backward speck {secret}") == plain
  })
}
