// A scene runs the real main on a simulated machine. This file has the helpers that scenes share,
// and then the scenes about the command as a whole. The rest are in scenes/, by subject.
import sim
import server/scenarios { CommandResult, run_command, start_command, write_file }
import ./machine { max_steps }
import ./samples

// r2 and m5 are scratch.
pub const header: [u8] = ['E', 'B', 'B', '1', 4, 0, 5, 0, 1, 0, 0, 0]

// bz r1, +2; add r2, r3; bz r2, -2
pub const pair_bytes: [u8] = [
  0x21, 1, 0, 0, 2, 0, 0, 0,
  0x01, 2, 3, 0, 0, 0, 0, 0,
  0x21, 2, 0, 0, 0xfe, 0xff, 0xff, 0xff,
]

const sort_source = """
  # Puts the smaller of r1 and r2 in r1.
  # It can't always be clean.
         scratch r3

  if:    bge r2, r1, endif
         swap r1, r2
         xori r3, 1
  endif: bz r3, if
  """

const memory_source = "scratch m4..m5\nadd r1, r9\nswap r10, r2\nexch r2, [r1]\n"

const fibonacci_source = """
  scratch r4
  xori r3, 1
  loop:
    bnz r4, repeat
    add r2, r3
    swap r2, r3
    addi r4, 1
  repeat: bne r4, r1, loop
  sub r4, r1
  """

const examples = embed "../examples/"

pub fn write_assembled(name: Str, source: Str) {
  write_file(name, programs.encode(assembler.assemble(source)))
}

// Plays the scene on a machine that has one program, called p.
pub fn with_tool(scene: fn()) {
  scenarios.run(main, autostart: false, () => {
    write_file("p", concat([header, pair_bytes]))
    scene()
  })
}

// This machine also has the three sources above.
pub fn with_sources(scene: fn()) {
  with_tool(() => {
    write_file("sort.asm", sort_source)
    write_file("mem.asm", memory_source)
    write_file("fib.asm", fibonacci_source)
    scene()
  })
}

// This one also has the bytes of each program in examples/, under its name without the .asm.
pub fn with_examples(scene: fn()) {
  with_tool(() => {
    for (name, source) in examples {
      write_assembled(name.trim_suffix(".asm"), source.utf8_lossy())
    }

    scene()
  })
}

pub fn printed(exit_code: Int, lines: [Str]) -> CommandResult {
  CommandResult { exit_code, stdout: lines.join("\n") + "\n" }
}

pub fn refused(message: Str) -> CommandResult {
  CommandResult { exit_code: 2, stderr: "ebb: {message}\n" }
}

// The rest of each line that a run printed with this prefix.
pub fn lines_after(prefix: Str, run: CommandResult) -> List<Text> {
  run.stdout.lines().filter_map(line => line.strip_prefix(prefix).map(rest => "{rest}"))
}

pub fn state_in(run: CommandResult) -> Str { run.stdout.cut('#').0 }

// The state that a clean run ends in, on one line and without its position.
pub fn results(arguments: Str) -> Text {
  run = run_command(arguments)
  expect run.exit_code == 0 and run.stdout.ends_with("# clean\n")
  run.stdout.cut_text("\npc=").0.replace("\n", " ")
}

test "one command undoes another, from only what it printed" (
  direction: Direction,
  first: u8,
  steps: u8,
) with scenarios {
  with_tool(() => {
    program = Program { scratch: programs.Scratch {}, code: samples.any_code() }
    write_file("p", programs.encode(program))
    start = run_command("forward p -n {first % 16} r1={samples.any_word()} m1={samples.any_word()}")
    there = run_command("{direction.name} p -n {steps} -s -", input: start.stdout)
    back = run_command("{direction.opposite.name} p -n {steps} -s -", input: there.stdout)
    expect back.stderr == "" and state_in(back) == state_in(start)
  })
}

// Idle steps are undone all at once, so these runs meet the limit without taking centuries.
test "without --steps, a run only pauses after 2^63 - 1 steps" with scenarios {
  with_tool(() => {
    expect run_command("forward p idle=-9223372036854775805") == printed(0, [
      "r1=0\nr2=0\nr3=0\npc=3 jump=0 idle=0",
      "# ran 9,223,372,036,854,775,807 steps forward, and reached the end",
      "# clean",
    ])
    expect run_command("backward p idle=9223372036854775806") == printed(0, [
      "r1=0\nr2=0\nr3=0\npc=2 jump=2 idle=0",
      "# ran 9,223,372,036,854,775,807 steps backward, and paused",
      "# not finished",
    ])
  })
}

test "a run that would take idle past 2^63 - 1 is refused" with scenarios {
  with_tool(() => {
    write_file("add.asm", "add r2, r1\n")
    expect run_command("forward add.asm pc=1 idle=1 --steps 9223372036854775807")
      == refused("idle can't count more than 9223372036854775807 steps")
  })
}

test "--steps takes a count as a report prints it" with scenarios {
  with_tool(() => {
    there = run_command("forward p r3=7 -n 1504")
    expect lines_after("# ran ", there) == ["1,504 steps forward, and reached the end"]
    expect state_in(run_command("backward p -s - --steps 1,504", input: there.stdout))
      == "r1=0\nr2=0\nr3=7\npc=0 jump=0 idle=0\n"
    expect run_command("forward p --steps {each("15,04", "-1,504", "x")}")
      == refused("--steps must be a count from 0 to 2^63 - 1, such as 1504 or 1,504 (see --help)")
  })
}

test "what's refused prints no state" with scenarios {
  with_tool(() => {
    write_file("bad", concat([header, pair_bytes, [0x02, 1, 1, 0, 0, 0, 0, 0]]))
    expect run_command("forward bad")
      == refused("bad: instruction 3: sub r1, r1 would destroy information")
    expect run_command("forward missing") == refused("missing: no such file or folder")
    expect run_command("forward p -s missing") == refused("missing: no such file or folder")
    expect run_command("forward p -s -", input: [0xff]) == refused("-: the state isn't text")
    expect run_command("forward p -s -")
      == refused("-: the state has no pc, so it's empty or incomplete")
    expect run_command("forward p r1=x")
      == refused("r1=x: the value isn't a number, or doesn't fit")
    expect run_command("forward p -s -", input: "pc=0 q=1\n")
      == refused("-: q=1: expected NAME=VALUE, for r0 to r15, m0 to m65535, pc, jump or idle")
    expect run_command("forward p idle=1")
      == refused("idle has to be 0, since the program isn't blocked in this state")
    expect run_command("forward p pc=4") == refused("pc is outside the program")
    expect run_command("forward p pc=3 idle=1 -n {max_steps}")
      == refused("idle can't count more than {max_steps} steps")
    expect run_command("forward p -n -1").exit_code == 2
  })
}

test "a reader that goes away ends the tool with 141" with scenarios {
  with_tool(() => {
    process = start_command(each("forward p", "forward p --trace"))
    process.close_output()
    expect process.wait_for_exit(1m) == 141
  })
}
