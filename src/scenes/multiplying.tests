// The muli instruction, from its source to its trace.
import server/scenarios { run_command, write_file }
import ../main { printed, refused, with_tool }

test "a multiplication is undone, and its trace shows the constant as it's written" with scenarios {
  with_tool(() => {
    write_file(
      "draw.asm",
      "# One draw from a random number generator.\nmuli r1, 1664525\naddi r1, 1013904223\n",
    )
    there = run_command("forward draw.asm r1=1013904223")
    expect there == printed(0, [
      "r1=1196435762\npc=2 jump=0 idle=0",
      "# ran 2 steps forward, and reached the end",
      "# clean",
    ])
    expect run_command("backward draw.asm --state - --trace", input: there.stdout) == printed(0, [
      "# step 1: undo 1 (line 3: addi r1, 1013904223) r1=1196435762->182531539",
      "# step 2: undo 0 (line 2: muli r1, 1664525) r1=182531539->1013904223",
      "r1=1013904223\npc=0 jump=0 idle=0",
      "# ran 2 steps backward, and reached the start",
      "# clean",
    ])
  })
}

const power_source = """
  scratch r4
  xori r2, 1
  loop: bnz r4, repeat
    muli r2, 3
    addi r4, 1
  repeat: bne r4, r1, loop
  sub r4, r1
  """

test "a multiplication in a loop wraps, and can be watched" with scenarios {
  with_tool(() => {
    write_file("power.asm", power_source)
    expect run_command("forward power.asm r1=21") == printed(0, [
      "r1=21\nr2=1870418611\nr4=0\npc=6 jump=0 idle=0",
      "# ran 86 steps forward, and reached the end",
      "# clean",
    ])
    expect run_command("backward power.asm r1=4 r2=81 --watch r2") == printed(0, [
      "r1=4\nr2=27\nr4=3\npc=2 jump=0 idle=0",
      "# ran 4 steps backward, and paused",
      "# watched r2=81->27 at 2 (line 4: muli r2, 3)",
      "# not finished",
    ])
  })
}

test "muli takes any form of constant, and its register is shown even at 0" with scenarios {
  with_tool(() => {
    write_file("forms.asm", "muli r1, -1\nmuli r2, 0x01000193\nmuli r3, 1\nmuli r15, 7\n")
    expect run_command("forward forms.asm r1=5 r2=0x811c9dc5 r3=9 --trace --watch r3 --watch r15")
      == printed(0, [
        "# step 1: 0 (line 1: muli r1, 4294967295) r1=5->4294967291",
        "# step 2: 1 (line 2: muli r2, 16777619) r2=2166136261->84696351",
        "# step 3: 2 (line 3: muli r3, 1)",
        "# step 4: 3 (line 4: muli r15, 7)",
        "r1=4294967291\nr2=84696351\nr3=9\nr15=0\npc=4 jump=0 idle=0",
        "# ran 4 steps forward, and reached the end",
        "# clean",
      ])
  })
}

test "muli is assembled to bytes, and runs from them" with scenarios {
  with_tool(() => {
    bytes = concat(["EBB1", [0; 8], [0x16, 2, 0, 0, 5, 0, 0, 0], [0x11, 2, 0, 0, 1, 0, 0, 0]])
    write_file("five.asm", "muli r2, 5\naddi r2, 1\n")
    write_file("five.ebb", bytes)
    assembled = run_command("assemble five.asm")
    expect assembled.exit_code == 0 and assembled.stdout.bytes == bytes
    expect run_command("forward five.ebb r2=8 --trace") == printed(0, [
      "# step 1: 0 (muli r2, 5) r2=8->40",
      "# step 2: 1 (addi r2, 1) r2=40->41",
      "r2=41\npc=2 jump=0 idle=0",
      "# ran 2 steps forward, and reached the end",
      "# clean",
    ])
  })
}

test "muli by a register or an even constant is refused before anything runs" with scenarios {
  with_tool(() => {
    (command, inputs) = each(
      ("forward", ""),
      ("forward", "r1=1"),
      ("forward --trace", ""),
      ("backward", ""),
      ("assemble", ""),
    )
    write_file("wrong.asm", "muli r1, 3\nmuli r1, r2\n")
    expect run_command("{command} wrong.asm {inputs}")
      == refused("wrong.asm: line 2: expected a 32-bit number, but found 'r2'")
    write_file("even.asm", "{each("muli r1, 3", "addi r1, 1")}\nmuli r1, 10\n")
    expect run_command("{command} even.asm {inputs}") == refused(
      "even.asm: line 2: muli r1, 10 would destroy information, since its constant is even"
    )
  })
}
