// Assembling a source, and running one directly.
import server/scenarios { run_command, write_file }
import ../machine { Direction }
import ../main {
  header, lines_after, pair_bytes, refused, with_sources, with_tool, write_assembled,
}
import ../samples

test "assemble prints a program's bytes, or the first mistake" with scenarios {
  with_tool(() => {
    write_file("source", "scratch r2, m5\nstart: xori r1, 0x41  # A\n")
    expect run_command("assemble source").stdout.bytes
      == concat([header, [0x13, 1, 0, 0, 0x41, 0, 0, 0]])
    write_file("source", "xor r1, r1")
    expect run_command("assemble source")
      == refused("source: line 1: xor r1, r1 would destroy information")
    expect run_command("assemble missing") == refused("missing: no such file or folder")
  })
}

test "only a name that ends in .asm is a source" with scenarios {
  with_tool(() => {
    name = each("p.asm.ebb", "pasm", "p.ASM")
    write_file(name, concat([header, pair_bytes]))
    expect run_command("forward {name}") == run_command("forward p")
  })
}

test "a source runs as its assembled bytes would" (direction: Direction, steps: u8) with scenarios {
  with_tool(() => {
    code = samples.any_code()
    source = "scratch r1, m0..m3\n" + code.map(instruction => instruction.text()).join("\n")
    write_file("p.asm", source)
    write_assembled("p", source)
    options = "-n {steps} r1={samples.any_word()} m1={samples.any_word()}"

    var expected = run_command("{direction.name} p {options}")
    for address, instruction in code {
      expected.stdout = expected.stdout.replace(
        " {address} ({instruction})",
        " {address} (line {address + 2}: {instruction})",
      )
    }

    expect run_command("{direction.name} p.asm {options}") == expected
  })
}

test "a source's instructions are described with their lines" with scenarios {
  with_sources(() => {
    expect lines_after("# mismatched pair: ", run_command("forward sort.asm r1=3 r2=5 r3=1")) == [
      "0 (line 5: bge r2, r1, +3) jumped to 3 (line 8: bz r3, -3), which didn't cancel the jump",
    ]
    expect lines_after("# mismatched pair: ", run_command("backward sort.asm r1=5 r2=3")) == [
      "3 (line 8: bz r3, -3) needs a jump from 0 (line 5: bge r2, r1, +3), which didn't make one",
    ]

    write_file("lone.asm", "top:\r\n\r\nbnz r1, +5")
    expect lines_after("# mismatched pair: ", run_command("forward lone.asm"))
      == ["0 (line 3: bnz r1, +5) points to 5 (outside the program), which doesn't point back"]
  })
}

test "a source is refused as assemble refuses it" with scenarios {
  with_tool(() => {
    write_file("mistake.asm", "\nxor r1, r1")
    write_file("bytes.asm", concat([header, pair_bytes]))
    name = each("mistake.asm", "bytes.asm", "missing.asm")
    run = run_command("{each(Direction.all).name} {name}")
    expect run.exit_code == 2 and run == run_command("assemble {name}")
  })
}

test "a label that's defined twice is blamed on its second line" with scenarios {
  with_tool(() => {
    write_file("again.asm", "top: bz r1, end\ntop: addi r2, 1\nend: bz r1, top\n")
    expect run_command("assemble again.asm")
      == refused("again.asm: line 2: the label top is defined twice")
  })
}

test "a second label is blamed on its own line, unless there's an earlier mistake" with scenarios {
  with_tool(() => {
    command = each("forward", "assemble")
    write_file("labels.asm", "bz r1, end\naddi r2, 1\nfoo: end: bz r1, -2\n")
    expect run_command("{command} labels.asm")
      == refused("labels.asm: line 3: a line takes one label, so put each on a line of its own")
    write_file("labels.asm", "bz r1, end\nadd r2, r2\nfoo: bar: end: bz r1, -2\n")
    expect run_command("{command} labels.asm")
      == refused("labels.asm: line 2: add r2, r2 would destroy information")
  })
}
