// The programs in examples/.
import server/scenarios { run_command }
import ../main { results, with_examples }

test "the examples" with scenarios {
  with_examples(() => {
    expect results("forward multiply r1=6 r2=7") == "r1=6 r2=7 r3=42 r4=0"
    expect results("backward multiply r1=6 r2=7 r3=42") == "r1=6 r2=7 r3=0 r4=0"
    expect results("forward fibonacci r1=0") == "r1=0 r2=0 r3=1 r4=0"
    expect results("forward fibonacci r1=10") == "r1=10 r2=55 r3=89 r4=0"
    expect results("backward fibonacci r1=10 r2=55 r3=89") == "r1=10 r2=0 r3=0 r4=0"
    expect results("forward totals r1=3 m0=1 m1=2 m2=3") == "r1=3 r2=0 r3=0 r4=0 m0=1 m1=3 m2=6"
    expect results("backward totals r1=3 m0=1 m1=4 m2=9") == "r1=3 r2=0 r3=0 r4=0 m0=1 m1=3 m2=5"
    expect results("forward sort r1=3 r2=5") == "r1=3 r2=5 r3=0"
    expect run_command("forward sort r1=5 r2=3").stdout.ends_with("cleared: r3=1\n# not clean\n")
  })
}

// These are the draws from a seed of 0 that Numerical Recipes lists for this generator.
test "the generator makes its published draws, and runs back to its seed" with scenarios {
  draws = [0, 0x3c6e_f35f, 0x4750_2932, 0xd1cc_f6e9, 0xaaf9_5334, 0x6252_e503]
  (first, count) = (each(0, 2), each(0, 1, 3))
  (seed, last) = ("r1={draws[first]} r2={count} r3=0", "r1={draws[first + count]} r2={count} r3=0")
  with_examples(() => {
    expect results("forward random {seed}") == last
    expect results("backward random {last}") == seed
  })
}

test "the cipher agrees with its published test vector" with scenarios {
  key = "r3={0x0302_0100} r4={0x0b0a_0908} r5={0x1312_1110} r6={0x1b1a_1918} r7=0 r8=0"
  plain = "r1={0x3b72_6574} r2={0x7475_432d} {key}"
  secret = "r1={0x8c6f_a548} r2={0x454e_028b} {key}"
  with_examples(() => {
    expect results("forward speck {plain}") == secret
    expect results("backward speck {secret}") == plain
  })
}
