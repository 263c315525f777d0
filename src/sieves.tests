import sim
import ./machine { Machine }

// The state that this text gives, or why it's refused.
fn answer(text: Str?) -> Text {
  var machine = Machine.new([], :forward)
  states.load(edit machine, text else return "not text") catch problem { return problem.text() }
  states.render(machine, [])
}

fn sifted(bytes: [u8], chunk_size: Int) -> Text? {
  var sieve = Sieve.new()
  for chunk in bytes.chunks(chunk_size) {
    sieve.add(chunk) catch _ { return none }
  }

  sieve.finish() catch _ { return none }
}

test "between the first line and the last, only those with an input are kept" {
  text = "# top\n\n# é\nr1=5 # five\r\n \t\r\n  # r2=6\npc=0\n#\n# end"
  expect sifted(text, each(1..=text.size)) == "\nr1=5 # five\r\npc=0\n# end"
}

test "a byte-order mark is only allowed at the very start" {
  expect answer(sifted("\u{feff}# top\npc=1\n", 1)) == "pc=1 jump=0 idle=0\n"
  start = each("\n", "# top\n", "# step 1\n", "\u{feff}")
  expect answer(sifted("{start}\u{feff}pc=1\n", 1)).starts_with("\u{feff}pc=1: expected NAME=VALUE")
}

test "sifting changes no answer, however the bytes arrive" (_seed: u64) {
  var bytes = List<u8>()
  pc_at = Sim.below(10)
  for index in 0..Sim.below(20) {
    if index == pc_at { bytes.extend(" pc=1 ") }
    if Sim.below(4) == 0 { bytes.extend(" r{Sim.below(16)}={index} ") }
    bytes.extend(sim.one_of(["\n", "\n", "\r\n", "\r", " ", "#", "# é😀"]))
  }

  if Sim.below(3) == 0 {
    at = Sim.below(bytes.size + 1)
    damage = sim.one_of([concat(["\u{feff}"]), concat(["\u{a0}"]), [11], [0xff], [0xc3]])
    bytes = concat([bytes[..at], damage, bytes[at..]])
  }

  expect answer(sifted(bytes, sim.one_of([1, 2, 3, 7, 1000]))) == answer(bytes.utf8())
}
