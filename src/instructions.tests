import ./model { Line, Model }

// Whether the model takes two different states to the same one, so that nothing could undo it.
fn merges_states(line: Line) -> Bool {
  values = [0, 1, 2, 4, 64, 0x4000_0000, 0x8000_0000]
  var seen = List<Model>()
  for first in values {
    for second in values {
      // `exch r1, [r1]` merges states in which a word of memory holds its own address.
      for address in [1, 2] {
        var model = Model { memory: Map.of_pairs([(address, address)]) }
        (model.registers[1], model.registers[2]) = (first, second)
        _ = model.step([line])
        if seen.has(model) { return true }
        seen.push(model)
      }
    }
  }

  false
}

test "an instruction is refused exactly if it merges two states" {
  (opcode, b) = (each(Opcode.all), each(1, 2))
  constant: u32 = each(0, 1, 2, 3, 6, 0x8000_0000, 0xffff_fffe, 0xffff_ffff)
  line = Line { opcode, a: 1, b, constant }
  expect destroys_information(opcode, 1, u8(b), constant) == merges_states(line)
}

test reciprocal {
  1           => 1
  3           => 0xaaaa_aaab
  1_664_525   => 4_276_115_653
  0x0100_0193 => 0x359c_449b
  0xffff_ffff => 0xffff_ffff
}
