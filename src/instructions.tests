import ./model { Line, Model }

// Whether the model takes two different states to the same one, so that nothing could undo it.
fn merges_states(line: Line) -> Bool {
  values = [0, 1, 2, 4, 64, 0x4000_0000, 0x8000_0000]
  var seen = List<Model>()
  for first in values {
    for second in values {
      // `exch r1, [r1]` merges states in which a word of memory holds its own address.
      for address in [1, 2] {
        var model = Model { memory: Map.of_pairs([(address, address)]) }
        (model.registers[1], model.registers[2]) = (first, second)
        _ = model.step([line])
        if seen.has(model) { return true }
        seen.push(model)
      }
    }
  }

  false
}

test "an instruction is refused exactly if it merges two states" {
  (opcode, b) = (each(Opcode.all), each(1, 2))
  line = Line { opcode, a: 1, b, constant: 3 }
  expect destroys_information(opcode, 1, u8(b)) == merges_states(line)
}
