// Where a run is asked to stop, and which of those stops a step meets.
import ./changes { Change, Step }
import ./instructions { register_count }
import ./machine { Address }
import ./programs { Program }
import ./storage { Cell, memory_size }
import ./syntax

// Every step looks here, so there's a flag for each instruction and each cell.
pub type Stops { places: List<Bool>, registers: [Bool; register_count], words: [Bool; memory_size] }

// A stop that a step met.
pub type Stop = break_at(Address) | watched(Change, address: Size)

pub type BadStop = unknown_place(Text) | unknown_cell(Text)

pub BadStop is Shown {
  fn text(self) -> Text {
    match self {
      :unknown_place(place) =>
        "--break: expected an instruction's address, or its label in a source, but found '{place}'"
      :unknown_cell(cell) =>
        "--watch: expected a register, or memory such as m5 or m0..m9, but found '{cell}'"
    }
  }
}

pub spec fn are_understood(program: Program, breaks: [Text], watches: [Text]) -> Bool {
  (every place in breaks { address_of(program, place) is not none }) and every text in watches {
    syntax.parse_register(text) is not none or syntax.parse_block(text) is not none
  }
}

spec fn names_cell(text: Text, cell: Cell) -> Bool {
  match cell {
    :register(number) => syntax.parse_register(text) == number
    :word(address) => syntax.parse_block(text) is some((first, last)) and first <= address <= last
  }
}

pub fn parse(program: Program, breaks: [Text], watches: [Text]) -> Stops fails BadStop {
  claim succeeds == are_understood(program, breaks, watches)
  claim if succeeds {
    every address: Int {
      result.breaks_at(address) == any place in breaks { address_of(program, place) == address }
    }
  }

  claim if succeeds {
    every cell: Cell {
      result.watches(cell) == any text in watches { names_cell(text, cell) }
    }
  }

  var stops = Stops {
    places: List.filled(program.code.size, false),
    registers: [false; register_count],
    words: [false; memory_size],
  }

  for place in breaks {
    address = address_of(program, place) else fail :unknown_place(place)
    stops.places[address] = true
  }

  for cell in watches {
    if syntax.parse_register(cell) is some(number) {
      stops.registers[number] = true
    } else {
      (first, last) = syntax.parse_block(cell) else fail :unknown_cell(cell)
      stops.words[first..Int(last) + 1].fill(true)
    }
  }

  stops
}

fn address_of(program: Program, place: Str) -> Size? {
  address = try (program.labels.get(place).map(it => Int(it)) else syntax.parse_number(place))

  // A label may be past the last instruction.
  if 0 <= address < program.code.size { address } else { none }
}

pub fn Stops.breaks_at(self, pc: Int) -> Bool { @places.get(pc) == true }

pub fn Stops.watches(self, cell: Cell) -> Bool {
  match cell {
    :register(number) => @registers[number]
    :word(address) => @words[address]
  }
}

pub spec fn Stops.is_empty(self) -> Bool {
  (every address: Int { not @breaks_at(address) }) and every cell: Cell { not @watches(cell) }
}

// The stops that a step met, if it left `pc` here, in the order that they're reported.
pub fn Stops.met_by(self, step: Step, pc: Address) -> List<Stop> {
  claim every stop: Stop {
    result.has(stop) == match stop {
      :break_at(address) => address == pc and @breaks_at(pc)
      :watched(change, address) => address == step.address
        and @watches(change.cell)
        and (step.changes[0] == change or step.changes[1] == change)
    }
  }

  var met = List<Stop>()
  if @breaks_at(pc) { met.push(:break_at(pc)) }
  for slot in step.changes {
    if slot is some(change) and @watches(change.cell) { met.push(:watched(change, step.address)) }
  }

  met
}
