// Where a run is asked to stop, and which of those stops a step meets.
import ./changes { Change, Step }
import ./instructions { register_count }
import ./machine { Address }
import ./programs { Program }
import ./storage { Cell, memory_size }
import ./syntax

// Every step looks here, so there's a flag for each instruction and each cell.
pub type Stops { places: List<Bool>, registers: [Bool; register_count], words: [Bool; memory_size] }

// A stop that a step met.
pub type Stop = break_at(Address) | watched(Change, address: Size)

pub type BadStop = unknown_place(Text) | unknown_cell(Text)

pub BadStop is Shown {
  fn text(self) -> Text {
    match self {
      :unknown_place(place) =>
        "--break: expected an instruction's address, or its label in a source, but found '{place}'"
      :unknown_cell(cell) =>
        "--watch: expected a register, or memory such as m5 or m0..m9, but found '{cell}'"
    }
  }
}

pub fn parse(program: Program, breaks: [Text], watches: [Text]) -> Stops fails BadStop {
  var stops = Stops {
    places: List.filled(program.code.size, false),
    registers: [false; register_count],
    words: [false; memory_size],
  }

  for place in breaks {
    address = address_of(program, place) else fail :unknown_place(place)
    stops.places[address] = true
  }

  for cell in watches {
    if syntax.parse_register(cell) is some(number) {
      stops.registers[number] = true
    } else {
      (first, last) = syntax.parse_block(cell) else fail :unknown_cell(cell)
      stops.words[first..Int(last) + 1].fill(true)
    }
  }

  stops
}

fn address_of(program: Program, place: Str) -> Size? {
  address = try (program.labels.get(place).map(it => Int(it)) else syntax.parse_number(place))

  // A label may be past the last instruction.
  if 0 <= address < program.code.size { address } else { none }
}

pub fn Stops.breaks_at(self, pc: Int) -> Bool { @places.get(pc) == true }

pub fn Stops.watches(self, cell: Cell) -> Bool {
  match cell {
    :register(number) => @registers[number]
    :word(address) => @words[address]
  }
}

// The stops that a step met, if it left `pc` here, in the order that they're reported.
pub fn Stops.met_by(self, step: Step, pc: Address) -> List<Stop> {
  var met = List<Stop>()
  if @breaks_at(pc) { met.push(:break_at(pc)) }
  for slot in step.changes {
    if slot is some(change) and @watches(change.cell) { met.push(:watched(change, step.address)) }
  }

  met
}
