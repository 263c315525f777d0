// Where a run is asked to stop, and which of those stops a step meets.
import ./machine { Address }
import ./programs { Program }
import ./syntax

// Every step looks here, so there's a flag for each instruction.
pub type Stops { places: List<Bool> }

// A stop that a step met.
pub type Stop = break_at(Address)

pub type BadStop = unknown_place(Text)

pub BadStop is Shown {
  fn text(self) -> Text {
    match self {
      :unknown_place(place) =>
        "--break: expected an instruction's address, or its label in a source, but found '{place}'"
    }
  }
}

pub fn parse(program: Program, breaks: [Text]) -> Stops fails BadStop {
  var stops = Stops { places: List.filled(program.code.size, false) }
  for place in breaks {
    address = address_of(program, place) else fail :unknown_place(place)
    stops.places[address] = true
  }

  stops
}

fn address_of(program: Program, place: Str) -> Size? {
  address = try (program.labels.get(place).map(it => Int(it)) else syntax.parse_number(place))

  // A label may be past the last instruction.
  if 0 <= address < program.code.size { address } else { none }
}

pub fn Stops.breaks_at(self, pc: Int) -> Bool { @places.get(pc) == true }

// The stops that a step met, if it left `pc` here.
pub fn Stops.met_by(self, pc: Address) -> List<Stop> {
  var met = List<Stop>()
  if @breaks_at(pc) { met.push(:break_at(pc)) }
  met
}
