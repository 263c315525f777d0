// The lines of a report, and the proof that a reader can rely on them. None of this runs.
part of reports

pub spec fn report_text(
  program: Program,
  machine: Machine,
  direction: Direction,
  steps: Int,
  met: [Stop],
  verdict: Verdict,
) -> [u8] {
  comments = details(program, machine, direction, steps, met, verdict) + [last_line(verdict)]
  joined(state_lines(machine, program.code) + comments)
}

spec fn details(
  program: Program,
  machine: Machine,
  direction: Direction,
  steps: Int,
  met: [Stop],
  verdict: Verdict,
) -> List<List<u8>> {
  [summary_line(direction, steps, verdict.ending)]
    + stop_lines(program, met)
    + stuck_lines(program, machine, direction, verdict.ending)
    + unpaired_lines(program, verdict.unpaired)
    + uncleared_lines(machine, verdict.uncleared)
}

spec fn stop_lines(program: Program, met: [Stop]) -> List<List<u8>> {
  met.map(stop => stop_line(program, stop))
}

spec fn stuck_lines(
  program: Program,
  machine: Machine,
  direction: Direction,
  ending: Ending,
) -> List<List<u8>> {
  if ending == :stuck { [stuck_line(program, machine, direction)] } else { [] }
}

spec fn unpaired_lines(program: Program, addresses: [Size]) -> List<List<u8>> {
  addresses.map(address => unpaired_line(program, address))
}

spec fn uncleared_lines(machine: Machine, cells: [Cell]) -> List<List<u8>> {
  cells.map(cell => uncleared_line(machine, cell))
}

spec fn summary_line(direction: Direction, steps: Int, ending: Ending) -> List<u8> {
  outcome = match (ending, direction) {
    (:paused, _) => "paused"
    (:stuck, _) => "got stuck"
    (:finished, :forward) => "reached the end"
    (:finished, :backward) => "reached the start"
  }

  noun = if steps == 1 { " step " } else { " steps " }
  "# ran " + decimal_with_commas(steps) + noun + direction.name + ", and " + outcome
}

spec fn stop_line(program: Program, stop: Stop) -> List<u8> {
  match stop {
    :break_at(address) => "# break at " + described(program, address)
    :watched(change, address) =>
      "# watched " + shown_change(change) + " at " + described(program, address)
  }
}

spec fn shown_change(change: Change) -> List<u8> {
  claim is_one_line(result)

  name_of(change.cell) + "=" + signed_decimal(change.before) + "->" + signed_decimal(change.after)
}

pub spec fn stuck_line(program: Program, machine: Machine, direction: Direction) -> List<u8> {
  (from, to) = (described(program, machine.pc - machine.jump), described(program, machine.pc))
  if direction == :forward {
    "# mismatched pair: " + from + " jumped to " + to + ", which didn't cancel the jump"
  } else {
    "# mismatched pair: " + to + " needs a jump from " + from + ", which didn't make one"
  }
}

pub spec fn unpaired_line(program: Program, address: Int) -> List<u8> {
  distance = if program.code.get(address) is some(branch) { branch.distance() } else { 0 }
  (from, to) = (described(program, address), described(program, address + distance))
  "# mismatched pair: " + from + " points to " + to + ", which doesn't point back"
}

pub spec fn uncleared_line(machine: Machine, cell: Cell) -> List<u8> {
  "# scratch not cleared: " + cell_input(machine, cell)
}

spec fn last_line(verdict: Verdict) -> List<u8> {
  if verdict.is_clean() { return "# clean" }
  if verdict.has_faults() { "# not clean" } else { "# not finished" }
}

spec fn described(program: Program, address: Int) -> List<u8> {
  claim is_one_line(result)

  instruction =
    program.code.get(address) else return signed_decimal(address) + " (outside the program)"
  line_number = program.line_numbers.get(address)
    else return signed_decimal(address) + " (" + instruction.text() + ")"
  signed_decimal(address)
    + " (line "
    + signed_decimal(line_number)
    + ": "
    + instruction.text()
    + ")"
}

// What someone who has only the printed text can rely on.
pub proof fn report_is_readable(
  program: Program,
  machine: Machine,
  direction: Direction,
  steps: Int,
  met: [Stop],
  verdict: Verdict,
) {
  text = report_text(program, machine, direction, steps, met, verdict)
  lines = text.line_list()
  claim shows(text, machine)
  claim lines.has("# clean") == verdict.is_clean()
  claim lines.has("# not clean") == verdict.has_faults()
  claim every cell in verdict.uncleared { lines.has(uncleared_line(machine, cell)) }
  claim every address in verdict.unpaired { lines.has(unpaired_line(program, address)) }
  claim if verdict.ending == :stuck { lines.has(stuck_line(program, machine, direction)) }

  notes = details(program, machine, direction, steps, met, verdict)
  details_are_comments(program, machine, direction, steps, met, verdict)
  state_reads_back(machine, program.code, notes + [last_line(verdict)])
  prove lines == state_lines(machine, program.code) + notes + [last_line(verdict)]
}

proof fn details_are_comments(
  program: Program,
  machine: Machine,
  direction: Direction,
  steps: Int,
  met: [Stop],
  verdict: Verdict,
) {
  claim every line in details(program, machine, direction, steps, met, verdict) { is_detail(line) }
}

// A comment that's too long to be taken for the last line.
spec fn is_detail(line: [u8]) -> Bool { is_comment(line) and line.size > "# not clean".size }
