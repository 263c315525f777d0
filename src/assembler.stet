// Turns assembly language into a program, so that nobody has to write its bytes by hand.
//
//   scratch r4, m100..m115    # registers, and one block of memory that includes both its ends
//   top: bz r1, bottom        # a target is a label, or a distance such as +2
//        exch r2, [r3]
//   bottom: bz r1, top
import ./instructions { Instruction, Opcode, Register, destroys_information }
import ./programs { Flaw, Program, Scratch }
import ./syntax

pub data Mistake { line_number: Int, problem: Problem }

pub type Problem =
  | unknown_instruction(Text)
  | operand_count(Opcode)
  | bad_operand(Text, expected: Text)
  | repeated_label(Text)
  | second_label
  | second_scratch_block
  | flaw(Flaw)

pub Mistake is Shown {
  fn text(self) -> Text {
    reason = match @problem {
      :unknown_instruction(name) => "there's no instruction called {name}"
      :operand_count(opcode) => "expected operands as in {instructions.spell(opcode, 1, 2, 3)}"
      :bad_operand(operand, expected) => "expected {expected}, but found '{operand}'"
      :repeated_label(label) => "the label {label} is defined twice"
      :second_label => "a line takes one label, so put each on a line of its own"
      :second_scratch_block => "only one block of memory can be scratch"
      :flaw(flaw) => flaw.text()
    }

    "line {@line_number}: {reason}"
  }
}

// An instruction whose operands can't be read until all the labels are known.
type Statement { line_number: Int, opcode: Opcode, operands: List<Str> }

type Outline { scratch: Scratch, labels: Map<Text, Size>, statements: List<Statement> }

pub fn assemble(source: Str) -> Program fails Mistake {
  var outline = Outline { scratch: Scratch {}, labels: Map(), statements: [] }

  // Reading goes on past a bad line, since an operand above it may be wrong too, and judging that
  // takes all the labels.
  var first_bad_line: Mistake? = none
  for index, line in source.lines() {
    line_number = index + 1
    outline.read_line(line_number, line) catch problem {
      if first_bad_line is none { first_bad_line = Mistake { line_number, problem } }
    }
  }

  var code = List<Instruction>()
  for address, statement in outline.statements {
    if first_bad_line is some(mistake) and mistake.line_number < statement.line_number { break }
    instruction = statement.resolve(address, outline.labels) catch problem {
      fail Mistake { line_number: statement.line_number, problem }
    }

    code.push(instruction)
  }

  if first_bad_line is some(mistake) { fail mistake }
  line_numbers = outline.statements.map(statement => statement.line_number)
  Program { scratch: outline.scratch, code, line_numbers, labels: outline.labels }
}

fn Outline.read_line(edit self, line_number: Int, line: Str) fails Problem {
  from line

  var text = syntax.without_comment(line).trim()

  // The body begins after the first colon, so any stray one stays in it, and is a mistake there.
  if text.cut(':') is (_, some(body)) {
    @read_labels(labels_in(text))
    text = body.trim()
  }

  @read_body(line_number, text)
}

// What comes before each colon, just as it's written. A good line has at most one of these.
fn labels_in(text: Str) -> List<Str> {
  var pieces = text.split(':').list()
  _ = pieces.pop()
  pieces
}

fn Outline.read_labels(edit self, labels: [Str]) fails Problem {
  // They're judged before they're defined, or each would look like a repeat of itself.
  problem = label_problem(labels, @labels)

  // Even a label that's badly written, or one too many, is defined, so that a branch to it isn't
  // blamed. An empty one isn't, since that would excuse a branch that has no target.
  for label in labels {
    name = label.trim()
    if name != "" { @labels[name] = @statements.size }
  }

  if problem is some(found) { fail found }
}

fn label_problem(labels: [Str], earlier: Map<Text, Size>) -> Problem? {
  first = try labels.first()
  if has_second_label(labels) { return :second_label }
  if earlier.has(first) { return :repeated_label(first) }
  if is_label(first) { none } else { :bad_operand(first, "a label") }
}

// Only single words count, since the mistake in "top: bra end:" is a stray colon.
fn has_second_label(labels: [Str]) -> Bool {
  labels.size > 1 and labels.count(label => label.words().count() == 1) > 1
}

fn is_label(text: Str) -> Bool {
  first = text.get(0) else return false
  not first.is_digit()
    and text.bytes.all(byte => byte.is_letter() or byte.is_digit() or byte == '_')
}

// Reads a declaration of scratch or an instruction, if there is one.
fn Outline.read_body(edit self, line_number: Int, body: Str) fails Problem {
  from body

  name = body.words().first() else return
  operands = body.trim_prefix(name).split(',').map(operand => operand.trim())
  if name == "scratch" {
    for operand in operands { declare(edit @scratch, operand) }
  } else {
    opcode = Opcode.from_name(name) else fail :unknown_instruction(name)
    @statements.push(Statement { line_number, opcode, operands })
  }
}

fn declare(edit scratch: Scratch, operand: Str) fails Problem {
  if syntax.parse_register(operand) is some(number) {
    scratch.registers |= u16(1) << number
    return
  }

  (first, last) = syntax.parse_block(operand)
    else fail :bad_operand(operand, "a register, or memory such as m0..m9")
  if scratch.word_count > 0 { fail :second_scratch_block }
  scratch = Scratch { ..scratch, first_word: first, word_count: u32(last - first) + 1 }
}

fn Statement.resolve(self, address: Size, labels: Map<Text, Size>) -> Instruction fails Problem {
  (a, b, constant): (Register, Register, u32) = match (@opcode.form, @operands[..]) {
    (:registers, [x, y]) => (register(x), register(y), 0)
    (:constant, [x, y]) => (register(x), 0, word(y))
    (:memory, [x, y]) => (register(x), pointer(y), 0)
    (:branch, [to]) => (0, 0, distance(to, address, labels))
    (:branch_one, [x, to]) => (register(x), 0, distance(to, address, labels))
    (:branch_two, [x, y, to]) => (register(x), register(y), distance(to, address, labels))
    else => fail :operand_count(@opcode)
  }

  if destroys_information(@opcode, a, b, constant) {
    fail :flaw(:destructive(@opcode, a, constant))
  }

  Instruction { opcode: @opcode, a, b, constant }
}

fn register(operand: Str) -> Register fails Problem {
  syntax.parse_register(operand) else fail :bad_operand(operand, "a register from r0 to r15")
}

fn word(operand: Str) -> u32 fails Problem {
  syntax.parse_word(operand) else fail :bad_operand(operand, "a 32-bit number")
}

fn pointer(operand: Str) -> Register fails Problem {
  inside = operand.strip_prefix("[")?.strip_suffix("]")
    else fail :bad_operand(operand, "an address such as [r1]")
  register(inside.trim())
}

fn distance(operand: Str, address: Size, labels: Map<Text, Size>) -> u32 fails Problem {
  offset = labels.get(operand).map(target => target - address) else syntax.parse_number(operand)
  if offset is some(number) and i32.of(number) is some(fitting) { return u32.wrap(fitting) }
  fail :bad_operand(operand, "a defined label or a 32-bit distance")
}
