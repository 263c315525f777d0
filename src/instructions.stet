// The instruction set. An Instruction can only be one that has an inverse.

pub const register_count = 16

pub type Register = u8 where it < register_count

// Which of an instruction's fields it uses, and what for.
pub table Form | uses_a: Bool | uses_b: Bool | uses_constant: Bool | is_branch: Bool {
  registers    | true         | true         | false               | false
  constant     | true         | false        | true                | false
  memory       | true         | true         | false               | false
  branch       | false        | false        | true                | true
  branch_one   | true         | false        | true                | true
  branch_two   | true         | true         | true                | true
}

// Arithmetic wraps at 32 bits, and comparisons are unsigned. `byte` is how a program spells it.
pub table Opcode | byte: u8 | form: Form {
  add            | 0x01     | :registers  // a += b
  sub            | 0x02     | :registers  // a -= b
  xor            | 0x03     | :registers  // a ^= b
  rol            | 0x04     | :registers  // rotate a left by b
  ror            | 0x05     | :registers  // rotate a right by b
  swap           | 0x06     | :registers  // swap a with b
  exch           | 0x07     | :memory     // swap a with the word of memory that b points to
  addi           | 0x11     | :constant   // These five take the constant in place of b.
  subi           | 0x12     | :constant
  xori           | 0x13     | :constant
  roli           | 0x14     | :constant
  rori           | 0x15     | :constant
  muli           | 0x16     | :constant    // a *= the constant
  bra            | 0x20     | :branch      // always add the constant to the jump register
  bz             | 0x21     | :branch_one  // if a == 0
  bnz            | 0x22     | :branch_one  // if a != 0
  beq            | 0x23     | :branch_two  // if a == b
  bne            | 0x24     | :branch_two  // if a != b
  blt            | 0x25     | :branch_two  // if a < b
  bge            | 0x26     | :branch_two  // if a >= b
}

pub data Instruction { opcode: Opcode, a: Register = 0, b: Register = 0, constant: u32 = 0 }
  where not destroys_information(opcode, a, b, constant)

// An instruction that changes a is undone with the help of b, so b has to survive it. Swapping a
// register with itself changes nothing, and a branch only reads its registers. Multiplying by an
// even number pushes a's top bit out of the word.
pub fn destroys_information(opcode: Opcode, a: Register, b: Register, constant: u32) -> Bool {
  (a == b and opcode is :add | :sub | :xor | :rol | :ror | :exch)
    or (opcode == :muli and constant % 2 == 0)
}

// Returns the instruction that undoes this one's change to the registers and memory.
pub inline fn Instruction.inverse(self) -> Instruction {
  opcode: Opcode = match @opcode {
    :add => :sub
    :sub => :add
    :rol => :ror
    :ror => :rol
    :addi => :subi
    :subi => :addi
    :roli => :rori
    :rori => :roli
    :xor | :xori | :swap | :exch => @opcode
    // This is muli and the branches, which share an `else` for speed, as in Storage.apply.
    else => {
      if @opcode == :muli {
        return Instruction { ..self, constant: reciprocal(@constant) }
      }

      @opcode
    }
  }

  Instruction { ..self, opcode }
}

// The word whose product with this one wraps to 1. An odd number is its own reciprocal in its low 2
// bits, and each round of Newton's method doubles how many bits are right.
fn reciprocal(odd: u32) -> u32 {
  proved require odd % 2 == 1
  claim result % 2 == 1 and odd *% result == 1

  var guess = odd
  for round in 0..4 {
    // The guess is right in its low 2 bits at first, and then in 4, 8, 16 and 32.
    invariant ends_in_one(odd *% guess, 2 << round)

    proof products_regroup(odd, guess, 2 -% odd *% guess)
    proof round_doubles_bits(odd *% guess, round)
    guess = guess *% (2 -% odd *% guess)
  }

  guess
}

spec fn ends_in_one(word: u32, bits: Int) -> Bool {
  require 0 <= bits <= 32

  word % (1 << bits) == 1
}

proof fn round_doubles_bits(product: u32, round: Int) {
  require 0 <= round < 4, ends_in_one(product, 2 << round)
  claim ends_in_one(product *% (2 -% product), 4 << round)
}

pub proof fn products_regroup(x: u32, y: u32, z: u32) { claim (x *% y) *% z == x *% (y *% z) }

// How far a branch jumps, in instructions.
pub fn Instruction.distance(self) -> i32 { i32.wrap(@constant) }

// The instruction as it's written in assembly language.
pub Instruction is Shown {
  fn text(self) -> Text { spell(@opcode, @a, @b, @constant) }
}

pub fn spell(opcode: Opcode, a: Register, b: Register, constant: u32) -> Text {
  distance = i32.wrap(constant)
  target = if distance < 0 { "{distance}" } else { "+{distance}" }
  operands = match opcode.form {
    :registers => "r{a}, r{b}"
    :constant => "r{a}, {constant}"
    :memory => "r{a}, [r{b}]"
    :branch => target
    :branch_one => "r{a}, {target}"
    :branch_two => "r{a}, r{b}, {target}"
  }

  "{opcode.name} {operands}"
}
