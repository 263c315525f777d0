// How people write numbers and the names of cells.
import ./instructions { Register }
import ./storage { Cell }

// The value of a number that's in plain decimal.
pub spec fn decimal_in(text: [u8]) -> Int? {
  if text.starts_with("-") { -(try text[1..].parse_digits(10)) } else { text.parse_digits(10) }
}

// The cell that a name stands for, if its number is in plain decimal.
pub spec fn cell_named(name: [u8]) -> Cell? {
  if name.starts_with("r") {
    return :register(try Register.of(try name[1..].parse_digits(10)))
  }

  if name.starts_with("m") { return :word(try u16.of(try name[1..].parse_digits(10))) }
  none
}

// Reads a decimal or 0x number, which may have a sign.
pub fn parse_number(text: Str) -> Int? {
  claim if decimal_in(text) is some(number) { result == number }

  is_negative = text.starts_with("-")
  digits = text.strip_prefix("-") else text.trim_prefix("+")
  size = try if digits.strip_prefix("0x") is some(hex) {
    hex.parse_digits(16)
  } else {
    digits.parse_digits(10)
  }

  if is_negative { -size } else { size }
}

pub fn parse_word(text: Str) -> u32? { to_word(try parse_number(text)) }

// A negative number stands for its two's complement.
pub fn to_word(number: Int) -> u32? {
  if number < 0 { u32.wrap(try i32.of(number)) } else { u32.of(number) }
}

// Reads a decimal number, which may have commas if it's just as a report prints it.
pub fn parse_count(text: Str) -> Int? {
  claim if text.has(',') and result is some(count) { text.bytes == decimal_with_commas(count) }

  if not text.has(',') { return text.to_int() }
  count = try text.replace(",", "").to_int()
  if count.with_commas() == text { count } else { none }
}

pub fn parse_register(text: Str) -> Register? {
  digits = try text.strip_prefix("r")
  Register.of(try digits.parse_digits(10))
}

pub fn parse_address(text: Str) -> u16? { u16.of(try parse_number(try text.strip_prefix("m"))) }

// Reads a word of memory or a block such as m0..m9, and returns its first and last addresses.
pub fn parse_block(text: Str) -> (u16, u16)? {
  (from, to) = text.cut_text("..")
  first = try parse_address(from)
  last = try parse_address(to else from)
  if first <= last { (first, last) } else { none }
}

pub fn parse_cell(text: Str) -> Cell? {
  claim if cell_named(text) is some(cell) { result == cell }

  if parse_register(text) is some(number) {
    :register(number)
  } else {
    :word(try parse_address(text))
  }
}

pub fn without_comment(line: Str) -> Str { line.cut('#').0 }

test parse_word {
  "4294967295"  => 0xffff_ffff
  "4294967296"  => none
  "0xff"        => 255
  "+7"          => 7
  "-1"          => 0xffff_ffff
  "-0x80000000" => 0x8000_0000
  "-2147483649" => none
  "-+1"         => none
  ""            => none
}

test parse_count {
  "1504"                      => 1504
  "+007"                      => 7
  "1,504"                     => 1504
  "9,223,372,036,854,775,807" => Int.max_value()
  "9,223,372,036,854,775,808" => none
  "15,04"                     => none
  "1504,000"                  => none
  "1,504000"                  => none
  "1,,504"                    => none
  ",504"                      => none
  "504,"                      => none
  "0,504"                     => none
  "01,504"                    => none
  "+1,504"                    => none
  ","                         => none
}

test "any count is read as a report prints it" (count: Int) {
  expect parse_count(count.with_commas()) == count
}

test parse_cell {
  "r15"     => :register(15)
  "r16"     => none
  "m0xffff" => :word(65_535)
  "m65536"  => none
  "m-1"     => none
  "r"       => none
}
