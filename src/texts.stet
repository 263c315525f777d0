// Text as a list of lines, for the claims about what a run prints. None of this runs.

pub spec fn joined(lines: [List<u8>]) -> [u8] { lines.flat_map(line => line + "\n") }

pub spec fn is_one_line(text: [u8]) -> Bool {
  every byte in text { byte != '\n' and byte != '\r' }
}

pub spec fn is_comment(line: [u8]) -> Bool { line.starts_with("#") and is_one_line(line) }

pub spec fn is_word(text: [u8]) -> Bool {
  text.size > 0 and every byte in text { byte > ' ' and byte != '#' }
}

pub proof fn lines_split_again(lines: [List<u8>]) {
  require every line in lines { is_one_line(line) }
  claim joined(lines).line_list() == lines

  if lines.size > 0 {
    lines_split_again(lines[1..])
    prove joined(lines) == lines[0] + "\n" + joined(lines[1..])
  }
}

pub proof fn word_splits_off(word: [u8], rest: [u8]) {
  require is_word(word)
  claim word.word_list() == [word]
  claim (word + " " + rest).word_list() == [word] + rest.word_list()
}
