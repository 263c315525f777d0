// Gathers a state's text as it arrives, and drops each line that has no input as soon as it ends.
// So a trace of any length takes no memory, wherever it stands.
import ./states { has_input }

pub type Sieve {
  kept: Text,
  open_line: List<u8>,  // This is all that has come since the last newline.
}

pub data NotText {}

pub fn Sieve.new() -> Sieve { Sieve { kept: "", open_line: [] } }

// A chunk may end anywhere, even inside a character.
pub fn Sieve.add(edit self, chunk: [u8]) fails NotText {
  (before, after) = chunk.cut_last('\n')
  @open_line.extend(before)
  rest = after else return
  lines = @open_line.utf8() else fail NotText {}
  for line in lines.split('\n') {
    if has_input(line) {
      @kept.add("{line}\n")
    } else if @kept.is_empty() {
      // A byte-order mark is skipped on the first line, and refused at the start of any other. If
      // the first line were dropped, a later one would take its place, so a blank one stands in.
      @kept.add("\n")
    }
  }

  @open_line.clear()
  @open_line.extend(rest)
}

// The last line is left as it came, so that it's plain whether it had a newline.
pub fn Sieve.finish(take self) -> Text fails NotText {
  @kept + (@open_line.utf8() else fail NotText {})
}
