// Generated blank lines, and what they should do to a file's line numbers.

table Blank | text: Str {
  empty     | ""
  space     | " "
  tab       | "\t"
  mixed     | "\t  \t "
  windows   | " \r"
}

// The runs of blank lines go above each line in turn, and below the last, starting again when they
// run out.
pub data DrawnBlanks { runs: [[Blank?; 2]; 5], ends_in_a_space: Bool }

fn DrawnBlanks.run(self, at: Int) -> List<Blank> {
  @runs[at % @runs.size].filter_map(blank => blank)
}

// The text has to be empty or end with a line break.
pub fn DrawnBlanks.pad(self, text: Str) -> Text {
  var padded = ""
  for at, line in text.split('\n').list() {
    if at > 0 { padded += "\n" }
    for blank in @run(at) { padded += "{blank.text}\n" }
    padded += line
  }

  if @ends_in_a_space { padded + " " } else { padded }
}

// Moves each line of `text` that the output cites to where it is in `pad(text)`.
pub fn DrawnBlanks.renumber(self, output: Str, name: Str, text: Str) -> Text {
  var renumbered = copy output
  for line in reverse 1..=text.count("\n") {
    var moved = line
    for at in 0..line { moved += @run(at).size }
    for after in [")", ":"] {
      renumbered = renumbered.replace("{name}:{line}{after}", "{name}:{moved}{after}")
    }
  }

  renumbered
}
