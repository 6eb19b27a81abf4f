// Generated names with accents, and their order, worked out without any of the real code.

// `split` is in lower case with each accent after its letter, and `bare` is that without them.
table Letter   | typed: Str | split: Str        | bare: Str {
  a            | "a"        | "a"               | "a"
  a_acute      | "Á"        | "a\u{301}"        | "a"
  a_umlaut     | "ä"        | "a\u{308}"        | "a"
  e            | "E"        | "e"               | "e"
  e_acute      | "é"        | "e\u{301}"        | "e"
  e_then_acute | "e\u{301}" | "e\u{301}"        | "e"
  e_with_two   | "ệ"        | "e\u{323}\u{302}" | "e"
  z            | "z"        | "z"               | "z"
  o_stroke     | "Ø"        | "ø"               | "ø"
  l_stroke     | "Ł"        | "ł"               | "ł"
}

type Surname = cruz | diaz

pub data DrawnName { first: Letter, second: Letter?, surname: Surname }

fn DrawnName.written(self, write: fn(Letter) -> Text) -> Text {
  "{write(@first)}{@second.map(letter => write(letter)) else ""} {@surname.name}"
}

pub fn DrawnName.typed(self) -> Text { @written(letter => letter.typed) }

// Names are in the order of this, and are one person just if it's the same.
pub fn DrawnName.place(self) -> (Text, Text) {
  (@written(letter => letter.bare), @written(letter => letter.split))
}

// Each person once, as first spelled.
pub fn in_order(names: [DrawnName]) -> List<DrawnName> {
  var people = List<DrawnName>()
  for name in names {
    if people.any(person => person.place() == name.place()) { continue }
    people.insert(people.count(person => person.place() < name.place()), name)
  }

  people
}
