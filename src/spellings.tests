// Generated spellings of a name, as the departments' keyboards and habits would leave it.
import unicode

// These are all different people, though some are only a letter, an accent or a digit apart.
const people: List<Text> = [
  "Ana Cruz",
  "Aña Cruz",
  "Cruz, Ana",
  "Ana Cruz 2",
  "Ana Cruz 12",
  "Seán O'Brien-Smith",
  "María D'Souza",
  "Işık Yılmaz",
  "\u{218}tefan Strauß",
  "Νίκος Κάιρης",
  "Νίκη Κάιρη",
  "Андрей Ли",
  "Андреи Ли",
  "サトウ ケン",
  "サドウ ケン",
  "राम कुमार",
  "रमा कुमार",
  "محمد علي",
]

type Person = Int where 0 <= it < people.size

pub type Habit =
  | capitals
  | turkish_capitals
  | greek_capitals
  | lower_case
  | separate_accents
  | cedillas
  | no_spaces
  | spaced_out
  | smart_punctuation
  | accent_for_apostrophe
  | full_width
  | hyphenation_hints
  | direction_marks

fn Habit.retype(self, name: Str) -> Text {
  match self {
    :capitals => unicode.upper(name)
    :turkish_capitals => unicode.upper(name.replace("i", "İ"))
    :greek_capitals => unicode.upper(name.replace("άι", "αϊ").replace("ί", "ι"))
    :lower_case => unicode.lower(name)
    :separate_accents => unicode.nfd(name)
    :cedillas => name.replace("\u{218}", "\u{15e}")
    :no_spaces => name.replace(" ", "")
    :spaced_out => unicode.graphemes(name).list().join(" ")
    :smart_punctuation => name.replace("'", "’").replace("-", "–")
    :accent_for_apostrophe => name.replace("'", "´")
    :full_width => full_width(name)
    :hyphenation_hints => unicode.graphemes(name).list().join("\u{ad}")
    :direction_marks => "\u{202b}{name}\u{202c}\u{200e}"
  }
}

fn full_width(name: Str) -> Text {
  var wide = ""
  for char in name.chars {
    code = Int(char) + if char is '!'..='~' { 0xfee0 } else { 0 }
    wide.push_char(Char.of(u32(code)) else panic("ASCII has full-width forms"))
  }

  wide
}

pub data DrawnSpelling { person: Person, habits: [Habit?; 3] }

pub fn DrawnSpelling.name(self) -> Text { retyped(people[@person], @habits) }

pub fn retyped(usual: Str, habits: [Habit?]) -> Text {
  var name = copy usual
  for habit in habits.filter_map(habit => habit) { name = habit.retype(name) }
  name
}
