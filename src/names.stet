// Which spellings are one name, and how names are ordered. Departments type a name differently, and
// a person who's split in two would seem well rested.
import unicode

// Two names are one person just if they have the same key. A name with nothing to see has none.
pub fn crew_key(name: Str) -> Text {
  // Every row needs a key, and most names have nothing to make plain but their case.
  if name.bytes.all(byte => byte.is_letter() or byte.is_digit() or byte == ' ') {
    return name.lower_ascii().replace(" ", "")
  }

  plain_spelling(name).replace(" ", "")
}

// A ditto mark or a dash would take a duty away from the person whom it stands for.
pub fn can_name_someone(key: Str) -> Bool {
  key.chars.any(char => unicode.is_letter(char) or unicode.is_digit(char))
}

pub fn single_spaced(name: Str) -> Text { unicode.words(name).join(" ") }

// Names go by their letters, and accents only settle a tie.
pub fn sort_key(name: Str) -> (Text, Text) {
  plain = plain_spelling(name)
  var letters = ""
  for char in plain.chars {
    if not is_accent(char) { letters.push_char(char) }
  }

  (letters, plain)
}

// A mark that has a script of its own, such as a Hindi or Thai vowel, is part of its alphabet.
fn is_accent(char: Char) -> Bool {
  unicode.category(char) is :nonspacing_mark and unicode.script(char) is :inherited
}

// The name in lower case, without whatever depends on the keyboard that it was typed on.
fn plain_spelling(name: Str) -> Text {
  var plain = "", letter = Char(' ')
  for char in decomposed(name).chars {
    if unicode.category(char) is not :nonspacing_mark {
      letter = plain_char(char)
      plain.push_char(letter)
    } else if not depends_on_case(char, letter) {
      plain.push_char(plain_char(char))
    }
  }

  plain
}

// What can be seen of a name, in lower case, with each accent after its letter.
fn decomposed(name: Str) -> Text {
  if name.bytes.all(byte => byte is ' '..='~') { return single_spaced(name).lower_ascii() }
  var visible = ""

  // ´ stands in for an apostrophe, and would be decomposed into a space and an accent.
  for char in single_spaced(name).replace("´", "'").chars {
    if not is_invisible(char) { visible.push_char(char) }
  }

  unicode.nfkd(unicode.fold_full(unicode.nfkd(visible)))
}

fn is_invisible(char: Char) -> Bool {
  unicode.is_default_ignorable(char) or unicode.category(char) is :control | :format
}

// Greek capitals are written without their accents, and Turkish İ is the capital of i.
fn depends_on_case(accent: Char, letter: Char) -> Bool {
  unicode.script(letter) is :greek or (letter == 'i' and accent == '\u{307}')
}

fn plain_char(char: Char) -> Char {
  match char {
    '`' | '‘' | '’' | 'ʻ' | 'ʼ' | '′' => '\''
    '\u{2010}'..='\u{2015}' | '\u{2212}' => '-'
    'ı' => 'i'              // Its capital is I.
    '\u{326}' => '\u{327}'  // Older encodings give Romanian ș and ț a cedilla for their comma.
    else => char
  }
}
