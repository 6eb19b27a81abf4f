import unicode
import server/scenarios { CommandResult }
import ./alphabet { DrawnName }
import ./inputs { crew_from, sheet }
import ./refusals { problems_of }
import ./ships { Ship }
import ./spellings { DrawnSpelling }

test "departments may type a name differently" {
  times = "shift,2027-03-01 08:00,2027-03-01 09:00"
  crew = crew_from([
    sheet(["crew,kind,start,end", "José  Cruz,{times}", "Jo,{times}"]),
    sheet(["crew,kind,start,end", " JOSE\u{301}\u{a0}CRUZ,{times}"]),
  ])

  expect crew.members.values().map(member => (member.name, member.duties.size))
    == [("José Cruz", 2), ("Jo", 1)]
}

// The sizes of the records that two rows make.
fn duty_counts(name: Str, other: Str) -> List<Int> {
  times = "shift,2027-03-01 08:00,2027-03-01 09:00"
  crew = crew_from([sheet(["crew,kind,start,end", "{name},{times}", "{other},{times}"])])
  crew.members.values().map(member => member.duties.size)
}

test "no kind of space splits a person in two" {
  space = each("\t", "\u{a0}", "\u{2003}", "\u{2009}", "\u{202f}", "\u{3000}", " \u{3000} ")
  expect duty_counts("Sato Ken", "{space}Sato{space}Ken{space}") == [2]
}

test "a space of no width doesn't split a person in two, and is no name by itself" {
  hidden = each("\u{200b}", "\u{200c}", "\u{200d}", "\u{2060}", "\u{feff}")
  expect duty_counts("Sato Ken", "{hidden}Sa{hidden}to {hidden} Ken {hidden}") == [2]
  expect problems_of(() => duty_counts("Sato Ken", hidden)) == ["f:3: crew is empty"]
}

test "no language's capitals split a person in two" {
  (name, capitals) = each(
    ("Yılmaz", "YILMAZ"),
    ("Demir", "DEMİR"),
    ("Strauß", "STRAUSS"),
    ("Νίκος", "ΝΙΚΟΣ"),
    ("Κάιρης", "ΚΑΪΡΗΣ"),
  )

  expect duty_counts(name, capitals) == [2]
}

test "a mark that can't be seen doesn't split a person in two, and is no name by itself" {
  // These are direction marks, a soft hyphen and a variation selector.
  hidden = each("\u{200e}", "\u{200f}", "\u{202c}", "\u{ad}", "\u{fe00}")
  expect duty_counts("Ana Cruz", "Ana Cr{hidden}uz{hidden}") == [2]
  expect problems_of(() => duty_counts("Ana Cruz", hidden)) == ["f:3: crew is empty"]
}

test "a space that's left out doesn't split a person in two" {
  (name, closed_up) =
    each(("山田 太郎", "山田太郎"), ("De la Cruz", "Dela Cruz"), (`"Cruz, Ana"`, `"Cruz,Ana"`))

  expect duty_counts(name, closed_up) == [2]
}

test "another keyboard doesn't split a person in two" {
  (name, retyped) = each(
    ("O'Brien", "O’Brien"),
    ("O'Brien", "O´Brien"),
    ("O'Brien", "O`Brien"),
    ("Anne-Marie", "Anne\u{2011}Marie"),
    ("Sato 12", "Ｓａｔｏ １２"),
    ("サトウ", "ｻﾄｳ"),
    ("\u{218}tefan", "\u{15e}tefan"),
    ("María", "Marı\u{301}a"),
  )

  expect duty_counts(name, retyped) == [2]
}

test "other names are other people" {
  expect duty_counts("Ana Cruz", each("Ana Cruz 2", "Aña Cruz", "Cruz Ana", "Ana")) == [1, 1]
}

test "however names are typed, each person has all of their own duties and nobody else's" (
  rows: List<DrawnSpelling>,
) {
  var log = "crew,kind,start,end\n", lines_by_person = Map<Int, List<Int>>()
  for at, row in rows {
    log += "\"{row.name()}\",shift,2027-03-01 08:00,2027-03-01 09:00\n"
    lines_by_person.get_or_insert(row.person, []).push(at + 2)
  }

  expect crew_from([sheet([log])]).members
      .values()
      .map(member => member.duties.map(duty => duty.line))
    == lines_by_person.values()
}

fn chars_in(category: Str) -> List<Char> {
  ranges = unicode.category_ranges(category) else panic("that's a category")
  var chars = List<Char>()
  for range in ranges.chunks(2) {
    for code in range[0]..=range[1] { chars.push(Char.of(u32(code)) else panic("that's a Char")) }
  }

  chars
}

test "no space, control or formatting character in Unicode makes another person" {
  for char in chars_in(each("Z", "Cc", "Cf")) {
    expect crew_key("{char}A{char}na Cruz{char}") == crew_key("Ana Cruz")
  }
}

test "no letter's other case or other encoding makes another person" {
  for char in chars_in("LC") {
    name = "A{char}a"
    for retyped in [
      unicode.upper(name),
      unicode.lower(name),
      unicode.nfd(name),
      unicode.nfkc(name),
    ] {
      expect crew_key(retyped) == crew_key(name)
    }
  }
}

test "a name in ASCII has the same key by the quick way as by the full one" {
  for code in 0..128 {
    name = " Ana {Char(u8(code))}  CRUZ 2"
    expect crew_key(name) == crew_key("{name}\u{200b}")
  }
}

test "no punctuation mark is a name by itself" {
  for mark in chars_in("P") {
    name = "\"{"{mark}".replace("\"", "\"\"")}\""
    expect problems_of(() => duty_counts("Ana", name)).size == 1
  }
}

test "a 17-hour day is found when its two halves spell the name differently" with scenarios {
  ship = Ship().with_log("duties.csv", [
    "Sean O'Brien,shift,2027-03-02 06:00,2027-03-02 14:00",
    "Sean O’Brien,shift,2027-03-02 14:00,2027-03-02 23:00",
  ])

  outcome = ship.run("duties.csv")
  expect outcome.exit_code == 1
  expect outcome.stdout.starts_with("Sean O'Brien: 2 duties, 1 shortfall\n")
}

test "every Latin, Greek or Cyrillic letter that splits is sorted as its bare letter" {
  for code in 0xc0..0x2000 {
    char = Char.of(u32(code)) else panic("that's a Char")
    if not unicode.is_letter(char) or unicode.script(char) is not :latin | :greek | :cyrillic {
      continue
    }

    // A Greek iota below a letter is written after it in capitals, so it's no accent.
    parts = unicode.nfd("{char}").char_list()
    if parts.has('\u{345}') { continue }
    expect sort_key("{char}z").0 == sort_key("{parts[0]}z").0
  }
}

test "a letter that doesn't split stays after Z" {
  expect sort_key(each("Østby", "Łukasz", "Đorđe", "Ærø")) > sort_key("Zz")
}

test "a Hindi or Thai vowel is no accent" {
  (earlier, later) = each(("कविता", "कुमार"), ("สวัสดิ์", "สุดา"))
  expect sort_key(earlier) < sort_key(later)
}

test "records are in order of their names, a word at a time" with scenarios {
  rows =
    ["Anabel Cruz", "ana reyes", "Bo"].map(name => "{name},shift,2027-03-02 06:00,2027-03-02 14:00")

  ship = Ship().with_log("duties.csv", [rows.join("\n")])
  expect ship.run("duties.csv").stdout
      .lines()
      .filter_map(line => line.strip_suffix(": 1 duty, no shortfalls"))
    == ["ana reyes", "Anabel Cruz", "Bo"]
}

test "accents don't upset the order of the records" with scenarios {
  logged = [
    "Østby", "Azevedo", "Josef Berg", "José Cruz", "Álvarez", "Zoe", "Jose Diaz", "Jose Cruz",
    "Amaro",
  ]
  in_order = [
    "Álvarez", "Amaro", "Azevedo", "Jose Cruz", "José Cruz", "Jose Diaz", "Josef Berg", "Zoe",
    "Østby",
  ]

  stdout = in_order.map(name => "{name}: 1 duty, no shortfalls\n\n").join("")
    + "0 of 9 crew fell short. Time that isn't logged counts as rest.\n"
  rows = logged.map(name => "{name},shift,2027-03-10 08:00,2027-03-10 12:00")
  ship = Ship().with_log("duties.csv", [rows.join("\n")])
  expect ship.run("duties.csv") == CommandResult { stdout }
}

test "accents don't upset cover's ties, or the order of those who can't take it" with scenarios {
  rows = """
    Eva,shift,2027-03-11 08:00,2027-03-11 11:00,
    Azevedo,shift,2027-03-11 06:00,2027-03-11 08:00,
    Émile,shift,2027-03-11 08:00,2027-03-11 11:00,
    Amaro,shift,2027-03-11 06:00,2027-03-11 08:00,
    Álvarez,shift,2027-03-11 06:00,2027-03-11 08:00,
    Zoe,shift,2027-03-11 07:00,2027-03-11 08:00,
    """

  stdout = """
    Cover for 2027-03-11 10:00 +01:00 to 2027-03-11 12:00 +01:00 (2h)

    Zoe: can take it, and stay until 2027-03-11 23:00 +01:00
    Álvarez: can take it, and stay until 2027-03-11 22:00 +01:00
    Amaro: can take it, and stay until 2027-03-11 22:00 +01:00
    Azevedo: can take it, and stay until 2027-03-11 22:00 +01:00
    Émile: can't take it
      Clashes with shift (duties.csv:4)
      Could do it all from 2027-03-11 11:00 +01:00
    Eva: can't take it
      Clashes with shift (duties.csv:2)
      Could do it all from 2027-03-11 11:00 +01:00

    4 of 6 crew can take it. Time that isn't logged counts as rest.

    """

  ship = Ship().with_log("duties.csv", [rows], has_notes: true)
  expect ship.run("--cover-from '2027-03-11 10:00' --cover-to '2027-03-11 12:00' duties.csv")
    == CommandResult { stdout }
}

// A busy row clashes with the duty to cover, and any other is days before it.
data NamedRow { name: DrawnName, is_busy: Bool }
type NamedRows = List<NamedRow> where it.size > 0

test "whatever their accents, both reports have each person once, in order, with their own answer" (
  rows: NamedRows,
) with scenarios {
  var records = List<Text>(), can_take = List<Text>(), others = List<Text>()
  for person in alphabet.in_order(rows.map(row => row.name)) {
    own = rows.filter(row => row.name.place() == person.place())
    records.push("{person.typed()}: {own.size.with_noun("duty", "duties")}, no shortfalls")
    if own.any(row => row.is_busy) {
      others.push("{person.typed()}: can't take it")
    } else {
      can_take.push("{person.typed()}: can take it, and stay until 2027-03-12 00:00 +01:00")
    }
  }

  log = rows.map(row => {
    day = if row.is_busy { "2027-03-11" } else { "2027-03-02" }
    "{row.name.typed()},shift,{day} 08:00,{day} 11:00,"
  })

  ship = Ship().with_log("duties.csv", [log.join("\n")], has_notes: true)
  cover = ship.run("--cover-from '2027-03-11 10:00' --cover-to '2027-03-11 12:00' duties.csv")
  expect named_lines(cover) == can_take + others
  expect named_lines(ship.run("duties.csv")) == records
}

fn named_lines(outcome: CommandResult) -> List<Text> {
  outcome.stdout.lines().filter(line => line.contains(": ")).map(line => copy line)
}
