import ./entry { Content }
import ./model

// Each letter is an entry from the office of that name, and a capital is urgent.
fn reordered(letters: Str) -> Text {
  var entries = List<Entry>()
  for at, letter in letters.bytes {
    office = letter.lower_ascii()
    serial = letters.bytes[..=at].count(other => other.lower_ascii() == office)
    title = "{Char(letter)}{serial}"
    entries.push(Entry {
      origin: office,
      serial,
      content: if letter == office { :ordinary(title) } else { :urgent(title) },
    })
  }

  urgent_first(entries)
    .filter_map(entry => if entry.content is :ordinary(title) | :urgent(title) {
      copy title
    } else {
      none
    })
    .join(" ")
}

test reordered {
  ""        => ""
  "bab"     => "b1 a1 b2"
  "aCBBb"   => "C1 B1 B2 a1 b3"
  "abaBb"   => "b1 B2 a1 a2 b3"
  "aaBA"    => "B1 a1 a2 A3"
  "aaAB"    => "B1 a1 a2 A3"
  "aAbB"    => "a1 A2 b1 B2"
  "abBA"    => "b1 B2 a1 A2"
  "aaAAbB"  => "b1 B2 a1 a2 A3 A4"
  "bbBaAaA" => "a1 A2 a3 A4 b1 b2 B3"
  "cabBbAB" => "b1 B2 a1 A2 b3 B4 c1"
}

type FewOffices = Int where 0 <= it < 3

// Each is from one of a few offices, and is ordinary, urgent or a notice.
fn entries_of(drawn: [(FewOffices, Content)]) -> List<Entry> {
  var entries = List<Entry>()
  for (origin, content) in drawn {
    serial = entries.count(entry => entry.origin == origin) + 1
    entries.push(Entry { origin, serial, content })
  }

  entries
}

test "urgent entries go first just as in the plain model" (drawn: List<(FewOffices, Content)>) {
  entries = entries_of(drawn)
  expect urgent_first(entries) == model.by_urgency(entries)
}

test "an urgent entry with no letter of its own ahead passes every letter" (
  drawn: List<(FewOffices, Content)>,
) {
  entries = entries_of(drawn)
  sorted = urgent_first(entries)
  for at, urgent in sorted {
    letters = sorted[..at].filter(entry => entry.content is :ordinary(_))
    if urgent.content is :urgent(_) and not letters.is_empty() {
      expect letters.any(letter => letter.origin == urgent.origin and letter.serial < urgent.serial)
    }
  }
}
