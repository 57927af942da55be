import ./model

// Each letter is an entry from the office of that name, and a capital is urgent.
fn reordered(letters: Str) -> Text {
  var entries = List<Entry>()
  for at, letter in letters.bytes {
    office = letter.lower_ascii()
    serial = letters.bytes[..=at].count(other => other.lower_ascii() == office)
    title = "{Char(letter)}{serial}"
    entries.push(Entry {
      origin: office,
      serial,
      content: if letter == office { :evidence(title) } else { :urgent(title) },
    })
  }

  urgent_first(entries)
    .filter_map(entry => if entry.content is :evidence(title) | :urgent(title) {
      copy title
    } else {
      none
    })
    .join(" ")
}

test reordered {
  ""        => ""
  "bab"     => "b1 a1 b2"
  "aCBBb"   => "C1 B1 B2 a1 b3"
  "abaBb"   => "b1 B2 a1 a2 b3"
  "aaBA"    => "B1 a1 a2 A3"
  "aaAB"    => "a1 a2 A3 B1"
  "cabBbAB" => "b1 B2 a1 A2 b3 B4 c1"
}

type FewOffices = Int where 0 <= it < 3

test "urgent entries go first just as in the plain model" (drawn: List<(FewOffices, Bool)>) {
  var entries = List<Entry>()
  for (origin, is_urgent) in drawn {
    serial = entries.count(entry => entry.origin == origin) + 1
    entries.push(Entry {
      origin,
      serial,
      content: if is_urgent { :urgent("") } else { :evidence("") },
    })
  }

  expect urgent_first(entries) == model.by_urgency(entries)
}
