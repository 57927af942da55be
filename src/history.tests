import ./roll { Notice }

fn entry(title: Str) -> Entry { Entry { origin: 0, serial: 1, content: :ordinary(title) } }

fn notice(content: Notice) -> Entry { Entry { origin: 0, serial: 1, content: :notice(content) } }

fn title_of(named: Entry) -> Text {
  match named.content {
    :ordinary(title) | :urgent(title) => title
    :notice(content) => "{content}"
  }
}

// Writes each change as the title and the new color.
fn summary(changes: [Change]) -> Text {
  changes
    .map(change => {
      color = if change.to is :green(some(number)) { "green({number})" } else { "{change.to}" }
      "{title_of(change.entry)} {color}"
    })
    .join(", ")
}

test "an entry is red until its place is final" {
  var history = History(3), changes = List<Change>()
  history.learn(entry("map"), edit changes)
  history.place(entry("log"), edit changes)
  history.place(entry("map"), edit changes)
  expect summary(changes) == "map red, log red"

  history.finalize(2, edit changes)
  expect changes[2..] == [
    Change { entry: entry("log"), from: :red, to: :green(1) },
    Change { entry: entry("map"), from: :red, to: :green(2) },
  ]
  expect history.green() == [entry("log"), entry("map")]
}

test "a notice takes a place but no number, whether it's made final here or learned" {
  var history = History(3), other = History(3), changes = List<Change>()
  for placed in [notice(:close(2)), entry("map"), notice(:open(3)), entry("log")] {
    history.place(placed, edit changes)
  }

  history.finalize(each(0..=4), edit changes)
  other.merge(history, edit changes)
  history.finalize(4, edit changes)
  other.merge(history, edit changes)
  expect history.colors.values() == [:green(none), :green(1), :green(none), :green(2)]
  expect other == history and other.roll.notices == [:close(2), :open(3)]
}

test "an interruption turns only the entries that were being ordered yellow" {
  var history = History(3), changes = List<Change>()
  history.place(entry("final"), edit changes)
  history.finalize(1, edit changes)
  history.place(entry("placed"), edit changes)
  history.learn(entry("local"), edit changes)
  changes.clear()

  history.interrupt(edit changes)
  expect summary(changes) == "placed yellow"
}

test "old news changes nothing" {
  var history = History(3), changes = List<Change>()
  history.place(entry("map"), edit changes)
  history.place(entry("log"), edit changes)
  history.finalize(1, edit changes)
  history.interrupt(edit changes)
  before = history
  changes.clear()

  history.learn(entry("map"), edit changes)
  history.learn(entry("log"), edit changes)
  history.finalize(0, edit changes)
  history.interrupt(edit changes)
  expect history == before and changes.is_empty()
}

fn everyone() -> Set<OfficeId> { Set.of([0, 1, 2]) }

// The history of an office that has left its group. Each word is a title.
fn left_with(era: Size, green: Str = "", yellow: Str = "", red: Str = "") -> History {
  var history = History(3), changes = List<Change>()
  history.begin_era(era, everyone())
  for title in green.words() { history.place(entry(title), edit changes) }
  history.finalize(history.order.size, edit changes)
  for title in red.words() { history.learn(entry(title), edit changes) }
  for title in yellow.words() { history.place(entry(title), edit changes) }
  history.interrupt(edit changes)
  history
}

// The order that a new majority proposes, once the first history has taken in the others.
fn proposal(histories: [History]) -> Text {
  var merged = histories[0], changes = List<Change>()
  for other in histories[1..] { merged.merge(other, edit changes) }
  merged.begin_era(9, everyone())
  merged.order.map(placed => title_of(placed)).join(" ")
}

test "a merge reports what was learned, with the exhibits first" {
  var history = left_with(1, yellow: "a", red: "c"), changes = List<Change>()
  history.merge(left_with(2, green: "a b", yellow: "c", red: "d"), edit changes)
  expect summary(changes) == "a green(1), b green(2), d red, c yellow"
}

test "yellow entries go before red ones, even those that were heard of later" {
  expect proposal([left_with(1, red: "r"), left_with(1, yellow: "y z")]) == "y z r"
}

test "of two orders from one majority, the longer is kept" {
  short = left_with(1, green: "a", red: "c")
  long = left_with(1, yellow: "a b c")
  expect proposal([short, long]) == "a b c"
  expect proposal([long, short]) == "a b c"
}

test "a later majority overrules a longer order, whose entries still go before the red ones" {
  earlier = left_with(1, green: "a", yellow: "x y b")
  later = left_with(2, green: "a", yellow: "b", red: "r")
  expect proposal([earlier, later]) == "a b x y r"
  expect proposal([later, earlier]) == "a b x y r"
}

// The order that offices 0 and 1, of three, give to these entries. They hear of the first `backlog`
// before they're a majority.
fn order_of_two(entries: [Entry], backlog: Size) -> Text {
  var history = History(3), changes = List<Change>()
  members = Set.of([Size(0), 1])
  for waiting in entries[..backlog] { history.learn(waiting, edit changes) }
  history.begin_era(1, members)
  for late in entries[backlog..] { history.propose(late, members, edit changes) }
  history.order.map(placed => title_of(placed)).join(" ")
}

test "a notice that would cost the majority waits until another allows it" {
  entries = [notice(:close(1)), entry("map"), notice(:close(2)), entry("log")]
  expect order_of_two(entries[..2], each(0..=2)) == "map"
  expect order_of_two(entries, each(0..=4)) == "map close(2) close(1) log"
}

test "of the notices that were waiting, the first that may be placed always goes next" {
  entries = [notice(:close(1)), notice(:open(3)), notice(:close(0)), notice(:close(2))]
  expect order_of_two(entries, each(0..=4)) == "close(2) close(1)"

  // Closing an office that never opened changes no count, but it makes the opening harmless.
  expect order_of_two([notice(:open(3)), notice(:close(3))], each(0..=2)) == "close(3) open(3)"
}

fn urgent(title: Str, origin: OfficeId) -> Entry {
  Entry { origin, serial: 2, content: :urgent(title) }
}

test "a red urgent entry stays behind yellow ones, whether or not they have a place" {
  var hearing = left_with(each(1, 3), red: "r"), changes = List<Change>()
  hearing.learn(urgent("u", 1), edit changes)
  expect proposal([hearing, left_with(2, yellow: "y")]) == "y u r"
}

test "a yellow urgent entry goes ahead of other yellow ones only if their places were overruled" {
  var history = left_with(1, yellow: "y"), changes = List<Change>()
  history.place(urgent("u", 1), edit changes)
  history.interrupt(edit changes)
  expect proposal([history]) == "y u"
  expect proposal([history, left_with(2, yellow: "p")]) == "p u y"
}

test "an urgent entry follows its office's earlier notice, unless that has to wait" {
  map = Entry { ..entry("map"), origin: 1 }
  expect order_of_two([map, notice(:close(2)), urgent("u", 0)], 3) == "close(2) u map"
  expect order_of_two([map, notice(:close(1)), urgent("u", 0), urgent("v", 2)], 4) == "u v map"
}

test "a notice that an urgent entry has passed waits like any other" {
  map = Entry { ..entry("map"), origin: 1 }
  allowing = Entry { ..notice(:close(2)), origin: 2 }
  entries = [map, notice(:close(1)), urgent("u", 0), allowing, urgent("v", 2)]
  expect order_of_two(entries, 5) == "u close(2) v map close(1)"
}
