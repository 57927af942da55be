fn entry(title: Str) -> Entry { Entry { origin: 0, serial: 1, title } }

// Writes each change as the title and the new color.
fn summary(changes: [Change]) -> Text {
  changes.map(change => "{change.entry.title} {change.to}").join(", ")
}

test "an entry is red until its place is final" {
  var history = History.new(), changes = List<Change>()
  history.learn(entry("map"), edit changes)
  history.place(entry("log"), edit changes)
  history.place(entry("map"), edit changes)
  expect summary(changes) == "map red, log red"

  history.finalize(2, edit changes)
  expect changes[2..] == [
    Change { entry: entry("log"), from: :red, to: :green(1) },
    Change { entry: entry("map"), from: :red, to: :green(2) },
  ]
  expect history.green() == [entry("log"), entry("map")]
}

test "an interruption turns only the entries that were being ordered yellow" {
  var history = History.new(), changes = List<Change>()
  history.place(entry("final"), edit changes)
  history.finalize(1, edit changes)
  history.place(entry("placed"), edit changes)
  history.learn(entry("local"), edit changes)
  changes.clear()

  history.interrupt(edit changes)
  expect summary(changes) == "placed yellow"
}

test "old news changes nothing" {
  var history = History.new(), changes = List<Change>()
  history.place(entry("map"), edit changes)
  history.place(entry("log"), edit changes)
  history.finalize(1, edit changes)
  history.interrupt(edit changes)
  before = history
  changes.clear()

  history.learn(entry("map"), edit changes)
  history.learn(entry("log"), edit changes)
  history.finalize(0, edit changes)
  history.interrupt(edit changes)
  expect history == before and changes.is_empty()
}
