// These tests carry each message by hand, between offices 0, 1 and 2.
import ./roll { Notice }

fn office(id: OfficeId) -> Office { Office(id, Group(0, [0, 1, 2]), 3) }

fn Office.registers(edit self, title: Str) -> List<Message> {
  var out = Output {}
  @register(:ordinary(title), edit out)
  out.messages
}

fn Office.gives(edit self, notice: Notice) -> List<Message> {
  var out = Output {}
  @register(:notice(notice), edit out)
  out.messages
}

fn Office.joins(edit self, number: Size, members: [OfficeId]) -> List<Message> {
  var out = Output {}
  @join(Group(number, members), edit out)
  out.messages
}

fn Office.hears(edit self, messages: [Message]) -> List<Message> {
  var out = Output {}
  for message in messages { @receive(message, edit out) }
  out.messages
}

fn Office.colors(self) -> List<Color> { @history.colors.values() }

test "a place is final only when every member has stored it" {
  var leader = office(0), north = office(1), south = office(2)
  proposal = leader.hears(north.registers("map"))
  expect leader.hears(north.hears(proposal)).is_empty()
  expect leader.colors() == [:red]

  decision = leader.hears(south.hears(proposal))
  expect leader.colors() == [:green(1)] and south.colors() == [:red]
  expect south.hears(decision).is_empty()
  expect south.colors() == [:green(1)]
}

test "a new majority orders nothing until every member has reported" {
  var leader = office(0), north = office(1), south = office(2)
  expect leader.joins(1, [0, 1, 2]).is_empty()
  expect leader.registers("map").is_empty()
  report = north.joins(1, [0, 1, 2])
  expect leader.hears(report + report).is_empty()
  expect not leader.is_ordering()

  _ = north.hears(leader.hears(south.joins(1, [0, 1, 2])))
  expect north.is_ordering() and north.history.order.size == 1
}

test "an office stores nothing for a group that it has left" {
  var leader = office(0), north = office(1)
  proposal = leader.registers("map")
  _ = north.joins(1, [1, 2])
  expect north.hears(proposal).is_empty() and north.colors().is_empty()
}

test "an office can't be led back into an earlier group" {
  var north = office(1)
  _ = north.joins(2, [1, 2])
  expect north.joins(each(1, 2), [0, 1]).is_empty()
  expect north.group.number == 2 and north.is_leader()
}

test "a repeated message takes no second place, and an early one leaves no gap" {
  var leader = office(0), north = office(1), south = office(2)
  submission = north.registers("map")
  first = leader.hears(submission + submission)
  second = leader.registers("log")
  _ = south.hears(second + first + first)
  expect leader.history.order.size == 2
  expect south.history.order == leader.history.order[..1]
}

test "an office on its own accepts entries, and numbers them only if it's the only office" {
  var south = office(2), sole = Office(0, Group(0, [0]), 1)
  _ = south.joins(1, [2])
  _ = south.registers("map")
  _ = sole.registers("map")
  expect south.colors() == [:red] and sole.colors() == [:green(1)]
}

test "a minority's leader numbers nothing, whatever it's told has been stored" {
  var leader = office(0)
  _ = leader.registers("map")
  _ = leader.joins(1, [0])
  _ = leader.hears([Message { from: 0, group: 1, body: :request(:stored(1)) }])
  expect leader.colors() == [:yellow]
}

test "a notice that has to wait reaches the members, and is placed behind the one that allows it" {
  var leader = office(0), north = office(1)
  _ = leader.joins(1, [0, 1])
  _ = north.hears(leader.hears(north.joins(1, [0, 1])))
  expect north.hears(leader.gives(:close(1))).is_empty()
  expect north.colors() == [:red] and leader.history.order.is_empty()

  _ = north.hears(leader.hears(north.hears(leader.gives(:close(2)))))
  expect north.colors() == [:green(none), :green(none)]
  expect north.history.roll.notices == [:close(2), :close(1)]
}
