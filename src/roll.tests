fn roll(founder_count: Size, notices: [Notice]) -> Roll {
  var made = Roll(founder_count)
  for notice in notices { made.add(notice) }
  made
}

fn Roll.is_majority(self, members: Set<OfficeId>) -> Bool { @was_majority(@notices.size, members) }

fn open_of_five(notices: [Notice]) -> List<OfficeId> {
  after = roll(3, notices)
  List.filled_by(5, id => Size(id)).filter(id => after.is_open(id))
}

test open_of_five {
  []                     => [0, 1, 2]
  [:close(1), :open(4)]  => [0, 2, 4]
  [:close(1), :close(1)] => [0, 2]
  [:open(3), :close(3)]  => [0, 1, 2]
  [:close(3), :open(3)]  => [0, 1, 2]
}

test "a majority has more than half of the open offices, whoever else it has" {
  expect roll(1, []).is_majority(Set.of([0])) and roll(3, []).is_majority(Set.of([0, 2]))
  expect not roll(4, []).is_majority(Set.of([0, 2]))
  expect not roll(3, []).is_majority(Set.of([2, 2]))
  expect roll(4, [:close(3)]).is_majority(Set.of([0, 2]))
  expect not roll(3, [:close(2)]).is_majority(Set.of([0, 2, 3]))
}

test "a notice isn't allowed if it leaves the group half of the open offices or fewer" {
  expect not roll(1, []).allows(Set.of([0]), each(Notice.close(0), Notice.open(1)))
  expect roll(1, [:close(1)]).allows(Set.of([0]), :open(1))
  expect not roll(3, []).allows(Set.of([0, 1]), :close(1))
  expect roll(3, [:close(2)]).allows(Set.of([0, 1]), each(Notice.close(1), Notice.close(2)))
}

test "a group has to be a majority after each further notice, and not just at both ends" {
  members = Set.of([Size(0), 1])
  dip = roll(3, [:close(1), :close(2)])
  expect dip.was_majority(0, members) and dip.is_majority(members)
  expect not dip.is_majority_from(members, each(0, 1))
  expect dip.is_majority_from(members, 2)
}
