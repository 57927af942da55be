import random
import ./history { Color }

fn Network.groups(self) -> List<List<OfficeId>> {
  @offices().filter(office => office.is_leader()).map(office => office.group.members.keys())
}

fn Network.colors(self) -> List<List<Color>> {
  @offices().map(office => office.history.colors.values())
}

test "splits and joins change only the groups that they name" {
  var network = Network(5), events = List<Event>()
  network.split([4, 3], edit events)
  expect network.groups() == [[0, 1, 2], [3, 4]]
  network.split([2, 3], edit events)
  expect network.groups() == [[0, 1], [2, 3], [4]]
  network.join([4, 1], edit events)
  expect network.groups() == [[0, 1, 4], [2, 3]]
}

test "a split or a join that changes nothing interrupts nothing" {
  var network = Network(2), events = List<Event>()
  network.register(0, :evidence("map"), edit events)
  network.join([0, 1], edit events)
  network.split([1, 0, 1], edit events)
  expect network.colors() == [[:red], []]
}

test "a split or a join elsewhere doesn't interrupt a majority" {
  var network = Network(5), events = List<Event>()
  network.split([3, 4], edit events)
  network.settle(edit events)
  network.register(0, :evidence("map"), edit events)
  network.split([4], edit events)
  network.join([3, 4], edit events)
  expect network.colors() == [[:red], [], [], [], []]
}

test "a message takes a step, even to an office that's named twice" {
  var network = Network(2), events = List<Event>()
  network.register(0, :evidence("map"), edit events)
  network.step([1, 0, 0], edit events)
  expect network.colors() == [[:red], [:red]]
  network.step([0, 1], edit events)
  expect network.colors() == [[:green(1)], [:red]]
}

test "a message on a link that's cut is lost" {
  var network = Network(3), events = List<Event>()
  network.register(0, :evidence("map"), edit events)
  network.split([0], edit events)
  expect network.links.mail.count(2) == 0
  network.settle(edit events)
  expect network.colors() == [[:yellow], [], []]
}

test "histories don't pile up while a link keeps failing and nobody reads" {
  var network = Network(3), events = List<Event>()
  for _ in 0..10 {
    network.split([2], edit events)
    network.join([0, 2], edit events)
  }

  // The leader has one report from each of the other members.
  expect network.everyone().map(id => network.links.mail.count(id)) == [2, 0, 0]
}

fn Network.majorities(self) -> List<List<OfficeId>> {
  @groups().filter(members => @links.cluster.is_majority(@offices()[members[0]].group))
}

test "a group goes by the green notices of any member, even before they've been exchanged" {
  var network = Network(5), events = List<Event>()
  network.split([0], edit events)
  network.register(1, :notice(:close(3)), edit events)
  network.register(1, :notice(:close(4)), edit events)
  network.settle(edit events)
  network.split([0, 1], edit events)
  expect network.majorities() == [[0, 1]] and network.offices()[0].history.order.is_empty()

  network.settle(edit events)
  expect network.majorities() == [[0, 1]] and network.offices()[0].is_ordering()
}

test "a notice with a place counts against a group, though it never counts for one" {
  var network = Network(3), events = List<Event>()
  network.register(0, :notice(:close(1)), edit events)
  network.register(0, :notice(:close(2)), edit events)
  network.split([0, 1], edit events)
  expect network.majorities().is_empty()
  network.split([0], edit events)
  expect network.majorities().is_empty()

  // The other two never heard of the notices.
  network.join([1, 2], edit events)
  expect network.majorities() == [[1, 2]]
}

// What must be so once the messages have run out.
fn Network.expect_settled(self) {
  for office in @offices() {
    history = office.history
    leader = @offices()[office.group.leader].history
    expect history.colors == leader.colors and history.green() == leader.green()
    if 2 * office.group.members.size > @offices().size {
      expect history.green_count == history.colors.size
    }

    // Each office's entries are numbered in the order that it registered them.
    var counts = List.filled(@offices().size, 0)
    for entry in history.green() {
      counts[entry.origin] += 1
      expect entry.serial == counts[entry.origin]
    }
  }
}

type OfficeCount = Int where 1 <= it <= 6

test "a group that settles agrees on every color, and a majority numbers all that it knows" (
  seed: u32,
  count: OfficeCount,
) {
  var network = Network(count), events = List<Event>(), rng = random.new(seed), registered = 0
  for _ in 0..120 {
    ids = rng.sample(network.everyone(), 1 + rng.below(count))
    match rng.below(16) {
      0..=4 => {
        network.register(ids[0], :evidence("evidence"), edit events)
        registered += 1
      }
      5 | 6 => network.split(ids, edit events)
      7 => network.join(ids, edit events)
      8 => {
        network.settle(edit events)
        network.expect_settled()
      }
      else => network.step(ids, edit events)
    }
  }

  network.join(network.everyone(), edit events)
  network.settle(edit events)
  network.expect_settled()
  expect network.offices()[0].history.green_count == registered
}
