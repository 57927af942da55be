import random
import ./color { Color }
import ./model { any_content, by_urgency, has_most, must_wait }

fn Network.groups(self) -> List<List<OfficeId>> {
  @offices().filter(office => office.is_leader()).map(office => office.group.members.keys())
}

fn Network.colors(self) -> List<List<Color>> {
  @offices().map(office => office.history.colors.values())
}

test "splits and joins change only the groups that they name" {
  var network = Network(5), events = List<Event>()
  network.split([4, 3], edit events)
  expect network.groups() == [[0, 1, 2], [3, 4]]
  network.split([2, 3], edit events)
  expect network.groups() == [[0, 1], [2, 3], [4]]
  network.join([4, 1], edit events)
  expect network.groups() == [[0, 1, 4], [2, 3]]
}

test "a split or a join that changes nothing interrupts nothing" {
  var network = Network(2), events = List<Event>()
  network.register(0, :ordinary("map"), edit events)
  network.join([0, 1], edit events)
  network.split([1, 0, 1], edit events)
  expect network.colors() == [[:red], []]
}

test "a split or a join elsewhere doesn't interrupt a majority" {
  var network = Network(5), events = List<Event>()
  network.split([3, 4], edit events)
  network.settle(edit events)
  network.register(0, :ordinary("map"), edit events)
  network.split([4], edit events)
  network.join([3, 4], edit events)
  expect network.colors() == [[:red], [], [], [], []]
}

test "a message takes a step, even to an office that's named twice" {
  var network = Network(2), events = List<Event>()
  network.register(0, :ordinary("map"), edit events)
  network.step([1, 0, 0], edit events)
  expect network.colors() == [[:red], [:red]]
  network.step([0, 1], edit events)
  expect network.colors() == [[:green(1)], [:red]]
}

test "a message on a link that's cut is lost" {
  var network = Network(3), events = List<Event>()
  network.register(0, :ordinary("map"), edit events)
  network.split([0], edit events)
  expect network.links.mail.count(2) == 0
  network.settle(edit events)
  expect network.colors() == [[:yellow], [], []]
}

test "histories don't pile up while a link keeps failing and nobody reads" {
  var network = Network(3), events = List<Event>()
  for _ in 0..10 {
    network.split([2], edit events)
    network.join([0, 2], edit events)
  }

  // The leader has one report from each of the other members.
  expect network.everyone().map(id => network.links.mail.count(id)) == [2, 0, 0]
}

fn Network.majorities(self) -> List<List<OfficeId>> {
  @groups().filter(members => @links.cluster.is_majority(@offices()[members[0]].group))
}

test "a group goes by the green notices of any member, even before they've been exchanged" {
  var network = Network(5), events = List<Event>()
  network.split([0], edit events)
  network.register(1, :notice(:close(3)), edit events)
  network.register(1, :notice(:close(4)), edit events)
  network.settle(edit events)
  network.split([0, 1], edit events)
  expect network.majorities() == [[0, 1]] and network.offices()[0].history.order.is_empty()

  network.settle(edit events)
  expect network.majorities() == [[0, 1]] and network.offices()[0].is_ordering()
}

test "a notice with a place counts against a group, though it never counts for one" {
  var network = Network(3), events = List<Event>()
  network.register(0, :notice(:close(1)), edit events)
  network.register(0, :notice(:close(2)), edit events)
  network.split([0, 1], edit events)
  expect network.majorities().is_empty()
  network.split([0], edit events)
  expect network.majorities().is_empty()

  // The other two never heard of the notices.
  network.join([1, 2], edit events)
  expect network.majorities() == [[1, 2]]
}

// Goes by the members' green entries, and the longest copy of the latest majority's order.
fn Network.model_is_majority(self, members: Set<OfficeId>, founder_count: Size) -> Bool {
  histories = members.map(id => @offices()[id].history)
  latest = histories.max_by(history => (history.era, history.order.size)) else return false
  greenest = histories.max_by(history => history.green_count) else return false
  further = latest.order.filter(entry => not greenest.green().has(entry))
  List
    .filled_by(further.size + 1, count => count)
    .all(count => has_most(members, founder_count, greenest.green() + further[..count]))
}

// `verdicts` says whether each group was a majority when it was first seen.
fn Network.expect_majorities(self, founder_count: Size, edit verdicts: Map<Size, Bool>) {
  expect @majorities().size <= 1
  for office in @offices() {
    group = office.group
    is_majority = @links.cluster.is_majority(group)
    expect is_majority == verdicts.get_or_insert(group.number, is_majority)
    expect is_majority or not office.is_ordering()
    if office.is_leader() {
      expect is_majority == @model_is_majority(group.members, founder_count)
    }
  }
}

// What must be so once the messages have run out.
fn Network.expect_settled(self, founder_count: Size) {
  for office in @offices() {
    history = office.history
    members = office.group.members
    leader = @offices()[office.group.leader].history
    expect history.colors == leader.colors and history.green() == leader.green()
    if @model_is_majority(members, founder_count) {
      expect history.colors.all(
        (entry, color) => color is :green(_)
          or must_wait(members, founder_count, history.green(), entry)
      )
    }
  }
}

// Each notice that had to wait, with a later entry of the same office that went ahead of it.
type Overtakings = Set<(Entry, Entry)>

// The leader has just placed this entry. An office's entries go in the order that it registered
// them, except a notice that has to wait. An entry that overtook it may then turn yellow, and so
// stay ahead of it in a later majority.
fn expect_in_order(leader: Office, at: Size, founder_count: Size, edit overtakings: Overtakings) {
  earlier = leader.history.order[..at]
  placed = leader.history.order[at]
  known = leader.history.colors.keys()
  seniors = known.filter(entry => entry.origin == placed.origin and entry.serial < placed.serial)
  expect seniors.size == placed.serial - 1
  for senior in seniors.filter(entry => not earlier.has(entry)) {
    if must_wait(leader.group.members, founder_count, earlier, senior) {
      overtakings.add((senior, placed))
    }

    expect overtakings.has((senior, placed))
  }
}

// Checks each place that a leader has given since `before`.
fn Network.expect_new_places_in_order(
  self,
  before: [Office],
  founder_count: Size,
  edit overtakings: Overtakings,
) {
  for leader in @offices() {
    if not (leader.is_leader() and leader.is_ordering()) { continue }
    histories = leader.group.members.filter_map(id => before.get(id)?.history)
    latest = histories.max_by(history => (history.era, history.order.size)) else continue
    expect leader.history.order.first_items(latest.order.size) == latest.order
    for at in latest.order.size..leader.history.order.size {
      expect_in_order(leader, at, founder_count, edit overtakings)
    }
  }
}

fn expect_waiting_order(history: History) {
  unplaced = history.colors.keys().filter(entry => not history.order.has(entry))
  yellow = unplaced.filter(entry => history.colors[entry] == :yellow)
  red = unplaced.filter(entry => history.colors[entry] == :red)
  expect history.waiting() == by_urgency(yellow) + by_urgency(red)
}

type Command =
  | register(OfficeId, Content)
  | open(OfficeId)
  | split(List<OfficeId>)
  | join(List<OfficeId>)
  | step(List<OfficeId>)
  | settle

fn Network.any_command(
  self,
  edit rng: random.Rng,
  notice_chance: F64,
  urgent_chance: F64,
) -> Command {
  count = @offices().size
  ids = rng.sample(@everyone(), 1 + rng.below(count))
  match rng.below(16) {
    0 if count < 8 and rng.chance(2.0 * notice_chance) => :open(ids[0])
    0..=4 => :register(ids[0], any_content(edit rng, count, notice_chance, urgent_chance))
    5 | 6 => :split(ids)
    7 => :join(ids)
    8 => :settle
    else => :step(ids)
  }
}

fn Network.carry_out(edit self, command: Command, edit events: List<Event>) {
  match command {
    :register(id, content) => @register(id, content, edit events)
    :open(host) => @open(host, edit events)
    :split(ids) => @split(ids, edit events)
    :join(ids) => @join(ids, edit events)
    :step(ids) => @step(ids, edit events)
    :settle => @settle(edit events)
  }
}

type OfficeCount = Int where 1 <= it <= 6

test "a group that settles agrees on every color, and a majority numbers all that it knows" (
  seed: u32,
  count: OfficeCount,
) {
  var network = Network(count), events = List<Event>(), rng = random.new(seed), registered = 0
  var verdicts = Map<Size, Bool>(), overtakings = Overtakings()
  notice_chance = each(0.0, 0.2)
  urgent_chance = each(0.0, 0.3)
  for _ in 0..120 {
    before = copy network.offices()
    command = network.any_command(edit rng, notice_chance, urgent_chance)
    network.carry_out(command, edit events)
    if command is :register(_, :ordinary(_) | :urgent(_)) { registered += 1 }
    if command is :settle { network.expect_settled(count) }
    network.expect_majorities(count, edit verdicts)
    for office in network.offices() { expect_waiting_order(office.history) }
    network.expect_new_places_in_order(before, count, edit overtakings)
  }

  before = copy network.offices()
  network.join(network.everyone(), edit events)
  network.settle(edit events)
  network.expect_new_places_in_order(before, count, edit overtakings)
  network.expect_settled(count)
  numbers = network.offices()[0].history
    .green()
    .filter_map(entry => if network.offices()[0].history.colors[entry] is :green(number) {
      number
    } else {
      none
    })

  expect numbers == List.filled_by(registered, at => at + 1)
}

// Carries out the command, and returns who heard of which entry. Exhibits are learned in the order
// of their numbers, which urgency does change, so here they're sorted.
fn Network.news_from(edit self, command: Command) -> List<(OfficeId, OfficeId, Int)> {
  var events = List<Event>()
  @carry_out(command, edit events)
  news(events.filter(event => event.change.to is :green(_))).sorted()
    + news(events.filter(event => event.change.to is not :green(_)))
}

fn news(events: [Event]) -> List<(OfficeId, OfficeId, Int)> {
  events
    .filter(event => event.change.from is none)
    .map(event => (event.office, event.change.entry.origin, event.change.entry.serial))
}

test "an urgent entry travels no faster" (seed: u32) {
  var with_urgent = Network(5), without = Network(5), rng = random.new(seed)
  for _ in 0..120 {
    command = with_urgent.any_command(edit rng, 0.0, 0.25)
    plain: Command = if command is :register(id, :urgent(title)) {
      :register(id, :ordinary(title))
    } else {
      command
    }

    expect with_urgent.news_from(command) == without.news_from(plain)
  }
}
