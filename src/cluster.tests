// Runs the offices over a hostile network, which loses, repeats and reorders messages, and tells
// offices of their groups late. A witness checks the rules from the reported changes alone.
import random
import ./color { Color }
import ./model { any_content, has_most, must_wait }

type Witness {
  founder_count: Size,
  seen: List<Map<Entry, Color>>,  // by office
  green: List<Entry> = [],
  interrupted: Set<Entry> = Set(),

  // By group: the entries that were yellow, and those that were past red, at a member that joined.
  brought_yellow: Map<Size, Set<Entry>> = Map(),
  brought_past_red: Map<Size, Set<Entry>> = Map(),
  contents: List<List<Content>>,  // by office
}

fn Witness.arrive(edit self, id: OfficeId, group: Size, cut_short: [Entry]) {
  for entry, had in @seen[id] {
    color = if cut_short.has(entry) { Color.yellow } else { had }
    if color == :yellow { @brought_yellow.get_or_insert(group, Set()).add(entry) }
    if color != :red { @brought_past_red.get_or_insert(group, Set()).add(entry) }
  }
}

// If the entry was only red when this group met, all that were yellow have their places already,
// unless they have to wait.
fn Witness.expect_yellow_went_first(self, group: Group, entry: Entry) {
  yellow = @brought_yellow.get(group.number) else return
  if @brought_past_red[group.number].has(entry) { return }
  expect yellow.all(
    other => @green.has(other) or must_wait(group.members, @founder_count, @green, other)
  )
}

fn Witness.observe(edit self, id: OfficeId, change: Change, group: Group) {
  entry = change.entry
  expect change.from == @seen[id].get(entry)
  expect (change.from, change.to) is (none, _)
    | (some(:red), :yellow | :green(_))
    | (some(:yellow), :green(_))
  expect @contents[entry.origin].get(entry.serial - 1) == entry.content
  @seen[id][entry] = change.to

  :green(number) = change.to else return
  place = @seen[id].count((_, color) => color is :green(_))
  exhibits = @seen[id].count((other, color) => other.is_evidence() and color is :green(_))
  expect number == if entry.is_evidence() { exhibits } else { none }
  if place > @green.size {
    expect has_most(group.members, @founder_count, @green) and not @green.has(entry)
    @expect_yellow_went_first(group, entry)
    @green.push(entry)
    expect has_most(group.members, @founder_count, @green)
  }

  expect @green[place - 1] == entry
}

type Run { cluster: Cluster, witness: Witness, sent: List<Message> = [] }

fn Run.new(count: Size) -> Run {
  witness = Witness {
    founder_count: count,
    seen: List.filled(count, Map()),
    contents: List.filled(count, []),
  }

  Run { cluster: Cluster(count), witness }
}

fn Run.is_in_majority(self, id: OfficeId) -> Bool {
  office = @cluster.offices[id]
  has_most(office.group.members, @witness.founder_count, office.history.green())
}

fn Run.record(edit self, id: OfficeId, out: Output, may_turn_yellow: [Entry] = []) {
  office = @cluster.offices[id]
  for change in out.changes { @witness.observe(id, change, office.group) }

  expect out.changes
    .filter(change => change.to == :yellow)
    .all(change => may_turn_yellow.has(change.entry))
  expect @witness.seen[id] == office.history.colors
  expect office.history.green() == @witness.green[..office.history.green_count]

  order = office.history.order
  if order.find_where(entry => @witness.seen[id][entry] == :red) is some(first_red) {
    expect not order[first_red..].any(
      entry => entry.is_evidence() and @witness.seen[id][entry] == :yellow
    )
  }

  @sent.extend(out.messages)
}

fn Run.register(edit self, id: OfficeId, content: Content) {
  @witness.contents[id].push(content)
  @record(id, @cluster.register(id, content))
}

fn Run.open(edit self, host: OfficeId) {
  id = @cluster.offices.size
  @cluster.add_office()
  @witness.seen.push(Map())
  @witness.contents.push([])
  @register(host, :notice(:open(id)))
}

// Leaving a majority turns the red entries in the office's order yellow, and no others.
fn Run.notify(edit self, id: OfficeId, number: Size) {
  office = @cluster.offices[id]
  is_news = number > office.group.number
  is_leaving = is_news and @is_in_majority(id)
  cut_short = office.history.order.filter(entry => is_leaving and @witness.seen[id][entry] == :red)
  out = @cluster.notify(id, number)
  expect cut_short.all(entry => out.changes.has(Change { entry, from: :red, to: :yellow }))
  if is_news { @witness.arrive(id, number, cut_short) }
  @record(id, out, cut_short)

  // Only an office that's a majority on its own can take them further at once.
  is_sole = @cluster.offices[id].group.members.size == 1 and @is_in_majority(id)
  expect is_sole or cut_short.all(entry => @witness.seen[id][entry] == :yellow)
  for entry in cut_short { @witness.interrupted.add(entry) }
}

// A message turns an entry yellow only if its history says so, and an interruption came first.
fn Run.deliver(edit self, id: OfficeId, message: Message) {
  var yellow = List<Entry>()
  if message.body is :request(:report(history)) | :bulletin(:merged(history)) {
    yellow = history.colors.filter((_, color) => color == :yellow).keys()
  }

  expect yellow.all(entry => @witness.interrupted.has(entry))
  @record(id, @cluster.deliver(id, message), yellow)
}

// Gives each message from `start` on, and the answers to it, to the offices that `hears` picks.
fn Run.spread(edit self, start: Size, hears: fn() -> Bool) {
  var next = start
  while next < @sent.size {
    for id in 0..@cluster.offices.size {
      if hears() { @deliver(id, @sent[next]) }
    }

    next += 1
  }
}

// Mostly acts on recent groups and messages, so that majorities get somewhere before they're upset.
fn Run.act_at_random(edit self, edit rng: random.Rng, notice_chance: F64, urgent_chance: F64) {
  count = @cluster.offices.size
  id = rng.below(count)
  match rng.below(10) {
    0 if count < 7 and rng.chance(notice_chance) => @open(id)
    0..=2 => @register(id, any_content(edit rng, count, notice_chance, urgent_chance))
    3 => {
      members = rng.sample(List.filled_by(count, member => Size(member)), 1 + rng.below(count))
      number = @cluster.announce(members)
      for member in members {
        if rng.chance(0.9) { @notify(member, number) }
      }
    }
    4 => {
      number = rng.below(@cluster.groups.size)
      if @cluster.groups[number].members.has(id) { @notify(id, number) }
    }
    5 => if rng.choice(@sent) is some(message) { @deliver(id, message) }
    else => @spread(max(0, @sent.size - 1 - rng.below(8)), () => rng.chance(0.8))
  }
}

type OfficeCount = Int where 1 <= it <= 5

test "the rules hold on a hostile network, and all is numbered once it heals" (
  seed: u32,
  count: OfficeCount,
) {
  var run = Run(count), rng = random.new(seed)
  notice_chance = each(0.0, 0.4)
  urgent_chance = each(0.0, 0.3)
  for _ in 0..80 { run.act_at_random(edit rng, notice_chance, urgent_chance) }

  start = run.sent.size
  everyone = List.filled_by(run.cluster.offices.size, id => Size(id))
  number = run.cluster.announce(everyone)
  for id in everyone { run.notify(id, number) }
  run.spread(start, () => true)
  green = run.witness.green
  for office in run.cluster.offices {
    expect office.history.green() == green
    expect office.history.colors.size == run.witness.contents.sum(contents => contents.size)
    expect office.history.colors.all(
      (entry, _) => green.has(entry) or must_wait(Set.of(everyone), count, green, entry)
    )
  }
}
