// Runs the offices over a hostile network, which loses, repeats and reorders messages, and tells
// offices of their groups late. A witness checks the rules from the reported changes alone.
import random
import ./history { Change, Color, Content, Entry }

type Witness {
  seen: List<Map<Entry, Color>>,  // by office
  exhibits: List<Entry> = [],
  interrupted: Set<Entry> = Set(),

  // By group: the entries that were yellow, and those that were past red, at a member that joined.
  brought_yellow: Map<Size, Set<Entry>> = Map(),
  brought_past_red: Map<Size, Set<Entry>> = Map(),
  contents: List<List<Content>>,  // by office
}

fn Witness.arrive(edit self, id: OfficeId, group: Size) {
  for entry, color in @seen[id] {
    if color == :yellow { @brought_yellow.get_or_insert(group, Set()).add(entry) }
    if color != :red { @brought_past_red.get_or_insert(group, Set()).add(entry) }
  }
}

// If the entry was only red when this group met, all that were yellow have their numbers already.
fn Witness.expect_yellow_went_first(self, group: Size, entry: Entry) {
  yellow = @brought_yellow.get(group) else return
  if not @brought_past_red[group].has(entry) { expect yellow.all(other => @exhibits.has(other)) }
}

fn Witness.observe(edit self, id: OfficeId, change: Change, group: Size, is_in_majority: Bool) {
  entry = change.entry
  expect change.from == @seen[id].get(entry)
  expect (change.from, change.to) is (none, _)
    | (some(:red), :yellow | :green(_))
    | (some(:yellow), :green(_))
  expect @contents[entry.origin].get(entry.serial - 1) == entry.content
  @seen[id][entry] = change.to

  :green(some(number)) = change.to else return
  expect number == @seen[id].count((_, color) => color is :green(_))
  if number > @exhibits.size {
    expect is_in_majority and not @exhibits.has(entry)
    @expect_yellow_went_first(group, entry)
    @exhibits.push(entry)
  }

  expect @exhibits[number - 1] == entry
}

type Run { cluster: Cluster, witness: Witness, sent: List<Message> = [] }

fn Run.new(count: Size) -> Run {
  witness = Witness { seen: List.filled(count, Map()), contents: List.filled(count, []) }
  Run { cluster: Cluster(count), witness }
}

fn Run.is_in_majority(self, id: OfficeId) -> Bool {
  @cluster.offices[id].group.members.size > @cluster.offices.size / 2
}

fn Run.record(edit self, id: OfficeId, out: Output, may_turn_yellow: [Entry] = []) {
  office = @cluster.offices[id]
  for change in out.changes {
    @witness.observe(id, change, office.group.number, @is_in_majority(id))
  }

  expect out.changes
    .filter(change => change.to == :yellow)
    .all(change => may_turn_yellow.has(change.entry))
  expect @witness.seen[id] == office.history.colors
  expect office.history.green() == @witness.exhibits[..office.history.green_count]

  colors = office.history.order.map(entry => @witness.seen[id][entry])
  if colors.find(:red) is some(first_red) { expect not colors[first_red..].has(:yellow) }
  @sent.extend(out.messages)
}

fn Run.register(edit self, id: OfficeId) {
  content = Content.evidence("evidence {@sent.size % 3}")  // Some titles are used twice.
  @witness.contents[id].push(content)
  @record(id, @cluster.register(id, content))
}

// Leaving a majority turns the red entries in the office's order yellow, and no others.
fn Run.notify(edit self, id: OfficeId, number: Size) {
  office = @cluster.offices[id]
  is_news = number > office.group.number
  is_leaving = is_news and @is_in_majority(id)
  cut_short = office.history.order.filter(entry => is_leaving and @witness.seen[id][entry] == :red)
  @record(id, @cluster.notify(id, number), cut_short)
  expect cut_short.all(entry => @witness.seen[id][entry] == :yellow)
  for entry in cut_short { @witness.interrupted.add(entry) }
  if is_news { @witness.arrive(id, number) }
}

// A message turns an entry yellow only if its history says so, and an interruption came first.
fn Run.deliver(edit self, id: OfficeId, message: Message) {
  var yellow = List<Entry>()
  if message.body is :request(:report(history)) | :bulletin(:merged(history)) {
    yellow = history.colors.filter((_, color) => color == :yellow).keys()
  }

  expect yellow.all(entry => @witness.interrupted.has(entry))
  @record(id, @cluster.deliver(id, message), yellow)
}

// Gives each message from `start` on, and the answers to it, to the offices that `hears` picks.
fn Run.spread(edit self, start: Size, hears: fn() -> Bool) {
  var next = start
  while next < @sent.size {
    for id in 0..@cluster.offices.size {
      if hears() { @deliver(id, @sent[next]) }
    }

    next += 1
  }
}

// Mostly acts on recent groups and messages, so that majorities get somewhere before they're upset.
fn Run.act_at_random(edit self, edit rng: random.Rng) {
  count = @cluster.offices.size
  id = rng.below(count)
  match rng.below(10) {
    0..=2 => @register(id)
    3 => {
      members = rng.sample(List.filled_by(count, member => Size(member)), 1 + rng.below(count))
      number = @cluster.announce(members)
      for member in members {
        if rng.chance(0.9) { @notify(member, number) }
      }
    }
    4 => {
      number = rng.below(@cluster.groups.size)
      if @cluster.groups[number].members.has(id) { @notify(id, number) }
    }
    5 => if rng.choice(@sent) is some(message) { @deliver(id, message) }
    else => @spread(max(0, @sent.size - 1 - rng.below(8)), () => rng.chance(0.8))
  }
}

type OfficeCount = Int where 1 <= it <= 5

test "the rules hold on a hostile network, and all is numbered once it heals" (
  seed: u32,
  count: OfficeCount,
) {
  var run = Run(count), rng = random.new(seed)
  for _ in 0..80 { run.act_at_random(edit rng) }

  start = run.sent.size
  number = run.cluster.announce(List.filled_by(count, id => id))
  for id in 0..count { run.notify(id, number) }
  run.spread(start, () => true)
  expect run.witness.exhibits.size == run.witness.contents.sum(contents => contents.size)
  for office in run.cluster.offices { expect office.history.green() == run.witness.exhibits }
}
