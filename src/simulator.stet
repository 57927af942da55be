// Carries out a script's commands on the network, and words what happens.
import ./cluster { keeps_verdicts }
import ./color { Color }
import ./entry { Content, Entry }
import ./events { Event, are_exact }
import ./group { Group }
import ./history { History }
import ./network { Network, is_settled }
import ./office_id { OfficeId }
import ./proofs/dividing { has_split }
import ./script { Command, Roster }

pub type Simulator { roster: Roster, network: Network, name_width: Size }

// `words` is the script's first line, which names the offices.
pub fn Simulator.new(words: [Text]) -> Simulator {
  roster = Roster.parse(words)
  network = Network(roster.size())
  var name_width = 0
  for id in network.everyone() { name_width = max(name_width, roster.name(id).char_count()) }
  Simulator { roster, network, name_width }
}

// Carries out one of the later lines, and returns the lines to print below it.
pub fn Simulator.run(edit self, words: [Text]) -> List<Text> {
  // Each event has one line, and only a list of the groups comes before them.
  claim if succeeds {
    Simulator.carry_out.calls.size == 1
      and every Simulator.carry_out(_, command) returned events {
        start = if command is :split(_) | :join(_) | :open(_, _) { 1 } else { 0 }
        command is :show
          or (result.size == start + events.size
            and every at, event in events { result[start + at] == @describe_event(event) })
      }
  }

  command = @roster.parse_command(words)
  changes = @carry_out(command).map(event => @describe_event(event))
  match command {
    :split(_) | :join(_) | :open(_, _) => [@describe_groups()] + changes
    :show => @lists()
    :register(_, _) | :urgent(_, _) | :close(_, _) | :step(_) | :settle => changes
  }
}

// What the command has this office register.
spec fn registered(command: Command, id: OfficeId, office_count: Size) -> [Content] {
  match command {
    :register(at, title) if at == id => [:ordinary(title)]
    :urgent(at, title) if at == id => [:urgent(title)]
    :open(_, at) if at == id => [:notice(:open(office_count))]
    :close(closing, at) if at == id => [:notice(:close(closing))]
    else => []
  }
}

fn Simulator.carry_out(edit self, command: Command) -> List<Event> {
  proved require if command is :open(name, _) { @roster.can_add(name) }

  spec before = (old @network).offices()

  // **Changes.** The events are exactly each office's changes of color, in order.
  claim are_exact(result, before, @network.offices())

  // A majority stays one until its connections change, and so does a minority.
  claim keeps_verdicts(before, @network.offices())

  // No entry is made but the one that the command asks for.
  claim every id, office in @network.offices() {
    had = if id < before.size { before[id].contents } else { [] }
    office.contents == had + registered(command, id, before.size)
  }

  claim if command is :split(ids) { has_split((old @network).links, @network.links, ids) }
  claim if command is :join(ids) { @network.has_joined(old @network, ids) }
  claim if command is :open(_, at) { @network.has_opened(old @network, at) }
  claim command is :split(_) | :join(_) | :open(_, _)
    or @network.links.has_groups_of((old @network).links)
  claim if command is :settle { is_settled(@network.offices()) }
  claim if command is :show { result.is_empty() }

  var events = List<Event>()
  match command {
    :register(id, title) => @network.register(id, :ordinary(title), edit events)
    :urgent(id, title) => @network.register(id, :urgent(title), edit events)
    :open(name, at) => {
      @roster.add(name)
      @name_width = max(@name_width, name.char_count())
      @network.open(at, edit events)
    }
    :close(id, at) => @network.register(at, :notice(:close(id)), edit events)
    :split(ids) => @network.split(ids, edit events)
    :join(ids) => @network.join(ids, edit events)
    :step(ids) => @network.step(ids, edit events)
    :settle => @network.settle(edit events)
    :show => {}
  }

  events
}

table color_name(color: Color?) -> Str {
  none            => "new"
  some(:red)      => "red"
  some(:yellow)   => "yellow"
  some(:green(_)) => "green"
}

fn Simulator.describe_entry(self, entry: Entry, color: Color) -> Text {
  mark = if entry.is_urgent() { "urgent " } else { "" }
  label = "{mark}{@roster.name(entry.origin)}/{entry.serial}"
  match entry.content {
    :ordinary(title) | :urgent(title) if color is :green(some(number)) =>
      "exhibit {number}: {label} {title}"
    :ordinary(title) | :urgent(title) => "{label} {title}"
    :notice(:open(id)) => "notice {label}: open {@roster.name(id)}"
    :notice(:close(id)) => "notice {label}: close {@roster.name(id)}"
  }
}

fn Simulator.describe_event(self, event: Event) -> Text {
  change = event.change
  office = @roster.name(event.office).pad_end(@name_width)
  colors = "{color_name(change.from).pad_start(6)} -> {color_name(change.to).pad_end(6)}"
  "{office}  {colors}  {@describe_entry(change.entry, change.to)}"
}

fn Simulator.describe_group(self, group: Group) -> Text {
  names = group.members.map(id => @roster.name(id)).join(" ")
  if @network.links.cluster.is_majority(group) { "majority: {names}" } else { "minority: {names}" }
}

fn Simulator.describe_groups(self) -> Text {
  var groups = List<Text>()
  for office in @network.offices() {
    if office.is_leader() { groups.push(@describe_group(office.group)) }
  }

  groups.join(" | ")
}

// The offices that are open by the history's green notices.
fn Simulator.describe_open(self, history: History) -> Text {
  count = history.green_notice_count()
  open = @network.everyone().filter(id => history.roll.was_open(count, id))
  "open: {open.map(id => @roster.name(id)).join(" ")}"
}

// Each office's green, yellow and red entries, in its own order.
fn Simulator.lists(self) -> List<Text> {
  var lines: List<Text> = [@describe_groups()]
  for office in @network.offices() {
    history = office.history
    name = @roster.name(office.id)
    lines.push(if history.colors.is_empty() { "{name}: no entries" } else { "{name}:" })
    for entry in history.order + history.waiting() {
      color = history.colors[entry]
      lines.push("  {color_name(color).pad_end(6)}  {@describe_entry(entry, color)}")
    }

    if history.green_notice_count() > 0 { lines.push("  {@describe_open(history)}") }
  }

  lines
}
