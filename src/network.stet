// The simulated network. The offices are divided into groups, and hear at once when theirs changes.
// Messages within a group arrive in order, and those on a link that's cut are lost.
import ./cluster { Cluster, reports_exactly }
import ./events { Event, record, stays_on_record }
import ./history { OfficeId }
import ./office { Message, Office, Output }

pub type Network {
  pub readonly cluster: Cluster,

  // The messages on their way to each office. A leader's notice is shared among its recipients.
  inboxes: List<Deque<Frozen<Message>>>,
}
  // The network makes up no messages, which is all that the cluster's claims ask of it.
  claim every inbox in @inboxes {
    every message in inbox { @cluster.has_sent(message.value) }
  }

// Nothing has been registered since `earlier`, and every change of color has been recorded.
pub spec fn Network.carries_on(
  self,
  earlier: Network,
  earlier_events: [Event],
  events: [Event],
) -> Bool {
  stays_on_record(earlier_events, earlier.cluster.offices, events, @cluster.offices)
    and every id, office in @cluster.offices { office.titles == earlier.cluster.offices[id].titles }
}

// The offices start out connected.
pub fn Network.new(office_count: Size) -> Network {
  require office_count > 0

  Network { cluster: Cluster(office_count), inboxes: List.filled_by(office_count, _ => Deque()) }
}

pub fn Network.everyone(self) -> List<OfficeId> { List.filled_by(@inboxes.size, id => id) }

pub fn Network.register(edit self, id: OfficeId, title: Str, edit events: List<Event>) {
  claim stays_on_record(old events, old @cluster.offices, events, @cluster.offices)
  claim every other, office in @cluster.offices {
    office.titles == (old @cluster).offices[other].titles + if other == id { [title] } else { [] }
  }

  @dispatch(id, @cluster.register(id, title), edit events)
}

// Makes these offices a group, cut off from all others. What's left of their old groups stays
// together, and a group whose members don't change is undisturbed.
pub fn Network.split(edit self, ids: [OfficeId], edit events: List<Event>) {
  require not ids.is_empty()
  claim @carries_on(old self, old events, events)

  leaving = Set.of(ids)
  if @cluster.offices[ids[0]].group.members == leaving { return }
  for number in Set.of(ids.map(id => @cluster.offices[id].group.number)) {
    invariant @carries_on(old self, old events, events)

    staying = @cluster.groups[number].members.difference(leaving)
    if not staying.is_empty() { @connect(staying, edit events) }
  }

  @connect(leaving, edit events)
}

// Makes one group out of the groups that these offices are in.
pub fn Network.join(edit self, ids: [OfficeId], edit events: List<Event>) {
  require not ids.is_empty()
  claim @carries_on(old self, old events, events)

  var members = Set<OfficeId>()
  for id in ids {
    if not members.has(id) { members.add_all(@cluster.offices[id].group.members) }
  }

  @split(members.keys(), edit events)
}

// Each of these offices reads the messages that are waiting for it. Answers wait for a later step.
pub fn Network.step(edit self, ids: [OfficeId], edit events: List<Event>) {
  claim @carries_on(old self, old events, events)

  waiting = Map.of(ids, id => (id, @inboxes[id].size))
  for id, count in waiting {
    invariant @carries_on(old self, old events, events)

    for _ in 0..count {
      invariant @carries_on(old self, old events, events)

      @deliver_next(id, edit events)
    }
  }
}

// Steps until no message is left.
pub fn Network.settle(edit self, edit events: List<Event>) {
  claim @carries_on(old self, old events, events)

  while @inboxes.any(inbox => not inbox.is_empty()) {
    invariant @carries_on(old self, old events, events)

    @step(@everyone(), edit events)
  }
}

fn Network.deliver_next(edit self, id: OfficeId, edit events: List<Event>) {
  claim @carries_on(old self, old events, events)

  message = @inboxes[id].pop_front() else panic("only a change of group loses messages")
  @dispatch(id, @cluster.deliver(id, message.value), edit events)
}

// The member that's first in the list of offices leads.
fn Network.connect(edit self, members: Set<OfficeId>, edit events: List<Event>) {
  claim @carries_on(old self, old events, events)

  ids = members.keys().sorted()
  number = @cluster.announce(ids)
  for id in ids {
    invariant @carries_on(old self, old events, events)

    @inboxes[id].retain(message => members.has(message.from))
    @dispatch(id, @cluster.notify(id, number), edit events)
  }
}

// Records an office's changes, and puts its messages on their way.
fn Network.dispatch(edit self, id: OfficeId, take out: Output, edit events: List<Event>) {
  proved require every message in out.messages { @cluster.has_sent(message) }
  claim identical(@cluster, old @cluster)
  claim every before: List<Office> {
    if reports_exactly(before, @cluster.offices, id, (old out).changes) {
      stays_on_record(old events, before, events, @cluster.offices)
    }
  }

  record(id, take out.changes, edit events)
  for message in take out.messages { @post(Frozen.of(message)) }
}

fn Network.post(edit self, message: Frozen<Message>) {
  proved require @cluster.has_sent(message.value)

  group = @cluster.groups[message.group]
  match message.body {
    :request(_) => @inboxes[group.leader].push_back(message)
    :notice(_) => for member in group.members {
      if member != message.from { @inboxes[member].push_back(message) }
    }
  }
}
