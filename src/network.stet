// The simulated network. The offices are divided into groups, and hear at once when theirs changes.
import ./events { Event }
import ./history { OfficeId }
import ./links { Links }
import ./office { Office }
import ./proofs/settling { highest_rank, is_all_below, is_below, is_below_after }

pub type Network { pub readonly links: Links }

// The offices start out connected.
pub fn Network.new(office_count: Size) -> Network {
  require office_count > 0

  Network { links: Links(office_count) }
}

pub fn Network.offices(self) -> [Office] { @links.cluster.offices }

pub fn Network.everyone(self) -> List<OfficeId> { List.filled_by(@offices().size, id => id) }

pub fn Network.register(edit self, id: OfficeId, title: Str, edit events: List<Event>) {
  @links.register(id, title, edit events)
}

// Makes these offices a group, cut off from all others. What's left of their old groups stays
// together, and a group whose members don't change is undisturbed.
pub fn Network.split(edit self, ids: [OfficeId], edit events: List<Event>) {
  require not ids.is_empty()
  claim @links.carries_on(old @links, old events, events)

  leaving = Set.of(ids)
  if @offices()[ids[0]].group.members == leaving { return }
  for number in Set.of(ids.map(id => @offices()[id].group.number)) {
    invariant @links.carries_on(old @links, old events, events)

    staying = @links.cluster.groups[number].members.difference(leaving)
    if not staying.is_empty() { @links.connect(staying, edit events) }
  }

  @links.connect(leaving, edit events)
}

// Makes one group out of the groups that these offices are in.
pub fn Network.join(edit self, ids: [OfficeId], edit events: List<Event>) {
  require not ids.is_empty()
  claim @links.carries_on(old @links, old events, events)

  var members = Set<OfficeId>()
  for id in ids {
    if not members.has(id) { members.add_all(@offices()[id].group.members) }
  }

  @split(members.keys(), edit events)
}

// Each of these offices reads the messages that are waiting for it. Answers wait for a later step.
pub fn Network.step(edit self, ids: [OfficeId], edit events: List<Event>) {
  claim @links.carries_on(old @links, old events, events)

  spec highest = highest_rank(old @links.mail)
  claim every id in ids { is_below(@links.mail.waiting(id), highest) }

  waiting = Map.of(ids, id => (id, @links.mail.count(id)))
  for id, count in waiting {
    invariant @links.carries_on(old @links, old events, events)
    invariant is_all_below(@links.mail, highest + 1)
    invariant every other, unread in waiting {
      inbox = @links.mail.waiting(other)
      left = if _rest.has(other) { unread } else { 0 }
      left <= inbox.size and is_below_after(inbox, left, highest)
    }

    @links.deliver(id, count, edit events)
  }
}

// Steps until no message is left.
pub fn Network.settle(edit self, edit events: List<Event>) {
  claim @links.carries_on(old @links, old events, events)
  claim terminates

  while not @links.mail.is_empty() {
    invariant @links.carries_on(old @links, old events, events)
    decreases highest_rank(@links.mail)

    spec highest = highest_rank(@links.mail)
    prove highest >= 1
    ids = @everyone()
    @step(ids, edit events)
    prove every id in 0..@offices().size {
      ids[id] == id and is_below(@links.mail.waiting(id), highest)
    }

    prove is_all_below(@links.mail, highest)
  }
}
