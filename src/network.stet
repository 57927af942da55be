// The simulated network. The offices are divided into groups, and hear at once when theirs changes.
import ./cluster { is_majority, keeps_verdicts }
import ./entry { Content, Entry }
import ./events { Event, are_exact }
import ./history { History }
import ./links { Links }
import ./majority { may_follow }
import ./office { Office }
import ./office_id { OfficeId }
import ./proofs/dividing { has_regrouped, has_split }
import ./proofs/settled
import ./proofs/settling { is_all_below, is_below, is_below_after, longest_chain }
import ./proofs/verdict

pub type Network { pub readonly links: Links }
  claim @links.is_divided()

// Every entry is green, except a notice that this majority may not place.
pub spec fn is_all_green(history: History, members: Set<OfficeId>) -> Bool {
  every entry, color in history.colors {
    color is :green(_)
      or not may_follow(members, history.roll.founder_count, history.green(), entry)
  }
}

// The members of each group agree on every color and number, and a majority's entries are all
// green, except a notice that has to wait.
pub spec fn is_settled(offices: [Office]) -> Bool {
  every office in offices {
    members = office.group.members
    (not is_majority(offices, members) or is_all_green(office.history, members))
      and every member in members {
        member < offices.size and every entry: Entry {
          office.history.colors.get(entry) == offices[member].history.colors.get(entry)
        }
      }
  }
}

// **One majority.** Two separated groups are never both majorities.
pub proof fn Network.has_one_majority(self, a: OfficeId, b: OfficeId) {
  require a < @offices().size, b < @offices().size

  spec ours = @offices()[a].group.members
  spec theirs = @offices()[b].group.members
  claim if is_majority(@offices(), ours) and is_majority(@offices(), theirs) { ours.has(b) }

  @links.groups_are_disjoint()
  if is_majority(@offices(), ours) and is_majority(@offices(), theirs) {
    @links.cluster.majorities_meet(ours, theirs)
  }
}

// An office orders entries only in a group that's called a majority.
pub proof fn Network.orders_only_in_majority(self, id: OfficeId) {
  require id < @offices().size, @offices()[id].is_ordering()
  claim is_majority(@offices(), @offices()[id].group.members)

  verdict.ordering_group_is_majority(@links.cluster.world(), @offices()[id].group)
}

// The offices start out connected.
pub fn Network.new(office_count: Size) -> Network {
  require office_count > 0

  Network { links: Links(office_count) }
}

pub fn Network.offices(self) -> [Office] { @links.cluster.offices }

pub fn Network.everyone(self) -> List<OfficeId> { List.filled_by(@offices().size, id => id) }

pub fn Network.register(edit self, id: OfficeId, content: Content, edit events: List<Event>) {
  @links.register(id, content, edit events)
}

// Makes these offices a group, cut off from all others. What's left of their old groups stays
// together, and a group whose members don't change is undisturbed.
pub fn Network.split(edit self, ids: [OfficeId], edit events: List<Event>) {
  require not ids.is_empty()
  claim @links.carries_on(old @links, old events, events)
  claim has_split(old @links, @links, ids)

  spec start = @links
  proof start.groups_are_disjoint()
  leaving = Set.of(ids)
  if @offices()[ids[0]].group.members == leaving { return }
  numbers = Set.of(ids.map(id => @offices()[id].group.number)).keys()
  for at, number in numbers {
    invariant @links.carries_on(old @links, old events, events)
    invariant has_regrouped(start, @links, leaving, numbers[..at])

    spec before = @links
    staying = @links.cluster.groups[number].members.difference(leaving)
    prove any id in ids { start.number_of(id) == number }
    if not staying.is_empty() { @links.connect(staying, edit events) }
    proof dividing.one_more_regroups(start, before, @links, leaving, numbers[..at], number, staying)
  }

  spec before = @links
  @links.connect(leaving, edit events)
  proof dividing.split_ends(start, before, @links, ids, leaving, numbers)
}

spec fn Network.shares_a_group(self, ids: [OfficeId], other: OfficeId) -> Bool {
  @links.number_of(other) is some(number) and any id in ids { @links.number_of(id) == number }
}

// The groups that these offices were in have become one, and the others have the members they had.
pub spec fn Network.has_joined(self, earlier: Network, ids: [OfficeId]) -> Bool {
  @offices().size == earlier.offices().size and every id, office in @offices() {
    every other: OfficeId {
      office.group.members.has(other)
        == if earlier.shares_a_group(ids, id) {
          earlier.shares_a_group(ids, other)
        } else {
          earlier.offices()[id].group.members.has(other)
        }
    }
  }
}

// Makes one group out of the groups that these offices are in.
pub fn Network.join(edit self, ids: [OfficeId], edit events: List<Event>) {
  require not ids.is_empty(), ids.all(id => id < @offices().size)
  claim @links.carries_on(old @links, old events, events)
  claim @has_joined(old self, ids)

  proof @links.groups_are_disjoint()
  var members = Set<OfficeId>()
  for at, id in ids {
    invariant every other: OfficeId { members.has(other) == @shares_a_group(ids[..at], other) }

    if not members.has(id) { members.add_all(@offices()[id].group.members) }
  }

  prove every other: OfficeId { members.keys().has(other) == @shares_a_group(ids, other) }
  @split(members.keys(), edit events)
}

// There's one more office, which has joined the host's group. The others have the members they had.
pub spec fn Network.has_opened(self, earlier: Network, host: OfficeId) -> Bool {
  added = earlier.offices().size
  @offices().size == added + 1 and every id, office in @offices() {
    every other: OfficeId {
      office.group.members.has(other)
        == if id == added or earlier.shares_a_group([host], id) {
          other == added or earlier.shares_a_group([host], other)
        } else {
          earlier.offices()[id].group.members.has(other)
        }
    }
  }
}

// Makes an office, last in the list. It joins the host's group, and the host registers the notice.
pub fn Network.open(edit self, host: OfficeId, edit events: List<Event>) {
  require host < @offices().size

  spec before = (old self).offices()
  claim @has_opened(old self, host) and keeps_verdicts(before, @offices())
  claim if (old events).is_empty() { are_exact(events, before, @offices()) }
  claim every other, office in @offices() {
    had = if other < before.size { before[other].contents } else { [] }
    office.contents == had + if other == host { [:notice(:open(before.size))] } else { [] }
  }

  id = @offices().size
  @links.add_office()
  spec added = self
  @join([host, id], edit events)
  prove every other: OfficeId {
    added.shares_a_group([host, id], other)
      == (other == id or (old self).shares_a_group([host], other))
  }

  prove if (old events).is_empty() { are_exact(old events, before, added.offices()) }
  prove if (old events).is_empty() { are_exact(events, before, @offices()) }
  @register(host, :notice(:open(id)), edit events)
}

// Each of these offices reads the messages that are waiting for it. Answers wait for a later step.
pub fn Network.step(edit self, ids: [OfficeId], edit events: List<Event>) {
  claim @links.carries_on(old @links, old events, events)

  spec longest = longest_chain(old @links.mail)
  claim @links.has_groups_of(old @links)
  claim every id in ids { is_below(@links.mail.waiting(id), longest) }

  waiting = Map.of(ids, id => (id, @links.mail.count(id)))
  for id, count in waiting {
    invariant @links.carries_on(old @links, old events, events)
    invariant @links.has_groups_of(old @links)
    invariant is_all_below(@links.mail, longest + 1)
    invariant every other, unread in waiting {
      inbox = @links.mail.waiting(other)
      left = if _rest.has(other) { unread } else { 0 }
      left <= inbox.size and is_below_after(inbox, left, longest)
    }

    @links.deliver(id, count, edit events)
  }
}

// Steps until no message is left.
pub fn Network.settle(edit self, edit events: List<Event>) {
  claim @links.carries_on(old @links, old events, events)
  claim @links.has_groups_of(old @links)

  // **Progress.** It ends, with nothing left to number or to learn.
  claim terminates
  claim is_settled(@offices())

  while not @links.mail.is_empty() {
    invariant @links.carries_on(old @links, old events, events)
    decreases longest_chain(@links.mail)

    spec longest = longest_chain(@links.mail)
    prove longest >= 1
    ids = @everyone()
    @step(ids, edit events)
    prove every id in 0..@offices().size {
      ids[id] == id and is_below(@links.mail.waiting(id), longest)
    }
  }

  proof settled.no_mail_is_settled(@links)
}
