// All the offices together, with no assumptions about the network. Any offices may be announced as
// a group, and each may hear of it late or never. A message that was sent may reach any office at
// any time, as often as the caller likes. The claims on Cluster hold through all of that.
import ./color { Change, progress }
import ./entry { Content, Entry }
import ./group { Group }
import ./majority { keeps_majority }
import ./office { Message, Office, Output }
import ./office_id { OfficeId }
import ./proofs/agreement
import ./proofs/changes { is_exact }
import ./proofs/facts { does_its_part }
import ./proofs/ledger { Ledger }
import ./proofs/placing
import ./proofs/run { is_sound_run }
import ./proofs/sequence { keeps_in_order }
import ./proofs/settling { chain_length, is_below }
import ./proofs/transition { Transition }
import ./proofs/verdict
import ./proofs/world { Basis, World }
import ./proofs/yellow

pub type Cluster {
  // The founders come first, and then the offices that were added.
  pub readonly offices: List<Office>,
  founder_count: Size,

  // Every group there has been, by number.
  pub readonly groups: List<Group>,

  // Only the proof keeps this.
  pub readonly ledger: ProofOnly<Ledger>,
}
  claim 0 < @founder_count <= @offices.size
  claim is_sound_run(@world(), @ledger.sent)
  claim every office in @offices { identical(@groups.get(office.group.number), office.group) }

  // **Agreement.** Every green list is a prefix of the longest.
  claim all_agree(@offices)

  // **Permanence.** No office renumbers an exhibit, forgets an entry or turns a color back.
  claim every method {
    @offices.size >= (old @offices).size
      and every id, was in old @offices { @offices[id].history.keeps(was.history) }
  }

  // **Minorities.** Only a majority orders entries, and any other office gains only green entries
  // that some office already had.
  claim only_majorities_order(@offices)
  claim every method { only_majorities_assign(old @offices, @offices) }

  // **Staying a majority.** Nothing but a change of connections makes a group a majority, or stops
  // it from being one.
  claim every method { keeps_verdicts(old @offices, @offices) }

  // An entry that's red wherever it's known stays red at an office that isn't ordering.
  claim every method { minorities_keep_red(old @offices, @offices) }

  // **Yellow.** Every yellow entry was in a majority's order when a member left that majority.
  claim yellow.all_were_interrupted(@world())

  // **Yellow first.** Evidence that was yellow at any member of a new majority gets an earlier
  // place from it than an entry that was at most red at all of them.
  claim numbers_yellow_first(@world())

  // **Origins.** Every entry was registered by the office that it names, with that serial and
  // content.
  claim all_are_registered(@offices)

pub spec fn all_agree(offices: [Office]) -> Bool {
  every a in offices {
    every b in offices {
      if a.history.green_count <= b.history.green_count {
        a.history.green().is_prefix_of(b.history.green())
      }
    }
  }
}

pub spec fn only_majorities_order(offices: [Office]) -> Bool {
  opaque
  every office in offices {
    if office.is_ordering() { office.history.gives_majority(office.group.members) }
  }
}

pub spec fn only_majorities_assign(before: [Office], after: [Office]) -> Bool {
  every office in after {
    office.is_ordering()
      or any source in before { office.history.green().is_prefix_of(source.history.green()) }
  }
}

pub spec fn minorities_keep_red(before: [Office], after: [Office]) -> Bool {
  every id, office in after {
    (id < before.size and before[id].is_ordering())
      or office.is_ordering()
      or every entry, color in office.history.colors {
        color == :red
          or any source in before { progress(source.history.colors.get(entry)) > progress(:red) }
      }
  }
}

// A history's era is the majority whose order it has.
pub spec fn numbers_yellow_first(world: World) -> Bool {
  opaque
  every office in world.offices {
    every yellow: Entry {
      every red: Entry {
        era = office.history.era
        if yellow.is_evidence() and world.was_yellow(era, yellow) and world.was_only_red(era, red) {
          office.history.numbers_before(yellow, red)
        }
      }
    }
  }
}

pub spec fn all_are_registered(offices: [Office]) -> Bool {
  every office in offices {
    every entry, _ in office.history.colors {
      entry.origin < offices.size and offices[entry.origin].has_registered(entry)
    }
  }
}

// **Urgency.** An entry is urgent at every office that knows of it, or at none.
pub proof fn Cluster.agrees_on_urgency(self, a: OfficeId, ours: Entry, b: OfficeId, theirs: Entry) {
  require a < @offices.size, @offices[a].history.colors.has(ours)
  require b < @offices.size, @offices[b].history.colors.has(theirs)
  require ours.origin == theirs.origin, ours.serial == theirs.serial
  claim ours.is_urgent() == theirs.is_urgent()
}

// **Changes.** Only one office has acted, and these are exactly its changes of color.
pub spec fn reports_exactly(
  before: [Office],
  after: [Office],
  actor: OfficeId,
  changes: [Change],
) -> Bool {
  after.size == before.size and every id, office in after {
    if id == actor {
      is_exact(changes, before[id].history.colors, office.history.colors)
    } else {
      identical(office, before[id])
    }
  }
}

pub spec fn Cluster.has_sent(self, message: Message) -> Bool {
  any earlier in @ledger.sent { identical(earlier, message) }
}

// One office has followed the rules, and sent these messages.
pub spec fn Cluster.has_acted(
  self,
  earlier: Cluster,
  id: OfficeId,
  heard: Message?,
  sent: [Message],
) -> Bool {
  opaque
  id < @offices.size
    and @offices.size == earlier.offices.size
    and identical(@groups, earlier.groups)
    and identical(@ledger.sent, earlier.ledger.sent + sent)
    and (every other, office in @offices {
      other == id or identical(office, earlier.offices[other])
    })
    and does_its_part(earlier.offices[id], heard, @offices[id], sent)
    and keeps_in_order(earlier.offices[id], heard, @offices[id], sent)
    and earlier.offices[id].contents.is_prefix_of(@offices[id].contents)
    and @offices[id].contents.size <= earlier.offices[id].contents.size + 1
}

pub spec fn Cluster.world(self) -> World {
  World {
    founder_count: @founder_count,
    offices: @offices,
    groups: @groups,
    holdings: @ledger.holdings,
    arrivals: @ledger.arrivals,
    bases: @ledger.bases,
  }
}

pub fn Cluster.new(office_count: Size) -> Cluster {
  require office_count > 0
  claim result.offices.size == office_count
    and every office in result.offices { office.is_new() and office.group.number == 0 }

  everyone = Group(0, List.filled_by(office_count, id => id))
  offices = List.filled_by(office_count, id => Office(id, everyone, office_count))
  spec bases =
    SpecMap<Size, Basis>().with_entry(0, Basis { latest: offices[0].history, green_count: 0 })
  proof placing.founders_are_majority(everyone.members, offices[0].history)
  proof run.begins(World {
    founder_count: office_count,
    offices,
    groups: [everyone],
    holdings: SpecMap(),
    arrivals: SpecMap(),
    bases,
  })

  Cluster {
    offices,
    founder_count: office_count,
    groups: [everyone],
    ledger: proof_only(Ledger { sent: [], holdings: SpecMap(), arrivals: SpecMap(), bases }),
  }
}

// Of these members, one has the longest copy of the latest order, and one has the most green
// places.
pub spec fn know_most(
  offices: [Office],
  members: Set<OfficeId>,
  latest: OfficeId,
  greenest: OfficeId,
) -> Bool {
  members.has(latest)
    and members.has(greenest)
    and latest < offices.size
    and greenest < offices.size
    and every member in members {
      member < offices.size
        and not offices[member].history.is_ahead_of(offices[latest].history)
        and offices[member].history.green_count <= offices[greenest].history.green_count
    }
}

// These offices are a majority by what they know between them.
pub spec fn is_majority(offices: [Office], members: Set<OfficeId>) -> Bool {
  opaque
  any latest in members {
    any greenest in members {
      know_most(offices, members, latest, greenest)
        and keeps_majority(
          members,
          offices[latest].history.roll.founder_count,
          offices[latest].history.order,
          offices[greenest].history.green_count,
        )
    }
  }
}

// Every member has heard of the group, and none has left it.
pub spec fn is_intact(offices: [Office], group: Group) -> Bool {
  every member in group.members {
    member < offices.size and identical(offices[member].group, group)
  }
}

// Offices move only to later groups. One that has been intact all along is a majority just if it
// was.
pub spec fn keeps_verdicts(before: [Office], after: [Office]) -> Bool {
  opaque
  before.size <= after.size
    and (every id, office in before {
      identical(after[id].group, office.group) or after[id].group.number > office.group.number
    })
    and every group: Group {
      if is_intact(before, group) and is_intact(after, group) {
        is_majority(after, group.members) == is_majority(before, group.members)
      }
    }
}

proof fn verdicts_add_up(first: [Office], second: [Office], third: [Office]) {
  about keeps_verdicts(first, second), keeps_verdicts(second, third)

  require keeps_verdicts(first, second), keeps_verdicts(second, third)

  claim keeps_verdicts(first, third)
}

// **One majority.** Any offices that are a majority share a member with any others that are.
pub proof fn Cluster.majorities_meet(self, a: Set<OfficeId>, b: Set<OfficeId>) {
  require is_majority(@offices, a), is_majority(@offices, b)
  claim any member in a { b.has(member) }

  verdict.majorities_meet(@world(), @groups.size, a, b)
}

// What the group's leader decides once it has every report. No one office need know that yet.
pub fn Cluster.is_majority(self, group: Group) -> Bool {
  require group.leader < @offices.size
  claim result == is_majority(@offices, group.members)

  // It's asked of every group for each line of groups, so it copies nobody's lists.
  claim never allocates

  var latest = group.leader, greenest = group.leader
  for member in group.members {
    invariant every done in group.members {
      _rest.has(done)
        or (done < @offices.size
          and not @offices[done].history.is_ahead_of(@offices[latest].history)
          and @offices[done].history.green_count <= @offices[greenest].history.green_count)
    }

    history = @offices[member].history
    if history.is_ahead_of(@offices[latest].history) { latest = member }
    if history.green_count > @offices[greenest].history.green_count { greenest = member }
  }

  spec basis = verdict.basis_of(@offices, latest, greenest)
  proof verdict.basis_is_true(@world(), @groups.size, group.members, latest, greenest)
  proof verdict.basis_decides(@world(), group.members, basis)
  proof placing.notices_decide(group.members, @founder_count, basis.latest.order, basis.green_count)
  start = @offices[greenest].history.green_notice_count()
  @offices[latest].history.roll.is_majority_from(group.members, start)
}

// Makes a new group, and returns its number. Its members have yet to be told.
pub fn Cluster.announce(edit self, members: [OfficeId]) -> Size {
  require members.all(member => member < @offices.size)
  claim result == (old @groups).size
    and @groups.size == result + 1
    and (old @groups).is_prefix_of(@groups)
  claim @groups[result].leader == members[0]
  claim every id: OfficeId { @groups[result].members.has(id) == members.has(id) }

  number = @groups.size
  group = Group(number, members)
  proof run.gains_group(@world(), @ledger.sent, group)
  @groups.push(group)
  number
}

// The last office is new. It has no entries, and is alone in the last group.
pub spec fn Cluster.has_added_office(self, earlier: Cluster) -> Bool {
  id = earlier.offices.size
  @offices.size == id + 1
    and identical(@offices[..id], earlier.offices)
    and identical(@groups, earlier.groups + [@offices[id].group])
    and identical(@ledger.sent, earlier.ledger.sent)
    and @offices[id].is_new()
    and not @offices[id].history.gives_majority(@offices[id].group.members)
    and every other: OfficeId { @offices[id].group.members.has(other) == (other == id) }
}

// Makes an office, which isn't open until a notice says so.
pub fn Cluster.add_office(edit self) {
  claim @has_added_office(old self)

  id = @offices.size
  alone = Group(@groups.size, [id])
  office = Office(id, alone, @founder_count)
  proof run.gains_office(@world(), @ledger.sent, office)
  proof verdict.newcomer_keeps_verdicts(@offices, office)
  proof placing.newcomer_is_minority(alone.members, office.history)
  @offices.push(office)
  @groups.push(alone)
}

// Tells an office that it's in a group.
//
// This, `register` and `deliver` each have one office act, and then take the same three lines to
// enter that in the ledger. They can't share a method for it, since Cluster's claims have to hold
// at every call, and don't until the ledger has caught up.
pub fn Cluster.notify(edit self, id: OfficeId, number: Size) -> Output {
  require id < @offices.size, number < @groups.size, @groups[number].members.has(id)
  claim @offices[id].group.number == max(number, (old @offices)[id].group.number)
  claim @has_acted(old self, id, none, result.messages)
  claim reports_exactly(old @offices, @offices, id, result.changes)

  spec past = @world()
  var out = Output {}
  @offices[id].join(@groups[number], edit out)
  spec transition = Transition.at(past, none, @offices[id], out.messages)
  proof run.continues(transition, @ledger.sent)
  @ledger = proof_only(@ledger.after(transition))
  out
}

pub fn Cluster.register(edit self, id: OfficeId, content: Content) -> Output {
  require id < @offices.size
  claim identical(@offices[id].group, (old @offices)[id].group)
  claim @has_acted(old self, id, none, result.messages)
  claim reports_exactly(old @offices, @offices, id, result.changes)

  spec past = @world()
  var out = Output {}
  @offices[id].register(content, edit out)
  spec transition = Transition.at(past, none, @offices[id], out.messages)
  proof run.continues(transition, @ledger.sent)
  @ledger = proof_only(@ledger.after(transition))
  out
}

pub fn Cluster.deliver(edit self, id: OfficeId, message: Message) -> Output {
  require id < @offices.size
  proved require @has_sent(message)
  claim @has_acted(old self, id, message, result.messages)
  claim identical(@offices[id].group, (old @offices)[id].group)
  claim is_below(result.messages, chain_length(message))
  claim reports_exactly(old @offices, @offices, id, result.changes)

  spec past = @world()
  proof agreement.messages_are_trustworthy(past, @offices[id], message)
  var out = Output {}
  @offices[id].receive(message, edit out)
  spec transition = Transition.at(past, message, @offices[id], out.messages)
  proof run.continues(transition, @ledger.sent)
  @ledger = proof_only(@ledger.after(transition))
  out
}
