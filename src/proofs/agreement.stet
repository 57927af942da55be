// Why no majority undoes a final place, though each counts its own set of open offices.
//
// Take an earlier majority and a later one. By induction, each one's order begins with the green
// entries that the other started from. So both orders pass through the longer of those two lists,
// and both groups have more than half of the offices that are open there. They share a member, and
// the later group knows of all that this member held.
import ../entry { Entry }
import ../history { History }
import ../majority { has_majority, keeps_majority, notices_in }
import ../office { Message, Office }
import ../office_id { OfficeId }
import ../roll { is_open, open_offices }
import ./world { Basis, World }

proof fn majorities_overlap(
  a: Set<OfficeId>,
  b: Set<OfficeId>,
  founder_count: Size,
  order: [Entry],
) {
  require has_majority(a, founder_count, order), has_majority(b, founder_count, order)
  claim any member in a { b.has(member) }

  spec notices = notices_in(order)
  spec ours = a.keys().filter(id => is_open(founder_count, notices, id))
  spec theirs = b.keys().filter(id => is_open(founder_count, notices, id))
  if every member in a { not b.has(member) } {
    pigeonhole(ours + theirs, member => member, open_offices(founder_count, notices).keys())
  }
}

pub proof fn orders_meet(
  founder_count: Size,
  a: Set<OfficeId>,
  ours: [Entry],
  our_start: Size,
  b: Set<OfficeId>,
  theirs: [Entry],
  their_start: Size,
) {
  require our_start <= ours.size, their_start <= theirs.size
  require keeps_majority(a, founder_count, ours, our_start), ours[..our_start].is_prefix_of(theirs)
  require keeps_majority(b, founder_count, theirs, their_start),
    theirs[..their_start].is_prefix_of(ours)
  claim any member in a { b.has(member) }

  spec common = if our_start > their_start { our_start } else { their_start }

  // Both orders pass through the longer green list.
  prove ours[..common] == theirs[..common]
  majorities_overlap(a, b, founder_count, ours[..common])
}

// The heart of the proof: a majority's basis has all that any earlier majority made final.
pub proof fn basis_has_final(
  world: World,
  basis: Basis,
  members: Set<OfficeId>,
  number: Size,
  final: [Entry],
  era: Size,
) {
  decreases (era, number)
  require world.has_sound_holdings(),
    world.has_sound_bases(),
    world.is_informed(basis, members, number)
  require basis.gives_majority(members), era < number, world.is_final_in(final, era)
  claim final.is_prefix_of(basis.latest.order)

  spec latest = basis.latest
  prove world.is_sound_basis(era) and world.is_sound_basis(latest.era)
  if era < latest.era {
    basis_has_final(
      world,
      world.bases[latest.era],
      world.groups[latest.era].members,
      latest.era,
      final,
      era,
    )
  } else {
    spec theirs = world.bases[era]
    spec group = world.groups[era]
    prove every earlier in 0..era {
      if world.is_final_in(theirs.green(), earlier) { theirs.green().is_prefix_of(latest.order) }
    } by {
      basis_has_final(world, basis, members, number, theirs.green(), earlier)
    }

    prove every earlier in 0..era {
      if world.is_final_in(basis.green(), earlier) {
        basis.green().is_prefix_of(theirs.latest.order)
      }
    } by {
      basis_has_final(world, theirs, group.members, era, basis.green(), earlier)
    }

    prove theirs.green().is_prefix_of(latest.order)
    prove basis.green().is_prefix_of(world.proposal(era))
    prove world.proposal(era)[..theirs.green_count] == theirs.green()
    orders_meet(
      world.founder_count,
      members,
      latest.order,
      basis.green_count,
      group.members,
      world.proposal(era),
      theirs.green_count,
    )
    prove every member in group.members {
      if members.has(member) { world.held(era, member).is_prefix_of(latest.order) }
    } by {
      prove world.outdoes(latest, member, number)
    }
  }
}

// A history's order has all that an earlier majority made final, and doesn't stray from its own.
proof fn order_has_final(world: World, history: History, final: [Entry], era: Size) {
  require world.has_sound_holdings(), world.has_sound_bases(), world.is_sound_history(history)
  require world.is_final_by(final, era), era <= history.era
  claim final.is_prefix_of(world.proposal(history.era))
  claim era == history.era or final.is_prefix_of(history.order)

  spec basis = world.bases[history.era]
  prove world.is_sound_basis(history.era)
  prove every earlier in 0..history.era {
    if world.is_final_in(final, earlier) { final.is_prefix_of(basis.latest.order) }
  } by {
    basis_has_final(world, basis, world.groups[history.era].members, history.era, final, earlier)
  }
}

pub proof fn histories_agree(world: World, ours: History, theirs: History) {
  require world.has_sound_holdings(), world.has_sound_bases()
  require world.is_sound_history(ours), world.is_sound_history(theirs)
  claim ours.agrees_with(theirs) and theirs.agrees_with(ours)
  claim if ours.green_count <= theirs.green_count { ours.green().is_prefix_of(theirs.green()) }

  if ours.era <= theirs.era { order_has_final(world, theirs, ours.green(), ours.era) }
  if theirs.era <= ours.era { order_has_final(world, ours, theirs.green(), theirs.era) }
}

// What an office takes on trust is true.
pub proof fn messages_are_trustworthy(world: World, office: Office, message: Message) {
  require world.has_sound_holdings(),
    world.has_sound_bases(),
    world.is_sound_office(office),
    world.is_sound_message(message)
  claim if message.group == office.group.number { office.can_trust(message.body) }

  if message.body is :request(:report(theirs)) | :bulletin(:merged(theirs)) {
    histories_agree(world, office.history, theirs)
  }
}
