// The rules on open offices, urgent entries and names, written plainly, for the random tests to
// check the program against.
import random
import ./entry { Content, Entry }
import ./office_id { OfficeId }

pub fn open_after(founder_count: Size, entries: [Entry]) -> Set<OfficeId> {
  var open = Set.of(List.filled_by(founder_count, id => Size(id)))
  for entry in entries {
    if entry.content is :notice(:open(id)) { open.add(id) }
  }

  for entry in entries {
    if entry.content is :notice(:close(id)) { open.swap_remove(id) }
  }

  open
}

pub fn has_most(members: Set<OfficeId>, founder_count: Size, entries: [Entry]) -> Bool {
  open = open_after(founder_count, entries)
  open.intersection(members).size > open.size / 2
}

// The entry is a notice that this group may not place after `order`.
pub fn must_wait(
  members: Set<OfficeId>,
  founder_count: Size,
  order: [Entry],
  entry: Entry,
) -> Bool {
  entry.content is :notice(_) and not has_most(members, founder_count, order + [entry])
}

// Of these waiting entries of one color, the urgent one that goes next, behind those that it takes
// along. If none is urgent, it's all of them.
fn next_to_go(heard: [Entry]) -> List<Entry> {
  batches = heard
    .filter(entry => entry.content is :urgent(_))
    .map(
      urgent => heard.filter(
        entry => entry.origin == urgent.origin and entry.serial <= urgent.serial
      )
    )

  fewest = batches.map(batch => letters_in(batch)).min() else return copy heard
  batches.filter(batch => letters_in(batch) == fewest)[0]
}

fn letters_in(entries: [Entry]) -> Int { entries.count(entry => entry.content is :ordinary(_)) }

pub fn by_urgency(heard: [Entry]) -> List<Entry> {
  var order = List<Entry>()
  while order.size < heard.size {
    order.append(next_to_go(heard.filter(entry => not order.has(entry))))
  }

  order
}

// The blank characters, which a name can't have.
pub fn blank_codes() -> List<Int> {
  [0xa0, 0x1680] + List.filled_by(12, at => 0x2000 + at) + [0x202f, 0x205f, 0x2060, 0x3000, 0xfeff]
}

// It's a closing, of any office, or else urgent, with these chances. Some titles are used twice.
pub fn any_content(
  edit rng: random.Rng,
  office_count: Size,
  notice_chance: F64,
  urgent_chance: F64,
) -> Content {
  if rng.chance(notice_chance) {
    :notice(:close(rng.below(office_count)))
  } else if rng.chance(urgent_chance) {
    :urgent("evidence {rng.below(3)}")
  } else {
    :ordinary("evidence {rng.below(3)}")
  }
}
