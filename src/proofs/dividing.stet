// A split leaves the offices divided into groups, though they aren't while it's under way.
import ../links { Links }
import ../office_id { OfficeId }

// These offices have become a new group, and the others are as they were.
pub spec fn has_connected(before: Links, now: Links, members: Set<OfficeId>) -> Bool {
  groups = before.cluster.groups
  groups.is_prefix_of(now.cluster.groups)
    and now.cluster.offices.size == before.cluster.offices.size
    and (every member in members { member < now.cluster.offices.size })
    and every id, office in now.cluster.offices {
      if members.has(id) {
        office.group.number == groups.size
          and every other: OfficeId { office.group.members.has(other) == members.has(other) }
      } else {
        identical(office.group, before.cluster.offices[id].group)
      }
    }
}

// The office was in this group, and isn't leaving.
pub spec fn stays_in(start: Links, leaving: Set<OfficeId>, id: OfficeId, number: Size) -> Bool {
  start.number_of(id) == number and not leaving.has(id)
}

// What's left of each of these groups has become a group, and the others are as they were.
pub spec fn has_regrouped(
  start: Links,
  now: Links,
  leaving: Set<OfficeId>,
  numbers: [Size],
) -> Bool {
  opaque
  start.cluster.groups.is_prefix_of(now.cluster.groups)
    and now.cluster.offices.size == start.cluster.offices.size
    and every id, office in now.cluster.offices {
      was = start.cluster.offices[id].group
      if leaving.has(id) or not numbers.has(was.number) {
        identical(office.group, was)
      } else {
        every other: OfficeId {
          is_member = stays_in(start, leaving, other, was.number)
          office.group.members.has(other) == is_member
            and (not is_member or now.number_of(other) == office.group.number)
        }
      }
    }
}

pub proof fn one_more_regroups(
  start: Links,
  before: Links,
  now: Links,
  leaving: Set<OfficeId>,
  done: [Size],
  number: Size,
  staying: Set<OfficeId>,
) {
  require has_regrouped(start, before, leaving, done)
  require every id: OfficeId { staying.has(id) == stays_in(start, leaving, id, number) }
  require if staying.is_empty() {
    identical(now, before)
  } else {
    has_connected(before, now, staying)
  }

  claim has_regrouped(start, now, leaving, done + [number])
}

// The offices that leave are one group, and each of the others has just lost them.
pub spec fn has_split(start: Links, now: Links, leaving: [OfficeId]) -> Bool {
  now.cluster.offices.size == start.cluster.offices.size
    and every id, office in now.cluster.offices {
      every other: OfficeId {
        office.group.members.has(other)
          == if leaving.has(id) {
            leaving.has(other)
          } else {
            start.cluster.offices[id].group.members.has(other) and not leaving.has(other)
          }
      }
    }
}

pub proof fn split_ends(
  start: Links,
  before: Links,
  now: Links,
  ids: [OfficeId],
  leaving: Set<OfficeId>,
  numbers: [Size],
) {
  require start.is_divided(),
    has_regrouped(start, before, leaving, numbers),
    has_connected(before, now, leaving)
  require every id: OfficeId { leaving.has(id) == ids.has(id) }
  require every id in ids { start.number_of(id) is some(number) and numbers.has(number) }
  claim now.is_divided() and has_split(start, now, ids)

  start.groups_are_disjoint()
}
