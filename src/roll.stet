// Which offices are open after some notices, and whether a group has more than half of them.
import cost
import ./history { OfficeId }

pub type Notice = open(OfficeId) | close(OfficeId)

// The founders are the offices on the `offices` line, which come first in the list of offices.
pub spec fn is_open(founder_count: Size, notices: [Notice], id: OfficeId) -> Bool {
  (id < founder_count or notices.has(:open(id))) and not notices.has(:close(id))
}

// The group has more than half of the offices that are open after these notices.
pub spec fn is_majority(members: Set<OfficeId>, founder_count: Size, notices: [Notice]) -> Bool {
  opaque
  2 * members.keys().count(id => is_open(founder_count, notices, id))
    > open_offices(founder_count, notices).size()
}

// It has after the first `start` notices, and still has after each further one.
pub spec fn is_majority_from(
  members: Set<OfficeId>,
  founder_count: Size,
  notices: [Notice],
  start: Int,
) -> Bool {
  opaque
  every count in 0..=notices.size {
    count < start or is_majority(members, founder_count, notices[..count])
  }
}

pub spec fn open_offices(founder_count: Size, notices: [Notice]) -> SpecSet<OfficeId> {
  opaque

  claim every id: OfficeId { result.has(id) == is_open(founder_count, notices, id) }

  last = notices.last() else return founders(founder_count)
  before = open_offices(founder_count, notices[..notices.size - 1])
  id = last.office()
  if is_open(founder_count, notices, id) { before.with_key(id) } else { before.without(id) }
}

spec fn founders(count: Size) -> SpecSet<OfficeId> {
  claim result.size() == count and every id: OfficeId { result.has(id) == (id < count) }

  if count == 0 { SpecSet<OfficeId>() } else { founders(count - 1).with_key(count - 1) }
}

pub fn Notice.office(self) -> OfficeId {
  match self {
    :open(id) | :close(id) => id
  }
}

pub type Roll {
  pub readonly founder_count: Size,
  pub readonly notices: List<Notice>,

  // These save going through the notices each time.
  distinct: Set<Notice>,
  open_count: Size,
}
  claim every notice: Notice { @distinct.has(notice) == @notices.has(notice) }
  claim @open_count == open_offices(@founder_count, @notices).size()

pub fn Roll.new(founder_count: Size) -> Roll {
  Roll { founder_count, notices: [], distinct: Set(), open_count: founder_count }
}

pub fn Roll.is_open(self, id: OfficeId) -> Bool {
  claim result == is_open(@founder_count, @notices, id)

  (id < @founder_count or @distinct.has(:open(id))) and not @distinct.has(:close(id))
}

// Closing is for good, even if it comes before the opening.
fn Roll.is_open_after(self, notice: Notice, id: OfficeId) -> Bool {
  claim result == is_open(@founder_count, @notices + [notice], id)

  if notice.office() != id { return @is_open(id) }
  notice is :open(_) and not @distinct.has(:close(id))
}

fn Roll.open_count_after(self, notice: Notice) -> Size {
  claim result == open_offices(@founder_count, @notices + [notice]).size()

  id = notice.office()
  @open_count - Int(@is_open(id)) + Int(@is_open_after(notice, id))
}

// Returns false if the notice repeats an earlier one, and so changes nothing.
pub fn Roll.add(edit self, notice: Notice) -> ignorable Bool {
  claim @notices == old @notices + [notice] and result == not (old @notices).has(notice)

  @open_count = @open_count_after(notice)
  @notices.push(notice)
  @distinct.add(notice)
}

// The roll as it was after the first `count` notices.
pub fn Roll.as_of(self, count: Size) -> Roll {
  claim result.founder_count == @founder_count and result.notices == @notices[..count]

  var roll = Roll(@founder_count)
  for notice in @notices[..count] { roll.add(notice) }
  roll
}

// Whether the group would have more than half of the open offices after one more notice.
pub fn Roll.allows(self, members: Set<OfficeId>, notice: Notice) -> Bool {
  claim result == is_majority(members, @founder_count, @notices + [notice])

  2 * members.count(id => @is_open_after(notice, id)) > @open_count_after(notice)
}

fn Roll.is_majority(self, members: Set<OfficeId>) -> Bool {
  claim result == is_majority(members, @founder_count, @notices)

  2 * members.count(id => @is_open(id)) > @open_count
}

// Whether the group has more than half of the open offices after the first `start` notices, and
// after each further one.
pub fn Roll.is_majority_from(self, members: Set<OfficeId>, start: Size) -> Bool {
  claim result == is_majority_from(members, @founder_count, @notices, start)

  // Each line of groups asks this of every group, so the earlier notices mustn't add to the work.
  claim never allocates
  claim if start <= @notices.size {
    cost.steps() <= 2 * (members.size + 1) * (@notices.size - start + 1)
  }

  if start == @notices.size { return @is_majority(members) }
  var roll = @as_of(start)
  for at in start..@notices.size {
    invariant every count in start..at { is_majority(members, @founder_count, @notices[..count]) }

    if not roll.is_majority(members) { return false }
    roll.add(@notices[at])
  }

  roll.is_majority(members)
}
