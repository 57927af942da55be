// The rules that each office follows. An office sees only its own state, the group that it's told
// it is in, and the messages that reach it.
//
// A new group begins with an exchange: each member reports its history to the leader, which sends
// back the merged one. A majority then orders entries, and a place is final once every member has
// stored it. A minority just passes its entries around, as red.
import ./color { Change, Color }
import ./entry { Content, Entry }
import ./group { Group }
import ./history { History }
import ./office_id { OfficeId }
import ./proofs/changes { is_exact }
import ./proofs/facts { does_its_part }
import ./proofs/handling
import ./proofs/proposing
import ./proofs/sequence { keeps_in_order }
import ./proofs/settling { chain_length, is_below }
import ./proofs/step { is_step, reports_true_yellow }

// What a member tells its leader.
pub type Request =
  | report(History)  // This is what I knew when I joined.
  | submit(Entry)    // This entry has been registered with me.
  | stored(Size)     // I have this many places of your order.

// What a leader tells the other members.
pub type Bulletin =
  | merged(History)     // This is what we know between us, and in a majority, my order.
  | share(Entry)        // Here's an entry that we can't order.
  | place(Size, Entry)  // I propose this position for this entry.
  | finalize(Size)      // Everyone has stored this many places.

pub type Body = request(Request) | bulletin(Bulletin)
pub data Message { from: OfficeId, group: Size, body: Body }

// The color that a message gives an entry, or none if it doesn't mention it.
pub spec fn Body.color_of(self, entry: Entry) -> Color? {
  match self {
    :request(:report(history)) | :bulletin(:merged(history)) => history.colors.get(entry)
    :request(:submit(named)) | :bulletin(:share(named)) | :bulletin(:place(_, named)) => if named
        == entry {
      :red
    } else {
      none
    }
    :request(:stored(_)) | :bulletin(:finalize(_)) => none
  }
}

// What an office did in one call of `register`, `join` or `receive`.
pub data Output { messages: List<Message> = [], changes: List<Change> = [] }

spec fn Output.is_empty(self) -> Bool { @messages.is_empty() and @changes.is_empty() }

pub type Office {
  pub readonly id: OfficeId,
  pub readonly group: Group,
  pub readonly history: History,
  registered: Size,

  // Only the proof keeps what was registered here, in order.
  pub readonly contents: ProofOnly<List<Content>>,

  // A leader tracks whose reports it still needs, and how many places each other member has stored.
  pub readonly awaited: Set<OfficeId>,
  pub readonly stored: Map<OfficeId, Size>,
}
  claim @group.members.has(@id) and @history.era <= @group.number
  claim @contents.size == @registered
  claim every entry: Entry {
    if @has_registered(entry) { @history.colors.has(entry) }
  }

  // A red entry has a place only while the office is ordering, and a leader has every report by
  // then.
  claim @is_ordering() or @history.is_interrupted()
  claim if @is_leader() and @is_ordering() { @awaited.is_empty() }

pub spec fn Office.has_registered(self, entry: Entry) -> Bool {
  entry.origin == @id and @contents.get(entry.serial - 1) == entry.content
}

// What an office takes on trust about a message from its own group.
pub spec fn Office.can_trust(self, body: Body) -> Bool {
  match body {
    :request(:report(theirs)) =>
      @history.agrees_with(theirs) and theirs.era < @group.number and theirs.is_interrupted()
    :bulletin(:merged(theirs)) => @history.agrees_with(theirs)
      and theirs.era <= @group.number
      and (theirs.era == @group.number or theirs.is_interrupted())
    :bulletin(:place(position, entry)) =>
      not @is_ordering() or position != @history.order.size or not @history.order.has(entry)
    :bulletin(:finalize(count)) => count <= @history.order.size
    else => true
  }
}

// What every handler claims. `heard` is the message that it was given, if any. The longer handlers
// are too much for the prover in one piece, so they prove this by `handling.in_parts`.
pub spec fn Office.has_handled(self, before: Office, heard: Message?, out: Output) -> Bool {
  is_exact(out.changes, before.history.colors, @history.colors)
    and reports_true_yellow(before, heard, self, out.changes)
    and is_step(before, heard, self, out.messages)
    and does_its_part(before, heard, self, out.messages)
    and keeps_in_order(before, heard, self, out.messages)
}

pub spec fn Office.is_new(self) -> Bool {
  @contents.is_empty()
    and @history.colors.is_empty()
    and @history.era == 0
    and @awaited.is_empty()
    and @stored.is_empty()
}

// The founders start together in group 0, and a later office starts alone. So there's nothing to
// exchange.
pub fn Office.new(id: OfficeId, group: Group, founder_count: Size) -> Office {
  proved require group.members.has(id)

  Office {
    id,
    group,
    history: History(founder_count),
    registered: 0,
    contents: proof_only([]),
    awaited: Set(),
    stored: Map(),
  }
}

pub fn Office.is_leader(self) -> Bool { @id == @group.leader }

// True in a majority group, once the exchange is over.
pub fn Office.is_ordering(self) -> Bool { @history.era == @group.number }

// Accepts a new entry, whoever is in reach.
pub fn Office.register(edit self, content: Content, edit out: Output) {
  proved require out.is_empty()
  claim @has_handled(old self, none, out)
  claim @group.number == (old self).group.number

  // The entry is accepted.
  claim @contents == old @contents + [content]
  claim @history.colors.has(Entry { origin: @id, serial: old @registered + 1, content })

  entry = Entry { origin: @id, serial: @registered + 1, content }
  spec made = entry
  if @is_leader() {
    @admit(entry, edit out)
  } else {
    @history.learn(entry, edit out.changes)
    @send(:request(:submit(entry)), edit out)
  }

  spec decided = self
  @registered += 1
  @contents = proof_only(@contents + [content])
  proof if (old self).will_propose(made) {
    proposing.follows_the_rules(old self, none, made, decided, self, out.messages)
  }

  proof handling.in_parts(old self, none, self, out)
}

// The office's connections have changed. Word of an earlier change than the last is ignored.
pub fn Office.join(edit self, group: Group, edit out: Output) {
  proved require group.members.has(@id)
  proved require out.is_empty()
  claim @has_handled(old self, none, out)
  claim identical(@group, if group.number > (old self).group.number { group } else { old @group })
  claim @contents == old @contents

  if group.number <= @group.number { return }
  @history.interrupt(edit out.changes)
  @group = group
  @stored.clear()
  @awaited = group.members
  @awaited.swap_remove(@id)
  if @is_leader() {
    @end_exchange_if_ready(edit out)
    proof handling.in_parts(old self, none, self, out)
  } else {
    @send(:request(:report(@history)), edit out)
  }
}

// Ignoring other groups' messages is what stops an old majority from finishing behind a new one's
// back: once an office has reported its history, it stores nothing more for an earlier group.
pub fn Office.receive(edit self, message: Message, edit out: Output) {
  proved require if message.group == @group.number { @can_trust(message.body) }
  proved require out.is_empty()
  claim @has_handled(old self, message, out) and @contents == old @contents
  claim is_below(out.messages, chain_length(message))

  if message.group != @group.number { return }
  match message.body {
    :request(request) => if @is_leader() { @lead(message.from, request, edit out) }
    :bulletin(bulletin) => if not @is_leader() { @follow(bulletin, edit out) }
  }
}

// This and `gather` repeat `receive`'s claims, so that each has a smaller proof of its own.
fn Office.lead(edit self, from: OfficeId, request: Request, edit out: Output) {
  proved require @is_leader() and @can_trust(:request(request)) and out.is_empty()

  spec message = Message { from, group: (old self).group.number, body: :request(request) }
  claim @has_handled(old self, message, out)
  claim is_below(out.messages, chain_length(message))

  match request {
    :report(history) => @gather(from, history, edit out)
    :submit(entry) => {
      @admit(entry, edit out)
      proof if (old self).will_propose(entry) {
        proposing.follows_the_rules(old self, message, entry, self, self, out.messages)
      }
    }
    :stored(count) => if @is_ordering() and count > @stored_by(from) {
      @stored[from] = count
      @finalize_stored(edit out)
    }
  }
}

// The leader takes in a member's report, unless it has already.
fn Office.gather(edit self, from: OfficeId, history: History, edit out: Output) {
  proved require @is_leader() and @can_trust(:request(:report(history))) and out.is_empty()

  spec message = Message { from, group: (old self).group.number, body: :request(:report(history)) }
  claim @has_handled(old self, message, out)
  claim is_below(out.messages, chain_length(message))

  if not @awaited.swap_remove(from) { return }
  @history.merge(history, edit out.changes)
  @end_exchange_if_ready(edit out)
  proof handling.in_parts(old self, message, self, out)
}

fn Office.follow(edit self, bulletin: Bulletin, edit out: Output) {
  proved require not @is_leader() and @can_trust(:bulletin(bulletin))

  match bulletin {
    :merged(history) => {
      @history.merge(history, edit out.changes)
      if @is_ordering() { @send(:request(:stored(@history.order.size)), edit out) }
    }
    :share(entry) => @history.learn(entry, edit out.changes)
    :place(position, entry) => if @is_ordering() and position == @history.order.size {
      @history.place(entry, edit out.changes)
      @send(:request(:stored(@history.order.size)), edit out)
    }
    :finalize(count) => @history.finalize(count, edit out.changes)
  }
}

fn Office.end_exchange_if_ready(edit self, edit out: Output) {
  proved require @is_leader() and not @is_ordering()

  if not @awaited.is_empty() { return }
  if @history.is_majority(@group.members) { @history.begin_era(@group.number, @group.members) }
  @send(:bulletin(:merged(@history)), edit out)
  if @is_ordering() { @finalize_stored(edit out) }
}

// The leader takes in an entry. During the exchange, the merged history will carry it to the rest.
fn Office.admit(edit self, entry: Entry, edit out: Output) {
  proved require @is_leader() and out.is_empty()

  if @history.colors.has(entry) { return }
  if @is_ordering() {
    @propose(entry, edit out)
  } else {
    @history.learn(entry, edit out.changes)
    if @awaited.is_empty() { @send(:bulletin(:share(entry)), edit out) }
  }
}

spec fn Office.will_propose(self, entry: Entry) -> Bool {
  @is_leader() and @is_ordering() and not @history.colors.has(entry)
}

// The members hear of the entry even if it's a notice that has to wait. If waiting notices follow
// it into the order, they get the whole order.
fn Office.propose(edit self, entry: Entry, edit out: Output) {
  proved require @will_propose(entry) and out.is_empty()
  claim @history.keeps(old @history) and @history.colors.has(entry)
  claim is_exact(out.changes, old @history.colors, @history.colors)
  claim every change in out.changes { change.to != :yellow }
  claim proposing.has_proposed(old self, entry, self, out.messages)

  position = @history.order.size
  @history.propose(entry, @group.members, edit out.changes)
  bulletin: Bulletin = match @history.order.size - position {
    0 => :share(entry)
    1 => :place(position, entry)
    else => :merged(@history)
  }

  spec proposed = @history
  @send(:bulletin(bulletin), edit out)
  @finalize_stored(edit out)
  prove proposing.has_proposed_as(old self, entry, proposed, self, out.messages)
}

pub fn Office.stored_by(self, member: OfficeId) -> Size { @stored.get(member) else 0 }

// How many places of the leader's order every member has stored.
fn Office.stored_by_all(self) -> Size {
  claim result <= @history.order.size
  claim every member in @group.members { member == @id or result <= @stored_by(member) }
  claim result == @history.order.size
    or any member in @group.members { member != @id and result == @stored_by(member) }

  var count = @history.order.size
  for member in @group.members {
    if member != @id { count = min(count, @stored_by(member)) }
  }

  count
}

// This is the only place where exhibit numbers are assigned. Everywhere else they're learned.
fn Office.finalize_stored(edit self, edit out: Output) {
  count = @stored_by_all()
  if count <= @history.green_count { return }
  @history.finalize(count, edit out.changes)
  @send(:bulletin(:finalize(count)), edit out)
}

fn Office.send(self, take body: Body, edit out: Output) {
  out.messages.push(Message { from: @id, group: @group.number, body })
}
