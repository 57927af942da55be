// An action is one call of an office's handlers on the simulated links, where a group's messages
// arrive in order and aren't lost.
import ../cluster { Cluster }
import ../links { Links }
import ../mail { Mail, writes_to }
import ../office { Message, Office }
import ../office_id { OfficeId }
import ./facts { Fact, does_its_part, is_ready_for, knows, owes, takes_in, tells }
import ./precedence

// The office knows the fact, or will once it has read these messages.
pub spec fn will_know(office: Office, inbox: [Message], fact: Fact) -> Bool {
  opaque
  knows(office, fact) or any message in inbox {
    message.group == office.group.number and tells(message, fact)
  }
}

// The message is about this one entry or place.
pub spec fn is_about(message: Message, subject: Fact) -> Bool {
  match (subject, message.body) {
    (:entry(entry), :request(:submit(named)) | :bulletin(:share(named) | :place(_, named))) =>
      named == entry
    (:places(count), :bulletin(:place(position, _))) => count == position + 1
    else => false
  }
}

// The office will know the fact by the time that it reads of the subject.
pub spec fn will_know_first(office: Office, inbox: [Message], fact: Fact, subject: Fact) -> Bool {
  opaque
  every at, message in inbox {
    if message.group == office.group.number and is_about(message, subject) {
      will_know(office, inbox[..at], fact)
    }
  }
}

// What the cluster's own claims say of who is in which group.
pub spec fn is_well_placed(offices: [Office]) -> Bool {
  opaque
  every id, office in offices {
    office.id == id
      and (every member in office.group.members { member < offices.size })
      and (every other in offices {
        if other.group.number == office.group.number { identical(other.group, office.group) }
      })
      and every member in office.group.members {
        not office.is_leader()
          or office.awaited.has(member)
          or offices[member].group.number >= office.group.number
      }
  }
}

pub proof fn cluster_is_well_placed(cluster: Cluster) {
  claim is_well_placed(cluster.offices)

  prove every office in cluster.offices { cluster.world().is_sound_office(office) }
}

// A message that has been sent is acted on, unless it's a place that would leave a gap.
pub proof fn is_ready_if_in_time(cluster: Cluster, id: OfficeId, message: Message) {
  require id < cluster.offices.size, cluster.has_sent(message)

  spec office = cluster.offices[id]

  require message.group == office.group.number, (message.body is :request(_)) == office.is_leader()
  require if message.body is :bulletin(:place(position, _)) { knows(office, :places(position)) }

  claim is_ready_for(office, message)

  spec world = cluster.world()
  prove world.is_sound_office(office) and world.is_sound_message(message)
  prove precedence.is_true_report(world, message)
  if office.is_leader() { prove precedence.has_gathered(world, office) }
}

pub spec data Action {
  past: List<Office>,
  past_mail: Mail,
  id: OfficeId,
  heard: Message?,
  sent: List<Message>,
  now: List<Office>,
  mail: Mail,
}

pub spec fn Action.of(
  past: Links,
  id: OfficeId,
  heard: Message?,
  sent: List<Message>,
  cluster: Cluster,
  mail: Mail,
) -> Action {
  Action {
    past: past.cluster.offices,
    past_mail: past.mail,
    id,
    heard,
    sent,
    now: cluster.offices,
    mail,
  }
}

pub spec fn Action.before(self) -> Office {
  require @id < @past.size

  @past[@id]
}

pub spec fn Action.after(self) -> Office {
  require @id < @now.size

  @now[@id]
}

pub spec fn Action.has_moved(self) -> Bool {
  @id < @past.size and @id < @now.size and @after().group.number > @before().group.number
}

// The office has read its next message, or registered an entry, or joined a group that its leader
// has reached. Only then does it lose any messages. What it sent is behind all that was waiting.
pub spec fn Action.is_lawful(self) -> Bool {
  @id < @past.size
    and @now.size == @past.size
    and is_well_placed(@past)
    and is_well_placed(@now)
    and does_its_part(@before(), @heard, @after(), @sent)
    and (every id in 0..@past.size {
      id == @id
        or (identical(@now[id], @past[id])
          and identical(
            @mail.waiting(id),
            @past_mail.waiting(id) + if writes_to(@after(), id) { @sent } else { [] },
          ))
    })
    and if @has_moved() {
      @heard is none
        and @mail.waiting(@id).is_empty()
        and @now[@after().group.leader].group.number >= @after().group.number
    } else {
      identical(@after().group, @before().group)
        and if @heard is some(message) {
          identical([message] + @mail.waiting(@id), @past_mail.waiting(@id))
            and (message.group != @before().group.number or takes_in(message, @after()))
        } else {
          identical(@mail.waiting(@id), @past_mail.waiting(@id))
        }
    }
}

// What an office was going to know, it still will, unless it has left the group.
pub proof fn Action.loses_nothing(self, id: OfficeId, fact: Fact) {
  require @is_lawful(), id < @past.size, id != @id or not @has_moved()
  require will_know(@past[id], @past_mail.waiting(id), fact)
  claim will_know(@now[id], @mail.waiting(id), fact)
}

proof fn reading_keeps_order(
  before: Office,
  heard: Message,
  after: Office,
  unread: [Message],
  fact: Fact,
  subject: Fact,
) {
  require will_know_first(before, [heard] + unread, fact, subject),
    after.group.number == before.group.number
  require if will_know(before, [heard], fact) { knows(after, fact) }
  claim will_know_first(after, unread, fact, subject)
}

// A message arrives after word of all that its sender already owed.
pub proof fn Action.keeps_order(self, id: OfficeId, fact: Fact, subject: Fact) {
  require @is_lawful(), id < @past.size
  require will_know_first(@past[id], @past_mail.waiting(id), fact, subject)
  require every message in @sent {
    message.group == @after().group.number
      and (not is_about(message, subject) or (not @has_moved() and owes(@before(), fact)))
  }

  require if writes_to(@before(), id)
      and @past[id].group.number == @before().group.number
      and owes(@before(), fact) {
    will_know(@past[id], @past_mail.waiting(id), fact)
  }

  claim will_know_first(@now[id], @mail.waiting(id), fact, subject)

  if id == @id and @heard is some(message) {
    reading_keeps_order(@before(), message, @after(), @mail.waiting(@id), fact, subject)
  }
}
