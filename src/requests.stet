// The requests to sign up that each person was sent, under their contact's key. They're filed by
// topic, so that an answer never has to read them all, however many addresses share them.
import ./addresses { Address }
import ./contacts { Contacts }
import ./events { Event }
import ./topics { Topic }

pub type Requests {
  latest: Map<Address, read Event> = Map(),
  by_topic: Map<(Address, Topic), List<read Event>> = Map(),  // oldest first
}

// The events have to be in order.
pub fn Requests.new(events: [Event], contacts: Contacts) -> Requests {
  from events

  var requests = Requests {}
  for event in events {
    :request(choice) = event.action else continue
    key = contacts.key(event.address)
    requests.latest[key] = event
    requests.by_topic.get_or_insert((key, choice.topic), []).push(event)
  }

  requests
}

// Returns the contact's latest request, on any topic.
pub fn Requests.latest_to(self, key: Address) -> read Event? { @latest.get(key) }

pub data Tally { count: Int = 0, latest: read Event? = none }

// Counts the contact's requests for this topic or one above it, but not those before their opt-in.
pub fn Requests.unanswered(self, key: Address, topic: Topic, opted_in_at: Moment?) -> Tally {
  from self

  above = if topic.parent() is some(parent) {
    @unanswered(key, parent, opted_in_at)
  } else {
    Tally {}
  }

  sent = @by_topic.get((key, topic)) else return above
  answered = sent.partition_point(request => opted_in_at is some(at) and request.at < at)
  last = sent[answered..].last() else return above
  is_above_later = above.latest is some(other) and (other.at, other.id[..]) > (last.at, last.id[..])
  Tally {
    count: above.count + (sent.size - answered),
    latest: if is_above_later { above.latest } else { last },
  }
}
