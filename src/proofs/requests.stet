part of requests

// With no topic, this has the requests on every topic.
spec fn filed_under(events: [Event], contacts: Contacts, key: Address, topic: Topic?) -> [Event] {
  claim every event in result { events.has(event) and is_filed(event, contacts, key, topic) }
  claim every event in events {
    if is_filed(event, contacts, key, topic) { result.has(event) }
  }

  claim if is_in_order(events) { is_in_order(result) }

  last = events.last() else return []
  earlier = filed_under(events[..events.size - 1], contacts, key, topic)
  if is_filed(last, contacts, key, topic) { earlier + [last] } else { earlier }
}

spec fn is_filed(event: Event, contacts: Contacts, key: Address, topic: Topic?) -> Bool {
  event.action is :request(choice)
    and (topic is none or topic == choice.topic)
    and contacts.root(event.address, event.at) == key
}

spec fn is_between(event: Event, since: Moment?, until: Moment) -> Bool {
  not is_before(event, since) and event.at <= until
}

spec fn is_open_under(
  event: Event,
  contacts: Contacts,
  key: Address,
  topic: Topic,
  since: Moment?,
  until: Moment,
) -> Bool {
  is_filed(event, contacts, key, none)
    and asks_about(event, topic)
    and is_between(event, since, until)
}

// The requests that count for a topic are its own, and those that count for its parent.
proof fn topics_add_up(
  events: [Event],
  contacts: Contacts,
  key: Address,
  topic: Topic,
  since: Moment?,
  until: Moment,
) {
  claim events.count(event => is_open_under(event, contacts, key, topic, since, until))
    == filed_under(events, contacts, key, topic).count(event => is_between(event, since, until))
      + if topic.above() is some(parent) {
        events.count(event => is_open_under(event, contacts, key, parent, since, until))
      } else {
        0
      }

  if topic.above() is some(parent) { topics.covering_goes_only_down(topic, parent) }

  if events.size > 0 {
    topics_add_up(events[..events.size - 1], contacts, key, topic, since, until)
  }
}

// The requests that reach an address are its key's, and those that reached the key before an undo.
proof fn keys_add_up(
  events: [Event],
  contacts: Contacts,
  address: Address,
  topic: Topic,
  since: Moment?,
  until: Moment,
  undone_at: Moment?,
) {
  spec key = contacts.root(address, until)

  require every date: Moment {
    (contacts.root(key, date) != key) == (undone_at is some(at) and date <= at)
  }

  claim events.count(event => is_open(event, contacts, address, topic, since, until))
    == events.count(event => is_open_under(event, contacts, key, topic, since, until))
      + if undone_at is some(at) {
        events.count(event => is_open(event, contacts, key, topic, since, at))
      } else {
        0
      }

  contacts.earlier_dates_share_more(address, until)
  if events.size > 0 {
    keys_add_up(events[..events.size - 1], contacts, address, topic, since, until, undone_at)
  }
}

proof fn count_of_a_run(sent: [Event], start: Int, end: Int, since: Moment?, until: Moment) {
  require 0 <= start <= end <= sent.size
  require every i, event in sent { is_between(event, since, until) == (start <= i < end) }
  claim sent.count(event => is_between(event, since, until)) == end - start

  if sent.size > 0 {
    last = sent.size - 1
    count_of_a_run(sent[..last], min(start, last), min(end, last), since, until)
  }
}
