part of requests

spec fn filed_under(events: [Event], contacts: Contacts, key: Address, topic: Topic) -> [Event] {
  claim every event in result { events.has(event) and is_filed(event, contacts, key, topic) }
  claim every event in events {
    if is_filed(event, contacts, key, topic) { result.has(event) }
  }

  claim if is_in_order(events) { is_in_order(result) }

  last = events.last() else return []
  earlier = filed_under(events[..events.size - 1], contacts, key, topic)
  if is_filed(last, contacts, key, topic) { earlier + [last] } else { earlier }
}

spec fn is_filed(event: Event, contacts: Contacts, key: Address, topic: Topic) -> Bool {
  event.action is :request(choice) and choice.topic == topic and contacts.root(event.address) == key
}

// The requests that count for a topic are its own, and those that count for its parent.
proof fn counts_add_up(
  events: [Event],
  contacts: Contacts,
  key: Address,
  topic: Topic,
  since: Moment?,
) {
  claim events.count(event => is_open(event, contacts, key, topic, since))
    == filed_under(events, contacts, key, topic).count(event => not is_before(event, since))
      + if topic.above() is some(parent) {
        events.count(event => is_open(event, contacts, key, parent, since))
      } else {
        0
      }

  if topic.above() is some(parent) { topics.covering_goes_only_down(topic, parent) }

  if events.size > 0 {
    counts_add_up(events[..events.size - 1], contacts, key, topic, since)
  }
}

proof fn count_of_the_rest(sent: [Event], answered: Int, since: Moment?) {
  require 0 <= answered <= sent.size
  require every i, event in sent { is_before(event, since) == (i < answered) }
  claim sent.count(event => not is_before(event, since)) == sent.size - answered

  if sent.size > 0 {
    count_of_the_rest(sent[..sent.size - 1], min(answered, sent.size - 1), since)
  }
}
