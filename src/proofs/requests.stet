part of requests

// With no topic, this has the requests on every topic.
spec fn filed_under(events: [Event], contacts: Contacts, key: Address, topic: Topic?) -> [Event] {
  claim every event in result { events.has(event) and is_filed(event, contacts, key, topic) }
  claim every event in events {
    if is_filed(event, contacts, key, topic) { result.has(event) }
  }

  claim if is_in_order(events) { is_in_order(result) }

  last = events.last() else return []
  earlier = filed_under(events[..events.size - 1], contacts, key, topic)
  if is_filed(last, contacts, key, topic) { earlier + [last] } else { earlier }
}

spec fn is_filed(event: Event, contacts: Contacts, key: Address, topic: Topic?) -> Bool {
  event.action is :request(choice)
    and (topic is none or topic == choice.topic)
    and contacts.root(event.address, event.at) == key
}
