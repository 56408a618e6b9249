// The requests to sign up that each person was sent, under their contact's key.
import ./addresses { Address }
import ./contacts { Contacts }
import ./events { Event }

pub type Requests { latest: Map<Address, read Event> = Map() }

// The events have to be in order.
pub fn Requests.new(events: [Event], contacts: Contacts) -> Requests {
  from events

  var requests = Requests {}
  for event in events {
    if event.action is :request(_) { requests.latest[contacts.key(event.address)] = event }
  }

  requests
}

// Returns the contact's latest request, on any topic.
pub fn Requests.latest_to(self, key: Address) -> read Event? { @latest.get(key) }
