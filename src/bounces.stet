// A bounce is about a mailbox and not a person, so it stays with its address.
import ./addresses { Address }
import ./consents { Consent }
import ./events { Event }

// A later sign-up for any topic ends a bounce, once it's confirmed, since the mailbox works again.
pub data Bounce { event: read Event, has_ended: Bool = false }

// Each address that has hard-bounced is here with its latest bounce, and no other address is.
pub spec fn are_latest(bounces: Map<Address, Bounce>, events: [Event]) -> Bool {
  (every event in events {
    if event.action is :hard_bounce {
      bounces.get(event.address) is some(last) and last.event.at >= event.at
    }
  })
    and every address, last in bounces {
      events.has(last.event) and last.event.action is :hard_bounce and last.event.address == address
    }
}

// Returns each address's latest hard bounce, and whether it has ended.
pub fn collect(events: [read Event], consents: [Consent]) -> Map<Address, Bounce> {
  from events
  claim are_latest(result, events)
  claim every address, bounce in result {
    bounce.has_ended == any consent in consents {
      consent.event.address == address and consent.is_opt_in_after(bounce.event)
    }
  }

  var latest = latest_hard_bounces(events)
  for consent in consents {
    edit bounce = latest.get(consent.event.address) else continue
    if consent.is_opt_in_after(bounce.event) { bounce.has_ended = true }
  }

  latest
}

fn latest_hard_bounces(events: [read Event]) -> Map<Address, Bounce> {
  claim are_latest(result, events)
  claim every _, bounce in result { not bounce.has_ended }

  var latest = Map<Address, Bounce>()
  for event in events {
    if event.action is not :hard_bounce { continue }
    if latest.get(event.address) is some(other) and other.event.at > event.at { continue }
    latest[event.address] = Bounce { event }
  }

  latest
}
