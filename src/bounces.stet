// A bounce is about a mailbox and not a person, so it stays with its address.
import ./addresses { Address }
import ./consents { Consent }
import ./events { Event }

// Returns the latest hard bounce of each address that hasn't been shown to work since. A later
// sign-up for any topic shows that, once it's confirmed.
pub fn standing(events: [Event], consents: [Consent]) -> Map<Address, read Event> {
  from events
  claim every bounce in events {
    if bounce.action is :hard_bounce and not result.has(bounce.address) {
      any consent in consents {
        consent.event.address == bounce.address and consent.is_opt_in_after(bounce)
      }
    }
  }

  claim every address, bounce in result {
    events.has(bounce)
      and bounce.action is :hard_bounce
      and bounce.address == address
      and every consent in consents {
        not (consent.event.address == address and consent.is_opt_in_after(bounce))
      }
  }

  var latest = latest_hard_bounces(events)
  for consent in consents {
    address = consent.event.address
    if latest.get(address) is some(bounce) and consent.is_opt_in_after(bounce) {
      _ = latest.swap_remove(address)
    }
  }

  latest
}

fn latest_hard_bounces(events: [Event]) -> Map<Address, read Event> {
  claim every bounce in events {
    if bounce.action is :hard_bounce {
      result.get(bounce.address) is some(last) and last.at >= bounce.at
    }
  }

  claim every address, bounce in result {
    events.has(bounce) and bounce.action is :hard_bounce and bounce.address == address
  }

  var latest = Map<Address, read Event>()
  for event in events {
    if event.action is not :hard_bounce { continue }
    if latest.get(event.address) is some(other) and other.at > event.at { continue }
    latest[event.address] = event
  }

  latest
}
