// A bounce is about a mailbox and not a person, so it stays with its address.
import ./addresses { Address }
import ./consents { Consent }
import ./events { Event }

// Returns the latest hard bounce of each address that hasn't been shown to work since. A later
// sign-up for any topic shows that, once it's confirmed.
pub fn standing(events: [Event], consents: [Consent]) -> Map<Address, read Event> {
  from events

  var latest = Map<Address, read Event>()
  for event in events {
    if event.action is :hard_bounce { latest[event.address] = event }
  }

  for consent in consents {
    address = consent.event.address
    if latest.get(address) is some(bounce) and consent.is_opt_in_after(bounce) {
      _ = latest.swap_remove(address)
    }
  }

  latest
}
