// Which of a person's unsubscribes still stand, given the consents that an address holds.
import ./addresses { Address }
import ./consents { Consent }
import ./contacts { Contacts, forever }
import ./events { Event }
import ./trails { Bonds }

// The consent is a later opt-in, from an address that had the same key at the time.
pub spec fn is_ended_by(unsubscribe: Event, consent: Consent, contacts: Contacts) -> Bool {
  consent.is_opt_in_after(unsubscribe)
    and contacts.root_before(unsubscribe.address, unsubscribe.at, consent.event)
      == contacts.root_before(consent.event.address, unsubscribe.at, consent.event)
}

pub spec fn is_ended_by_any(unsubscribe: Event, consents: [Consent], contacts: Contacts) -> Bool {
  any consent in consents { is_ended_by(unsubscribe, consent, contacts) }
}

// Returns the last of these unsubscribes that still binds, or that none of the consents has ended.
pub fn last_standing(
  unsubscribes: [read Event],
  consents: [Consent],
  contacts: Contacts,
  bonds: Bonds,
) -> read Event? {
  from unsubscribes
  claim if result is some(unsubscribe) {
    unsubscribes.has(unsubscribe)
      and (bonds.has(unsubscribe) or not is_ended_by_any(unsubscribe, consents, contacts))
  }

  claim if result is none {
    every unsubscribe in unsubscribes {
      not bonds.has(unsubscribe) and is_ended_by_any(unsubscribe, consents, contacts)
    }
  }

  newest = newest_opt_ins(consents, contacts)
  for unsubscribe in reverse unsubscribes {
    if bonds.has(unsubscribe) or not any_ends(unsubscribe, consents, newest, contacts) {
      return unsubscribe
    }
  }

  none
}

fn any_ends(
  unsubscribe: Event,
  consents: [Consent],
  newest: Map<Address, Consent>,
  contacts: Contacts,
) -> Bool {
  proved require every _, consent in newest { consents.has(consent) }
  claim result == is_ended_by_any(unsubscribe, consents, contacts)

  // Unless it takes an undone move, one of the address's few keys has an opt-in that ends it.
  for key in contacts.keys(unsubscribe.address) {
    if newest.get(key) is some(consent) and ends(consent, unsubscribe, contacts) { return true }
  }

  for consent in reverse consents {
    if ends(consent, unsubscribe, contacts) { return true }
  }

  false
}

// Returns the newest confirmed sign-up for each key that a contact had when it signed up. That one
// ends whatever the older ones do.
fn newest_opt_ins(consents: [Consent], contacts: Contacts) -> Map<Address, Consent> {
  from consents
  claim every _, consent in result { consents.has(consent) }

  var newest = Map<Address, Consent>()
  for consent in consents {
    if not consent.is_opt_in() { continue }
    key = contacts.key_before(consent.event.address, forever, consent.event)
    if newest.get(key) is some(other) and consent.event.is_before(other.event) { continue }
    newest[key] = consent
  }

  newest
}

// Returns whether this consent is the person opting in again, which ends the unsubscribe. If the
// two addresses were only joined afterward, it would be the joining that ended it, so it stands.
fn ends(consent: Consent, unsubscribe: Event, contacts: Contacts) -> Bool {
  claim result == is_ended_by(unsubscribe, consent, contacts)

  consent.is_opt_in_after(unsubscribe) and contacts.had_reached(unsubscribe, consent.event)
}
