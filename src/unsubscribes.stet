// Which of a person's unsubscribes still stand, given the consents that an address holds.
import ./addresses { Address }
import ./consents { Consent }
import ./contacts { Contacts, forever }
import ./events { Event }
import ./trails { Bonds }

// The consent is a later opt-in, from an address that had the same key at the time.
pub spec fn is_lifted_by(exit: Event, consent: Consent, contacts: Contacts) -> Bool {
  consent.is_opt_in_after(exit)
    and contacts.root_before(exit.address, exit.at, consent.event)
      == contacts.root_before(consent.event.address, exit.at, consent.event)
}

pub spec fn is_lifted(exit: Event, consents: [Consent], contacts: Contacts) -> Bool {
  any consent in consents { is_lifted_by(exit, consent, contacts) }
}

// Returns the last of these unsubscribes that still binds, or that none of the consents has ended.
pub fn last_standing(
  exits: [read Event],
  consents: [Consent],
  contacts: Contacts,
  bonds: Bonds,
) -> read Event? {
  from exits
  claim if result is some(exit) {
    exits.has(exit) and (bonds.has(exit) or not is_lifted(exit, consents, contacts))
  }

  claim if result is none {
    every exit in exits { not bonds.has(exit) and is_lifted(exit, consents, contacts) }
  }

  newest = newest_opt_ins(consents, contacts)
  for exit in reverse exits {
    if bonds.has(exit) or not has_ended(exit, consents, newest, contacts) { return exit }
  }

  none
}

fn has_ended(
  exit: Event,
  consents: [Consent],
  newest: Map<Address, Consent>,
  contacts: Contacts,
) -> Bool {
  proved require every _, consent in newest { consents.has(consent) }
  claim result == is_lifted(exit, consents, contacts)

  // Unless it takes an undone move, one of the exit's few keys has an opt-in that lifts it.
  for key in contacts.keys(exit.address) {
    if newest.get(key) is some(consent) and lifts(consent, exit, contacts) { return true }
  }

  for consent in reverse consents {
    if lifts(consent, exit, contacts) { return true }
  }

  false
}

// Returns the newest confirmed sign-up for each key that a contact had when it signed up. That one
// lifts whatever the older ones do.
fn newest_opt_ins(consents: [Consent], contacts: Contacts) -> Map<Address, Consent> {
  from consents
  claim every _, consent in result { consents.has(consent) }

  var newest = Map<Address, Consent>()
  for consent in consents {
    if not consent.is_opt_in() { continue }
    key = contacts.key_before(consent.event.address, forever, consent.event)
    if newest.get(key) is some(other) and consent.event.is_before(other.event) { continue }
    newest[key] = consent
  }

  newest
}

// Returns whether this consent is the person opting in again, which ends the unsubscribe. If the
// two addresses were only joined afterward, it would be the joining that ended it, so it stands.
fn lifts(consent: Consent, exit: Event, contacts: Contacts) -> Bool {
  claim result == is_lifted_by(exit, consent, contacts)

  consent.is_opt_in_after(exit) and contacts.had_reached(exit, consent.event)
}
