// Which of a person's unsubscribes still stand, given the consents that an address holds.
part proofs/unsubscribes

import ./addresses { Address }
import ./consents { Consent }
import ./contacts { Contacts }
import ./events { Event }
import ./history { precedes }
import ./trails { Bonds }

pub spec fn key_of(consent: Consent, contacts: Contacts) -> Address {
  contacts.root_before(consent.event.address, consent.event)
}

// The consent is a later opt-in, from an address that had the same key at the time.
pub spec fn is_lifted_by(exit: Event, consent: Consent, contacts: Contacts) -> Bool {
  consent.is_opt_in_after(exit)
    and contacts.root_before(exit.address, consent.event) == key_of(consent, contacts)
}

pub spec fn is_lifted(exit: Event, consents: [Consent], contacts: Contacts) -> Bool {
  any consent in consents { is_lifted_by(exit, consent, contacts) }
}

// Returns the last of these unsubscribes that still binds, or that none of the consents has ended.
pub fn last_standing(
  exits: [read Event],
  consents: [Consent],
  contacts: Contacts,
  bonds: Bonds,
) -> read Event? {
  from exits
  claim if result is some(exit) {
    exits.has(exit) and (bonds.has(exit) or not is_lifted(exit, consents, contacts))
  }

  claim if result is none {
    every exit in exits { not bonds.has(exit) and is_lifted(exit, consents, contacts) }
  }

  newest = newest_opt_ins(consents, contacts)
  for exit in reverse exits {
    if bonds.has(exit) { return exit }

    // Only an opt-in that was made under one of the exit's own keys can lift it, and those are few.
    keys = contacts.keys(exit.address)
    has_ended = keys.any(key => newest.get(key) is some(consent) and lifts(consent, exit, contacts))
    prove every consent in consents {
      if is_lifted_by(exit, consent, contacts) { has_ended }
    } by {
      newer_opt_in_lifts_too(exit, consent, newest[key_of(consent, contacts)], contacts)
    }

    if not has_ended { return exit }
  }

  none
}

// Returns the newest confirmed sign-up for each key that a contact had when it signed up. That one
// lifts whatever the older ones do.
fn newest_opt_ins(consents: [Consent], contacts: Contacts) -> Map<Address, Consent> {
  from consents
  claim are_newest(result, consents, contacts)

  var newest = Map<Address, Consent>()
  for consent in consents {
    if not consent.is_opt_in() { continue }
    key = contacts.key_before(consent.event.address, consent.event)
    if newest.get(key) is some(other) and consent.event.is_before(other.event) { continue }
    newest[key] = consent
  }

  newest
}

// Returns whether this consent is the person opting in again, which ends the unsubscribe. If the
// two addresses were only joined afterward, it would be the joining that ended it, so it stands.
fn lifts(consent: Consent, exit: Event, contacts: Contacts) -> Bool {
  claim result == is_lifted_by(exit, consent, contacts)

  consent.is_opt_in_after(exit)
    and contacts.were_one_before(consent.event.address, exit.address, consent.event)
}
