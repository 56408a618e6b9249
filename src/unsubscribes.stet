// Files the unsubscribes, and finds those that stand for one address and topic. This is the whole
// rule, in which an opt-in is a confirmed sign-up.
//
// 1. The unsubscribe has to be from that topic or one above it, and to reach the address. It
//    reaches every address that moves have joined to its own, unless they were undone before its
//    date. Contacts answers that.
//
// It then stands until it has ended, which takes all three of these:
//
// 2. The address holds an opt-in to the topic or one above it. Moves says which it holds.
// 3. That opt-in is later than the unsubscribe, and was made at an address that the unsubscribe
//    had already reached. Contacts answers that too.
// 4. The unsubscribe doesn't bind whoever has the address. It binds anybody who could have made it
//    until they opt in themselves, so that a move can't bring them another contact's opt-in to end
//    it. Trails says which unsubscribes bind them, as Bonds.
//
// The claims say the same from the events alone, in Snapshot.is_unsubscribe_for and has_ended.
import ./addresses { Address }
import ./consents { Consent }
import ./contacts { Contacts }
import ./events { Event }
import ./history { is_in_order }
import ./moments { last_moment }
import ./topics { Topic }
import ./trails { Bonds }

// Each list is oldest first.
pub type Unsubscribes { by_key: Map<Address, List<read Event>> = Map() }

// Each unsubscribe is filed under the key that its address has for the unsubscribe's own date.
pub spec fn Unsubscribes.agrees_with(self, events: [Event], contacts: Contacts) -> Bool {
  (every event in events {
    if event.action is :unsubscribe(_) {
      @by_key.get(contacts.root(event.address, event.at)) is some(filed) and filed.has(event)
    }
  })
    and every key, filed in @by_key {
      is_in_order(filed) and every event in filed {
        events.has(event) and contacts.root(event.address, event.at) == key
      }
    }
}

pub fn Unsubscribes.new(events: [read Event], contacts: Contacts) -> Unsubscribes {
  from events
  proved require is_in_order(events)
  claim result.agrees_with(events, contacts)

  var unsubscribes = Unsubscribes {}
  for done, event in events {
    invariant unsubscribes.agrees_with(events[..done], contacts)

    if event.action is :unsubscribe(_) {
      unsubscribes.by_key.get_or_insert(contacts.key(event.address, event.at), []).push(event)
    }
  }

  unsubscribes
}

// Returns those that reach the address, for this topic or one above it, oldest first. One reaches
// all of a person's addresses, even if it came from a link in an old mail.
pub fn Unsubscribes.reaching(
  self,
  contacts: Contacts,
  address: Address,
  topic: Topic,
  events: ProofOnly<[Event]>,
) -> List<read Event> {
  from self
  proved require @agrees_with(events, contacts)
  claim every event in result {
    events.has(event) and event.leaves(topic) and contacts.shares(event, address)
  }

  claim every event in events {
    if event.leaves(topic) and contacts.shares(event, address) { result.has(event) }
  }

  var found = List<read Event>()
  filings = contacts.filings(address)
  for done, filing in filings {
    invariant every event in events {
      if event.leaves(topic) and any earlier in filings[..done] { contacts.is_in(event, earlier) } {
        found.has(event)
      }
    }

    filed = @by_key.get(filing.key) else continue
    count = filed.partition_point(event => event.at <= filing.until)
    found.append(filed[..count].filter(event => event.leaves(topic)))
  }

  found
}

// The consent is a later opt-in, from an address that had the same key at the time.
pub spec fn is_ended_by(unsubscribe: Event, consent: Consent, contacts: Contacts) -> Bool {
  consent.is_opt_in_after(unsubscribe)
    and contacts.root_before(unsubscribe.address, unsubscribe.at, consent.event)
      == contacts.root_before(consent.event.address, unsubscribe.at, consent.event)
}

pub spec fn is_ended_by_any(unsubscribe: Event, consents: [Consent], contacts: Contacts) -> Bool {
  any consent in consents { is_ended_by(unsubscribe, consent, contacts) }
}

// Returns the last that stands, of the unsubscribes that reach an address. The consents are those
// that it holds for the topic, and the bonds are its holder's.
pub fn last_standing(
  unsubscribes: [read Event],
  consents: [Consent],
  contacts: Contacts,
  bonds: Bonds,
) -> read Event? {
  from unsubscribes
  claim if result is some(unsubscribe) {
    unsubscribes.has(unsubscribe)
      and (bonds.has(unsubscribe) or not is_ended_by_any(unsubscribe, consents, contacts))
  }

  claim if result is none {
    every unsubscribe in unsubscribes {
      not bonds.has(unsubscribe) and is_ended_by_any(unsubscribe, consents, contacts)
    }
  }

  newest = newest_opt_ins(consents, contacts)
  for unsubscribe in reverse unsubscribes {
    if bonds.has(unsubscribe) or not any_ends(unsubscribe, consents, newest, contacts) {
      return unsubscribe
    }
  }

  none
}

// Returns whether any of the consents ends the unsubscribe, leaving aside whom it binds.
fn any_ends(
  unsubscribe: Event,
  consents: [Consent],
  newest: Map<Address, Consent>,
  contacts: Contacts,
) -> Bool {
  proved require every _, consent in newest { consents.has(consent) }
  claim result == is_ended_by_any(unsubscribe, consents, contacts)

  // This first search is only for speed, and the second gives the same answer without it. It spares
  // reading every consent for each unsubscribe, since an address has had only a few keys. It can
  // miss an opt-in that the unsubscribe only reached by a move that's been undone.
  for key in contacts.keys(unsubscribe.address) {
    if newest.get(key) is some(consent) and ends(consent, unsubscribe, contacts) { return true }
  }

  for consent in reverse consents {
    if ends(consent, unsubscribe, contacts) { return true }
  }

  false
}

// Returns the newest confirmed sign-up for each key that a contact had when it signed up. That one
// ends whatever the older ones do.
fn newest_opt_ins(consents: [Consent], contacts: Contacts) -> Map<Address, Consent> {
  from consents
  claim every _, consent in result { consents.has(consent) }

  var newest = Map<Address, Consent>()
  for consent in consents {
    if not consent.is_opt_in() { continue }
    key = contacts.key_before(consent.event.address, last_moment, consent.event)
    if newest.get(key) is some(other) and consent.event.is_before(other.event) { continue }
    newest[key] = consent
  }

  newest
}

// Returns whether this consent is the person opting in again, which ends the unsubscribe. If the
// two addresses were only joined afterward, it would be the joining that ended it, so it stands.
fn ends(consent: Consent, unsubscribe: Event, contacts: Contacts) -> Bool {
  claim result == is_ended_by(unsubscribe, consent, contacts)

  consent.is_opt_in_after(unsubscribe) and contacts.had_reached(unsubscribe, consent.event)
}
