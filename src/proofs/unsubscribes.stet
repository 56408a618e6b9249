part of unsubscribes

spec fn are_newest(newest: Map<Address, Consent>, consents: [Consent], contacts: Contacts) -> Bool {
  (every key, consent in newest {
    consents.has(consent) and consent.is_opt_in() and key_of(consent, contacts) == key
  })
    and every consent in consents {
      if consent.is_opt_in() {
        newest.get(key_of(consent, contacts)) is some(kept)
          and not precedes(kept.event, consent.event)
      }
    }
}

proof fn newer_opt_in_lifts_too(exit: Event, older: Consent, newer: Consent, contacts: Contacts) {
  require is_lifted_by(exit, older, contacts), newer.is_opt_in()
  require key_of(older, contacts) == key_of(newer, contacts), not precedes(newer.event, older.event)
  claim is_lifted_by(exit, newer, contacts)

  contacts.keys_catch_up(exit.address, older.event, newer.event)
  contacts.keys_catch_up(newer.event.address, newer.event, newer.event)
}
