// The answer for one address and one topic.
import ./consents { Consent }
import ./events { Event }

// A policy's `asking` can overrule `may_ask` here either way, so go by Decision.may_ask.
pub table Reason        | may_send: Bool | may_ask: Bool {
  consented             | true           | false
  unsubscribed          | false          | false
  bounced               | false          | false
  moved                 | false          | false
  awaiting_confirmation | false          | false
  expired               | false          | true
  unconfirmed           | false          | true
  no_consent            | false          | true
}

pub type HeldBack = too_many | too_soon

pub data Decision {
  reason: Reason,
  event: Event? = none,          // what justifies the answer; only no_consent has none
  confirmation: Event? = none,   // what confirmed that event, if it's a confirmed consent
  expires_at: Moment? = none,    // when a yes would turn into a no, if nothing more happened
  is_renewal_due: Bool = false,  // the yes ends soon, and no sign-up awaits confirmation
  held_back: HeldBack? = none,   // what forbids asking, where it would otherwise be allowed
  request: Event? = none,        // the request behind that
  wait_until: Moment? = none,    // when it's no longer too soon
}

pub spec fn Decision.has_no_hold(self) -> Bool {
  @held_back is none and @request is none and @wait_until is none
}

internal fn Decision.citing(reason: Reason, consent: Consent) -> Decision {
  Decision { reason, event: consent.event, confirmation: consent.confirmed?.by }
}

pub fn Decision.may_send(self) -> Bool { @reason.may_send }

// Returns whether the team may ask this address to sign up for this topic.
pub fn Decision.may_ask(self) -> Bool {
  (@reason.may_ask or @is_renewal_due) and @held_back is none
}
