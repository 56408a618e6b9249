// Folds a history up to one moment, and then answers for any address and topic.
import ./addresses { Address }
import ./consents { Consent, Status }
import ./decisions { Decision, Reason }
import ./events { Event }
import ./history { History }
import ./policy { Policy }
import ./topics { Topic }

pub type Snapshot {
  policy: read Policy,
  at: Moment,
  consents: Map<Address, List<Consent>>,  // oldest first
}

pub data UnknownTopic { topic: Topic }

pub UnknownTopic is Shown {
  fn text(self) -> Text { "the topic {@topic} isn't in the policy" }
}

pub fn Snapshot.new(history: History, at: Moment) -> Snapshot {
  events = history.until(at)
  consents = consents.collect(events, history.policy.confirm_within)
    .group_by(consent => consent.event.address)
  Snapshot { policy: history.policy, at, consents }
}

pub fn Snapshot.decide(self, address: Address, topic: Topic) -> Decision {
  if not @policy.has(topic) { fail UnknownTopic { topic } }

  held = @consents.get(address) else return Decision { reason: :no_consent }
  for status in Status.all {
    newest = held.last_where(
      consent => consent.topic.covers(topic) and consent.status(@policy, topic, @at) == status
    )
    if newest is some(consent) { return Decision.citing(reason_for(status), consent) }
  }

  Decision { reason: :no_consent }
}

table reason_for(status: Status) -> Reason {
  :live        => :consented
  :pending     => :awaiting_confirmation
  :expired     => :expired
  :unconfirmed => :unconfirmed
}
