// A consent is a recorded wish to get a topic, together with whatever confirmed it.
import ./events { Event }
import ./history { is_in_order }
import ./policy { Policy }
import ./rules/promises { confirmed_at, is_confirmed, is_unconfirmed_before, wanted_topic }
import ./topics { Topic }

pub data Consent { event: read Event, topic: read Topic, confirmed: Confirmed? }

// An import is its own confirmation, if it says when the person confirmed.
pub data Confirmed { at: Moment, by: read Event }

pub type Status = live | pending | expired | unconfirmed

// Everything that the consent says is borne out by these events, and it overlooks no confirmation.
pub spec fn Consent.is_recorded(self, events: [Event], confirm_within: Duration) -> Bool {
  events.has(@event) and wanted_topic(@event) == @topic and match @confirmed {
    some(confirmed) => events.has(confirmed.by)
      and confirmed_at(@event, confirmed.by, confirm_within) == confirmed.at
      and is_unconfirmed_before(@event, confirmed.at, events, confirm_within)
    none => not is_confirmed(@event, events, confirm_within)
  }
}

// There's a consent for each sign-up and import, and for nothing else.
pub spec fn are_all_of(consents: [Consent], events: [Event], confirm_within: Duration) -> Bool {
  (every consent in consents { consent.is_recorded(events, confirm_within) })
    and every event in events {
      if wanted_topic(event) is not none {
        any consent in consents { consent.event == event }
      }
    }
}

// Returns a consent for each sign-up and import, in the order of the events.
pub fn collect(events: [read Event], confirm_within: Duration) -> List<Consent> {
  proved require is_in_order(events)
  claim are_all_of(result, events, confirm_within)

  confirmations = group_confirmations(events)
  var consents = List<Consent>()
  for event in events {
    invariant every consent in consents { consent.is_recorded(events, confirm_within) }

    match event.action {
      :sign_up(choice) => {
        // Only the first confirmation counts, so following the link again doesn't renew anything.
        by = confirmations.get(event.id)?.first_where(reply => {
          reply.confirms(event) and 0s <= reply.at - event.at < confirm_within
        })

        confirmed = by.map(reply => Confirmed { at: reply.at, by: reply })
        consents.push(Consent { event, topic: choice.topic, confirmed })
      }
      :imported(record) => {
        // The lifetime runs from the original confirmation, so an import can't renew it.
        confirmed = record.confirmed_at.map(at => Confirmed { at, by: event })
        consents.push(Consent { event, topic: record.topic, confirmed })
      }
      else => {}
    }
  }

  consents
}

// Groups the confirmations by the id of their sign-up.
fn group_confirmations(events: [read Event]) -> Map<Str, List<read Event>> {
  proved require is_in_order(events)
  claim every _, replies in result {
    every reply in replies { events.has(reply) }
  }

  claim every _, replies in result {
    every j in 0..replies.size {
      every i in 0..j { replies[i].at <= replies[j].at }
    }
  }

  claim every event in events {
    if event.action is :confirm(confirmation) {
      result.get(confirmation.sign_up) is some(replies) and replies.has(event)
    }
  }

  var groups = Map<Str, List<read Event>>()
  for event in events {
    if event.action is :confirm(confirmation) {
      groups.get_or_insert(confirmation.sign_up, []).push(event)
    }
  }

  groups
}

// Returns the consent's status for `topic`, which is its own topic or one beneath that.
pub fn Consent.status(self, policy: Policy, topic: Topic, now: Moment) -> Status {
  time_left = @time_left(policy, topic, now) else {
    can_be_confirmed = @event.action is :sign_up(_) and now - @event.at < policy.confirm_within
    return if can_be_confirmed { :pending } else { :unconfirmed }
  }

  if time_left > 0s { :live } else { :expired }
}

// Returns how long the consent still lasts for `topic`, or none if it isn't confirmed. The shorter
// of the two lifetimes applies, so a broad consent can't outlast a strict topic's limit or its own.
pub fn Consent.time_left(self, policy: Policy, topic: Topic, now: Moment) -> Duration? {
  confirmed = try @confirmed
  min(policy.lifetime(@topic), policy.lifetime(topic)) - (now - confirmed.at)
}

// It's the sign-up that has to be later, and not just its confirmation, since a mail scanner may
// follow an old link. A tie isn't later.
pub fn Consent.is_sign_up_after(self, other: Event) -> Bool {
  @event.action is :sign_up(_) and @event.at > other.at
}

// Returns whether the person signed up, and confirmed.
pub fn Consent.is_opt_in(self) -> Bool { @event.action is :sign_up(_) and @confirmed is not none }

// Returns whether the person signed up after the other event, and confirmed.
pub fn Consent.is_opt_in_after(self, other: Event) -> Bool {
  @is_opt_in() and @is_sign_up_after(other)
}

// Returns when the person gave the consent, as far as the record shows.
pub fn Consent.given_at(self) -> Moment {
  if @event.action is :imported(record) { record.confirmed_at else @event.at } else { @event.at }
}

// Returns whether the consent was there for this move to carry. At one instant, a sign-up and a
// move go by their ids, but an import's id says nothing of when its consent was given.
pub fn Consent.is_given_before(self, move: Event) -> Bool {
  if @event.action is :sign_up(_) { @event.is_before(move) } else { @given_at() <= move.at }
}
