// Short ways to write the values that tests need, and to decide on them.
import json
import ./addresses { Address }
import ./decisions { Decision }
import ./events { Action, Choice, Confirmation, Event, Import, NewAddress, Survivor, Undo }
import ./history { History }
import ./policy { Asking, Policy, Settings }
import ./snapshot { Snapshot }
import ./topics { Topic }

pub fn topic(path: Str) -> Topic { Topic.read(path) else panic("a test names a valid topic") }

pub fn sample_policy(asking: Asking? = none) -> Policy {
  source = """
    \{
      "confirm_within_days": 7,
      "lifetime_days": 100,
      "topics": \{
        "news": \{},
        "news/weekly": \{},
        "news/alerts": \{ "lifetime_days": 200 },
        "offers/partners/travel": \{},
        "offers/partners": \{ "lifetime_days": 30 },
        "offers": \{}
      }
    }
    """
  Policy(Settings { ..json.decode_strict<Settings>(source), asking }) catch _ {
    panic("the sample policy is valid")
  }
}

pub const usual_asking = Asking { wait_days: 14, max_unanswered: 2, renew_within_days: 30 }

pub fn address(name: Str) -> Address {
  Address.read("{name}@example.com") else panic("a test names a valid address")
}

pub fn day(number: Int) -> Moment { Moment.epoch() + 24h * number }

// An event's id is its kind and its day, as in "sign_up 3", so that a test can name it.
fn event(kind: Str, on: Int, name: Str, take action: Action) -> Event {
  Event { id: "{kind} {on}", at: day(on), address: address(name), action }
}

pub fn with_id(id: Str, event: Event) -> Event { Event { ..event, id } }

pub fn sign_up(on: Int, name: Str, path: Str) -> Event {
  event("sign_up", on, name, :sign_up(Choice { topic: topic(path) }))
}

pub fn unsubscribe(on: Int, name: Str, path: Str) -> Event {
  event("unsubscribe", on, name, :unsubscribe(Choice { topic: topic(path) }))
}

pub fn request(on: Int, name: Str, path: Str) -> Event {
  event("request", on, name, :request(Choice { topic: topic(path) }))
}

pub fn confirm(on: Int, name: Str, signed_up_on: Int) -> Event {
  event("confirm", on, name, :confirm(Confirmation { sign_up: "sign_up {signed_up_on}" }))
}

// A sign-up that's confirmed the next day.
pub fn opt_in(on: Int, name: Str, path: Str) -> List<Event> {
  [sign_up(on, name, path), confirm(on + 1, name, on)]
}

pub fn same_day_opt_in(on: Int, name: Str, path: Str) -> List<Event> {
  [sign_up(on, name, path), confirm(on, name, on)]
}

pub fn imported(on: Int, name: Str, path: Str, confirmed_on: Int?) -> Event {
  confirmed_at = confirmed_on.map(number => day(number))
  event("import", on, name, :imported(Import { topic: topic(path), confirmed_at }))
}

pub fn hard_bounce(on: Int, name: Str) -> Event { event("hard_bounce", on, name, :hard_bounce) }
pub fn soft_bounce(on: Int, name: Str) -> Event { event("soft_bounce", on, name, :soft_bounce) }

pub fn change_address(on: Int, name: Str, to: Str) -> Event {
  event("change_address", on, name, :change_address(NewAddress { to: address(to) }))
}

pub fn merge(on: Int, name: Str, into: Str) -> Event {
  event("merge", on, name, :merge(Survivor { into: address(into) }))
}

pub fn undo(on: Int, move: Event) -> Event {
  Event {
    id: "undo {on}",
    at: day(on),
    address: move.address,
    action: :undo(Undo { move: move.id }),
  }
}

pub fn history_of(events: [Event], asking: Asking? = none) -> History {
  History(sample_policy(asking), events)
}

pub fn decide(
  events: [Event],
  name: Str,
  path: Str,
  at: Moment,
  asking: Asking? = none,
) -> Decision {
  history = history_of(events, asking)
  Snapshot(history, at).decide(address(name), topic(path))
}

// Returns the reason, and the id of the event that's cited.
pub fn summary(decision: Decision) -> Text {
  reason = decision.reason.name
  if decision.event is some(cited) { "{reason}: {cited.id}" } else { reason }
}

pub fn answer(events: [Event], name: Str, path: Str, on: Int = 20) -> Text {
  summary(decide(events, name, path, day(on)))
}
