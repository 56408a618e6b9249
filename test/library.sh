#!/bin/sh
# Adds the library to a new project, as a user would, and calls it from there.
set -eu

project=$(cd "$(dirname "$0")/.." && pwd)
stet new user tool empty > /dev/null
cd user
stet add "$project" team/consent

cat > src/audience.stet <<'END'
import team/consent { Address, Choice, Confirmation, Event, History, Policy, Reason, Snapshot, Topic }

pub fn audience(policy: Policy, events: [Event], topic: Topic, at: Moment) -> List<Address> {
  history = History(policy, events)
  snapshot = Snapshot(history, at)
  history.addresses(at).filter(address => snapshot.decide(address, topic).may_send())
}

// A user's own claims can be in the library's terms.
pub spec fn has_left(snapshot: Snapshot, event: Event, address: Address, topic: Topic) -> Bool {
  snapshot.is_exit(event, address, topic) and not snapshot.came_back(event, address, topic)
}

test "a user can make events, and read a decision or a refusal" {
  policy = Policy.from_json(`{"confirm_within_days":7,"lifetime_days":30,"topics":{"news":{}}}`)
  address = Address.read("ann@example.com") else panic("it's valid")
  topic = Topic.read("news") else panic("it's valid")
  at = Moment.epoch()
  sign_up = Event { id: "1", at, address, action: :sign_up(Choice { topic }) }
  reply = Event { id: "2", at, address, action: :confirm(Confirmation { sign_up: "1" }) }
  expect audience(policy, [sign_up, reply], topic, at) == [address]

  history = History(policy, [sign_up, reply])
  decision = Snapshot(history, at + 24h * 30).decide(address, topic)
  expect decision.reason == Reason.expired and decision.event == sign_up and decision.may_ask()
  expect History(policy, [reply]) fails consent.InvalidEvent { problem: :unknown_sign_up, .. }
}

test "a user can run a renewal campaign" {
  asking = consent.Asking { wait_days: 3, max_unanswered: 2, renew_within_days: 10 }
  settings = consent.Settings { confirm_within_days: 7, lifetime_days: 30, topics: Map(), asking }
  address = Address.read("ann@example.com") else panic("it's valid")
  topic = Topic.root()
  start = Moment.epoch()
  record = consent.Import { topic, confirmed_at: start }
  imported = Event { id: "1", at: start, address, action: :imported(record) }

  at = start + 24h * 20
  before = History(Policy(settings), [imported])
  due = Snapshot(before, at).decide(address, topic)
  expect due.may_send() and due.may_ask() and due.expires_at == start + 24h * 30

  request = Event { id: "2", at, address, action: :request(Choice { topic }) }
  after = History(Policy(settings), [imported, request])
  held = Snapshot(after, at).decide(address, topic)
  expect not held.may_ask() and held.held_back == consent.HeldBack.too_soon
  expect held.request == request and held.wait_until == at + 24h * 3
}

test "a user can undo a typo, and still show where earlier mail went" {
  policy = Policy.from_json(`{"confirm_within_days":7,"lifetime_days":30,"topics":{}}`)
  address = Address.read("ann@example.com") else panic("it's valid")
  typo = Address.read("anan@example.com") else panic("it's valid")
  topic = Topic.root()
  at = Moment.epoch()
  events = [
    Event { id: "1", at, address, action: :imported(consent.Import { topic, confirmed_at: at }) },
    Event { id: "2", at, address, action: :change_address(consent.NewAddress { to: typo }) },
    Event { id: "3", at: at + 24h, address, action: :undo(consent.Undo { move: "2" }) },
  ]

  expect audience(policy, events, topic, at) == [typo]
  expect audience(policy, events, topic, at + 24h) == [address]
  expect History(policy, [events[2]]) fails consent.InvalidEvent { id: "3", problem: :unknown_move }
}
END

stet test src/audience.stet
