#!/bin/sh
# Adds the library to a new project, as a user would, and calls it from there.
set -eu

project=$(cd "$(dirname "$0")/.." && pwd)
stet new user tool empty > /dev/null
cd user
stet add "$project" team/consent

cat > src/audience.stet <<'END'
import team/consent { Address, Choice, Confirmation, Event, History, Policy, Reason, Snapshot, Topic }

pub fn audience(policy: Policy, events: [Event], topic: Topic, at: Moment) -> List<Address> {
  history = History(policy, events)
  snapshot = Snapshot(history, at)
  history.addresses(at).filter(address => snapshot.decide(address, topic).may_send())
}

test "a user can make events, and read a decision or a refusal" {
  policy = Policy.from_json(`{"confirm_within_days":7,"lifetime_days":30,"topics":{"news":{}}}`)
  address = Address.read("ann@example.com") else panic("it's valid")
  topic = Topic.read("news") else panic("it's valid")
  at = Moment.epoch()
  request = Event { id: "1", at, address, action: :sign_up(Choice { topic }) }
  reply = Event { id: "2", at, address, action: :confirm(Confirmation { sign_up: "1" }) }
  expect audience(policy, [request, reply], topic, at) == [address]

  history = History(policy, [request, reply])
  decision = Snapshot(history, at + 24h * 30).decide(address, topic)
  expect decision.reason == Reason.expired and decision.event == request and decision.may_ask()
  expect History(policy, [reply]) fails consent.InvalidEvent { problem: :unknown_sign_up, .. }
}
END

stet test src/audience.stet
