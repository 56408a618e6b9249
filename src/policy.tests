import ./samples { sample_policy, topic }

fn with_topics(topics: Str) -> Policy {
  Policy.from_json(`{"confirm_within_days": 7, "lifetime_days": 100, "topics": ` + topics + "}")
}

test "a topic has its own lifetime, or else its parent's" {
  policy = sample_policy()
  expect policy.lifetime(topic(each("*", "news", "news/weekly"))) == 24h * 100
  expect policy.lifetime(topic("news/alerts")) == 24h * 200
  expect policy.lifetime(topic("offers/partners/travel")) == 24h * 30
}

test "topics may be listed in any order" {
  expect with_topics(`{"b/c": {}, "b": {}, "a": {}}`).topics()
    == [topic("a"), topic("b"), topic("b/c")]
}

test "the topics have to form a tree" {
  expect with_topics(`{"a": {}, "b/c": {}}`) fails PolicyError.parent_is_missing(_)
  expect with_topics(`{"*": {}}`) fails PolicyError.root_is_listed
}

test "a mistake in a lifetime is refused" {
  topics = each(
    `{"a": {"lifetime_days": 0}}`,
    `{"a": {"lifetime_days": 9223372036854775807}}`,
    `{"a": {"lifetime": 30}}`,
    `{"a": {"lifetime_days": 30}, "a": {}}`,
  )
  expect with_topics(topics) fails json.Error { .. }
}

const asking_json = `{"wait_days": 14, "max_unanswered": 2, "renew_within_days": 30}`

fn with_asking(asking: Str) -> Policy { with_topics(`{}, "asking": ` + asking) }

fn refusal_of(asking: Str) -> Text {
  _ = with_asking(asking) catch e { return "{e}" }
  "accepted"
}

test "the settings for asking are optional, and are read up to their limits" {
  expect with_topics(`{}`).asking is none
  expect with_asking(`{"wait_days": 1, "max_unanswered": 1, "renew_within_days": 0}`).asking
    == Asking { wait_days: 1, max_unanswered: 1, renew_within_days: 0 }

  largest = `{"wait_days": 3652425, "max_unanswered": 3652425, "renew_within_days": 3652425}`
  expect with_asking(largest).asking
    == Asking { wait_days: 3652425, max_unanswered: 3652425, renew_within_days: 3652425 }
}

test "a bad setting for asking is refused by its name" {
  (name, good, too_small) =
    each(("wait_days", "14", "0"), ("max_unanswered", "2", "0"), ("renew_within_days", "30", "-1"))
  for bad in [too_small, "3652426", "99999999999999999999", "1.5", `"7"`, "null", "true"] {
    expect refusal_of(asking_json.replace(good, bad)).contains(name)
  }
}

test "asking needs all three settings, and no other" {
  (name, asking) = each(
    ("wait_days", `{"max_unanswered": 2, "renew_within_days": 30}`),
    ("max_unanswered", `{"wait_days": 14, "renew_within_days": 30}`),
    ("renew_within_days", `{"wait_days": 14, "max_unanswered": 2}`),
  )
  expect refusal_of(asking).contains(name)
  expect refusal_of(asking_json.replace("30", `30, "extra": 1`)).ends_with("isn't allowed here")
}
