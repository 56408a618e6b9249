import ./samples { sample_policy, topic }

fn with_topics(topics: Str) -> Policy {
  Policy.from_json(`{"confirm_within_days": 7, "lifetime_days": 100, "topics": ` + topics + "}")
}

test "a topic has its own lifetime, or else its parent's" {
  policy = sample_policy()
  expect policy.lifetime(topic(each("*", "news", "news/weekly"))) == 24h * 100
  expect policy.lifetime(topic("news/alerts")) == 24h * 200
  expect policy.lifetime(topic("offers/partners/travel")) == 24h * 30
}

test "topics may be listed in any order" {
  expect with_topics(`{"b/c": {}, "b": {}, "a": {}}`).topics()
    == [topic("a"), topic("b"), topic("b/c")]
}

test "the topics have to form a tree" {
  expect with_topics(`{"a": {}, "b/c": {}}`) fails PolicyError.parent_is_missing(_)
  expect with_topics(`{"*": {}}`) fails PolicyError.root_is_listed
}

test "a mistake in a lifetime is refused" {
  topics = each(
    `{"a": {"lifetime_days": 0}}`,
    `{"a": {"lifetime_days": 9223372036854775807}}`,
    `{"a": {"lifetime": 30}}`,
    `{"a": {"lifetime_days": 30}, "a": {}}`,
  )
  expect with_topics(topics) fails json.Error { .. }
}
