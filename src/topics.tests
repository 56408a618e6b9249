import ./samples { topic }

test "a topic covers itself and what's beneath it" {
  expect topic(each("*", "news", "news/weekly", "news/weekly/sport"))
    .covers(topic("news/weekly/sport"))
}

test "a topic doesn't cover its parent, a sibling or a longer name" {
  expect not topic("news/week").covers(topic(each("*", "news", "news/daily", "news/weekly")))
}

test "a topic's parents lead to the root" {
  expect topic("news/weekly/sport").parent() == topic("news/weekly")
  expect topic("news").parent() == topic("*")
  expect topic("*").parent() is none
}

expect Topic.read(each("", "/news", "news/", "news//weekly", "news/*", "*/news")) is none
