// A team's tree of topics, and how long consent lasts in each.
import json { Json }
import ./topics { Topic }

// The largest is the span of the years 0 to 9999, which is all that a timestamp can name.
pub type Days = Int where 1 <= it <= 3_652_425

pub data Settings is Json {
  confirm_within_days: Days,  // how long a sign-up waits for its confirmation
  lifetime_days: Days,        // how long consent lasts, unless a topic says otherwise
  topics: Map<Topic, TopicSettings>,
}

// A topic with no lifetime of its own has its parent's.
pub data TopicSettings { lifetime_days: Days? = none }

pub type Policy { pub readonly confirm_within: Duration, lifetimes: Map<Topic, Duration> }

pub type PolicyError = root_is_listed | parent_is_missing(Topic)

pub PolicyError is Shown {
  fn text(self) -> Text {
    match self {
      :root_is_listed => "the topic * is always there, and can't be listed"
      :parent_is_missing(topic) => "the topic {topic} is listed, but its parent isn't"
    }
  }
}

pub fn Policy.new(settings: Settings) -> Policy {
  var lifetimes = Map.of_pairs([(Topic.root(), 24h * settings.lifetime_days)])

  // A parent sorts before its children, so its lifetime is known by the time that they need it.
  for topic in settings.topics.keys().sorted() {
    parent = topic.parent() else fail PolicyError.root_is_listed
    inherited = lifetimes.get(parent) else fail PolicyError.parent_is_missing(topic)
    lifetimes[topic] = settings.topics[topic].lifetime_days.map(days => 24h * days) else inherited
  }

  Policy { confirm_within: 24h * settings.confirm_within_days, lifetimes }
}

// Refuses unknown names, since a misspelled lifetime would let consent last too long.
pub fn Policy.from_json(source: [u8]) -> Policy { Policy(json.decode_strict<Settings>(source)) }

pub fn Policy.has(self, topic: Topic) -> Bool { @lifetimes.has(topic) }

// Returns the listed topics in alphabetical order, without the root.
pub fn Policy.topics(self) -> List<Topic> {
  @lifetimes.keys().filter(topic => topic != Topic.root())
}

pub fn Policy.lifetime(self, topic: Topic) -> Duration {
  require @has(topic)

  @lifetimes[topic]
}
