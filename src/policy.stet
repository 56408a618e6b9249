// A team's tree of topics, and how long consent lasts in each.
import json { Json }
import ./topics { Topic }

// This many days span the years 0 to 9999, which is all that a timestamp can name.
const max_setting = 3_652_425

pub type Days = Int where 1 <= it <= max_setting
pub type DaysOrZero = Int where 0 <= it <= max_setting
pub type RequestLimit = Int where 1 <= it <= max_setting

pub data Settings is Json {
  confirm_within_days: Days,  // how long a sign-up waits for its confirmation
  lifetime_days: Days,        // how long consent lasts, unless a topic says otherwise
  topics: Map<Topic, TopicSettings>,
  asking: Asking? = none,  // without it, requests hold nobody back and there are no renewals
}

pub data Asking {
  wait_days: Days,                // how long after a request the person isn't asked about anything
  max_unanswered: RequestLimit,   // how many unanswered requests stop the asking on a topic
  renew_within_days: DaysOrZero,  // how long before a yes expires the team may ask to renew it
}

// A topic with no lifetime of its own has its parent's.
pub data TopicSettings { lifetime_days: Days? = none }

pub spec fn Settings.lists(self, topic: Topic) -> Bool {
  topic.above() is none or @topics.has(topic)
}

pub spec fn Settings.forms_a_tree(self) -> Bool {
  every topic, _ in @topics { topic.above() is some(parent) and @lists(parent) }
}

// A topic's lifetime is that of the nearest one at or above it that sets any.
pub spec fn Settings.days_for(self, topic: Topic) -> Int {
  decreases topic.steps_left()
  claim 1 <= result <= max_setting

  parent = topic.above() else return @lifetime_days
  @topics.get(topic)?.lifetime_days else @days_for(parent)
}

pub spec fn days_in_micros(days: Int) -> Int { days * 24 * 60 * 60 * 1_000_000 }

pub type Policy {
  pub readonly settings: ProofOnly<Settings>,  // what the team wrote, which the claims go by
  pub readonly confirm_within: Duration,
  pub readonly asking: Asking?,
  lifetimes: Map<Topic, Duration>,
}
  claim @asking == @settings.asking
  claim @confirm_within.micros() == days_in_micros(@settings.confirm_within_days)
  claim every topic: Topic { @lifetimes.has(topic) == @settings.lists(topic) }
  claim every topic, lifetime in @lifetimes {
    lifetime.micros() == days_in_micros(@settings.days_for(topic))
  }

pub type PolicyError = root_is_listed | parent_is_missing(Topic)

pub PolicyError is Shown {
  fn text(self) -> Text {
    match self {
      :root_is_listed => "the topic * is always there, and can't be listed"
      :parent_is_missing(topic) => "the topic {topic} is listed, but its parent isn't"
    }
  }
}

pub fn Policy.new(settings: Settings) -> Policy fails PolicyError {
  claim succeeds == settings.forms_a_tree()
  claim if succeeds { identical(result.settings, settings) }

  var lifetimes = Map.of_pairs([(Topic.root(), 24h * settings.lifetime_days)])

  // A parent sorts before its children, so its lifetime is known by the time that they need it.
  listed = settings.topics.keys().sorted()
  for done, topic in listed {
    invariant every other: Topic {
      lifetimes.has(other) == (other.above() is none or listed[..done].has(other))
    }

    invariant every earlier in listed[..done] {
      earlier.above() is some(above) and settings.lists(above)
    }

    parent = topic.parent() else fail PolicyError.root_is_listed
    prove not listed[done..].has(parent) or parent == Topic.root()
    prove lifetimes.has(parent) == settings.lists(parent)
    inherited = lifetimes.get(parent) else fail PolicyError.parent_is_missing(topic)
    lifetimes[topic] = settings.topics[topic].lifetime_days.map(days => 24h * days) else inherited
  }

  confirm_within = 24h * settings.confirm_within_days
  Policy { settings: proof_only(settings), confirm_within, asking: settings.asking, lifetimes }
}

// Refuses unknown names, since a misspelled lifetime would let consent last too long.
pub fn Policy.from_json(source: [u8]) -> Policy fails PolicyError | json.Error {
  Policy(json.decode_strict<Settings>(source))
}

pub fn Policy.has(self, topic: Topic) -> Bool {
  claim result == @settings.lists(topic)

  @lifetimes.has(topic)
}

// Returns the listed topics in alphabetical order, without the root.
pub fn Policy.topics(self) -> List<Topic> {
  @lifetimes.keys().filter(topic => topic != Topic.root())
}

pub fn Policy.lifetime(self, topic: Topic) -> Duration {
  require @has(topic)
  claim result.micros() == days_in_micros(@settings.days_for(topic))

  @lifetimes[topic]
}

// Returns whether a yes with this long to go is near enough to its end to be renewed.
pub fn Policy.renews(self, time_left: Duration) -> Bool {
  @asking is some(asking) and time_left <= 24h * asking.renew_within_days
}
