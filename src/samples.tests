// Short ways to write the values that tests need.
import ./policy { Policy }
import ./topics { Topic }

pub fn topic(path: Str) -> Topic { Topic.read(path) else panic("a test names a valid topic") }

pub fn sample_policy() -> Policy {
  source = """
    \{
      "confirm_within_days": 7,
      "lifetime_days": 100,
      "topics": \{
        "news": \{},
        "news/weekly": \{},
        "news/alerts": \{ "lifetime_days": 200 },
        "offers/partners/travel": \{},
        "offers/partners": \{ "lifetime_days": 30 },
        "offers": \{}
      }
    }
    """
  Policy.from_json(source) catch _ { panic("the sample policy is valid") }
}
