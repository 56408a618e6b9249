// A topic is named by its path in the tree, as in "news/weekly". The root, "*", is all mail.
part proofs/topics

pub type Topic { path: Text }

pub Topic is Ordered

pub Topic is Shown {
  fn text(self) -> Text { @path }
}

pub Topic is FromText {
  misfit = "must be a topic, such as news/weekly or *"

  fn read(text: Str) -> Topic? {
    if text != "*" and text.split('/').any(name => name.is_empty() or name == "*") { return none }
    Topic { path: text }
  }
}

pub fn Topic.root() -> Topic { Topic { path: "*" } }

// Returns none for the root.
pub fn Topic.parent(self) -> Topic? {
  claim result == @above()
  claim if result is some(parent) { parent == Topic.root() or parent < self }

  if self == Topic.root() { return none }
  (above, name) = @path.cut_last('/')
  if name is none { Topic.root() } else { Topic { path: above } }
}

// Returns whether `other` is this topic or lies beneath it.
pub fn Topic.covers(self, other: Topic) -> Bool {
  claim result == other.lies_within(self) by { ancestors_are_prefixes(self, other) }

  self == Topic.root()
    or self == other
    or (other.path.starts_with(@path) and other.path.get(@path.size) == '/')
}

// The tree, as the claims see it. A step up drops a path's last name, and "*" is at the top.
pub spec fn Topic.above(self) -> Topic? {
  claim if result is some(parent) { parent.steps_left() < @steps_left() }

  if @path == "*" { return none }
  slash = @path.bytes.find_last('/') else return Topic { path: "*" }
  Topic { path: @path[..slash] }
}

// Going up the tree from this topic reaches `broad`.
pub spec fn Topic.lies_within(self, broad: Topic) -> Bool {
  decreases @steps_left()

  self == broad or (@above() is some(parent) and parent.lies_within(broad))
}

// Whatever covers a topic also covers everything beneath it, however deep.
pub proof fn covering_is_inherited(broad: Topic, middle: Topic, narrow: Topic) {
  claim if broad.covers(middle) and middle.covers(narrow) { broad.covers(narrow) }
}

// Choosing a topic never reaches the one above it, or another beside it.
pub proof fn covering_goes_only_down(topic: Topic, other: Topic) {
  claim if topic.above() == other { not topic.covers(other) }
  claim if topic != other and topic.above() == other.above() { not topic.covers(other) }
}
