// A topic is named by its path in the tree, as in "news/weekly". The root, "*", is all mail.

pub type Topic { path: Text }

pub Topic is Ordered

pub Topic is Shown {
  fn text(self) -> Text { @path }
}

pub Topic is FromText {
  misfit = "must be a topic, such as news/weekly or *"

  fn read(text: Str) -> Topic? {
    if text != "*" and text.split('/').any(name => name.is_empty() or name == "*") { return none }
    Topic { path: text }
  }
}

pub fn Topic.root() -> Topic { Topic { path: "*" } }

// Returns none for the root.
pub fn Topic.parent(self) -> Topic? {
  if self == Topic.root() { return none }
  (above, name) = @path.cut_last('/')
  if name is none { Topic.root() } else { Topic { path: above } }
}

// Returns whether `other` is this topic or lies beneath it.
pub fn Topic.covers(self, other: Topic) -> Bool {
  self == Topic.root()
    or self == other
    or (other.path.starts_with(@path) and other.path.get(@path.size) == '/')
}

// Whatever covers a topic also covers everything beneath it, however deep.
pub proof fn covering_is_inherited(broad: Topic, middle: Topic, narrow: Topic) {
  claim if broad.covers(middle) and middle.covers(narrow) { broad.covers(narrow) }
}
