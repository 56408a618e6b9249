part of topics

pub spec fn Topic.steps_left(self) -> Int {
  if @path == "*" { 0 } else { @path.size + 1 }
}

spec fn Topic.is_prefix_of(self, other: Topic) -> Bool {
  @path.size < other.path.size
    and other.path[@path.size] == '/'
    and other.path.bytes[..@path.size] == @path.bytes
}

proof fn ancestors_are_prefixes(broad: Topic, narrow: Topic) {
  decreases narrow.steps_left()
  claim narrow.lies_within(broad)
    == (broad.path == "*" or broad == narrow or broad.is_prefix_of(narrow))

  if narrow.above() is some(parent) { ancestors_are_prefixes(broad, parent) }
}
