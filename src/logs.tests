// Draws random histories of a few addresses, for model.tests and properties.tests. A log counts in
// whole days, and has none of the library's types until it's turned into events.
import random
import ./events { Action, Choice, Confirmation, Event, Import, NewAddress, Survivor, Undo }
import ./policy { Asking }
import ./samples { address, day, topic }

pub type Name = a | b | c | d

// These are some of the sample policy's topics. `within` has the topic and those above it.
pub table Subject | path: Str         | days: Int | within: Str {
  everything      | "*"               | 100       | "everything"
  news            | "news"            | 100       | "everything news"
  alerts          | "news/alerts"     | 200       | "everything news alerts"
  partners        | "offers/partners" | 30        | "everything partners"
}

pub type Fact =
  | sign_up(Subject)
  | confirm(sign_up: Int)
  | imported(Subject, confirmed_on: Int?)
  | unsubscribe(Subject)
  | hard_bounce
  | soft_bounce
  | change_address(Name)
  | merge(Name)
  | request(Subject)
  | undo(move: Int)

// A log is in order of time, and an entry's id is its position.
pub data Entry { id: Int, on: Int, name: Name, fact: Fact }

// The gaps often make ties, and often land on the edge of the window or of a lifetime.
pub const gaps = [0, 0, 0, 1, 1, 1, 1, 6, 7, 23, 30, 70]

pub fn pick<T: Copy + Owned>(edit rng: random.Rng, choices: [T]) -> T {
  choices[rng.below(choices.size)]
}

pub fn random_log(edit rng: random.Rng) -> List<Entry> {
  var log = List<Entry>(), on = 0
  for _ in 0..rng.below(25) {
    on += pick(edit rng, gaps)
    if rng.below(3) == 0 {
      asked = pick(edit rng, Subject.all)
      log.push(Entry { id: log.size, on, name: pick(edit rng, Name.all), fact: :request(asked) })
    }

    moves = log.filter(entry => entry.fact is :change_address(_) | :merge(_))
    if not moves.is_empty() and rng.below(10) == 0 {
      move = pick(edit rng, moves)
      log.push(Entry { id: log.size, on, name: move.name, fact: :undo(move.id) })
    }

    id = log.size
    sign_ups = log.filter(entry => entry.fact is :sign_up(_)).last_items(2).map(entry => entry)
    if not sign_ups.is_empty() and rng.below(3) == 0 {
      form = pick(edit rng, sign_ups)
      log.push(Entry { id, on, name: form.name, fact: :confirm(form.id) })
      continue
    }

    subject = pick(edit rng, Subject.all)
    fact: Fact = match rng.below(14) {
      0..=4 => :sign_up(subject)
      5 | 6 => :unsubscribe(subject)
      7 | 8 => :imported(subject, on - pick(edit rng, gaps))
      9 => :imported(subject, none)
      10 => if rng.below(2) == 0 { :hard_bounce } else { :soft_bounce }
      11 => :change_address(pick(edit rng, Name.all))
      else => :merge(pick(edit rng, Name.all))
    }

    log.push(Entry { id, on, name: pick(edit rng, Name.all), fact })
  }

  log
}

// Addresses change hands every few events, every sign-up is confirmed, and no consent gets old.
pub fn crowded_log(edit rng: random.Rng) -> List<Entry> {
  var log = List<Entry>(), on = 0
  for _ in 0..rng.below(20) {
    on += pick(edit rng, [0, 1, 1])
    id = log.size
    moves = log.filter(entry => entry.fact is :change_address(_) | :merge(_))
    if not moves.is_empty() and rng.below(8) == 0 {
      move = pick(edit rng, moves)
      log.push(Entry { id, on, name: move.name, fact: :undo(move.id) })
      continue
    }

    name = pick(edit rng, Name.all)
    subject = pick(edit rng, Subject.all)
    fact: Fact = match rng.below(14) {
      0..=3 => :sign_up(subject)
      4 | 5 => :unsubscribe(subject)
      6 => :imported(subject, on - rng.below(3))
      7 => :request(subject)
      8..=11 => :change_address(pick(edit rng, Name.all))
      else => :merge(pick(edit rng, Name.all))
    }

    log.push(Entry { id, on, name, fact })
    if fact is :sign_up(_) { log.push(Entry { id: id + 1, on, name, fact: :confirm(id) }) }
  }

  log
}

// Runs the test once for each kind of log.
pub fn any_log(edit rng: random.Rng) -> List<Entry> {
  if each(false, true) { crowded_log(edit rng) } else { random_log(edit rng) }
}

pub fn random_asking(edit rng: random.Rng) -> Asking? {
  if rng.below(5) == 0 { return none }
  Asking {
    wait_days: pick(edit rng, [1, 7, 30]),
    max_unanswered: pick(edit rng, [1, 2, 3]),
    renew_within_days: pick(edit rng, [0, 7, 30, 99, 200]),
  }
}

// Each entry's id as an event. They're in text order, and not in order of value or of length.
const event_ids: List<Text> = List.filled_by(72, n => "{n * n}").sorted()

pub fn to_event(entry: Entry) -> Event {
  action: Action = match entry.fact {
    :sign_up(subject) => :sign_up(Choice { topic: topic(subject.path) })
    :confirm(id) => :confirm(Confirmation { sign_up: event_ids[id] })
    :imported(subject, on) =>
      :imported(Import { topic: topic(subject.path), confirmed_at: on.map(n => day(n)) })
    :unsubscribe(subject) => :unsubscribe(Choice { topic: topic(subject.path) })
    :hard_bounce => :hard_bounce
    :soft_bounce => :soft_bounce
    :change_address(to) => :change_address(NewAddress { to: address(to.name) })
    :merge(into) => :merge(Survivor { into: address(into.name) })
    :request(subject) => :request(Choice { topic: topic(subject.path) })
    :undo(id) => :undo(Undo { move: event_ids[id] })
  }

  Event { id: event_ids[entry.id], at: day(entry.on), address: address(entry.name.name), action }
}
