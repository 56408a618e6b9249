// The command that drives the library. It prints one line of JSON for each recipient and topic.
import cli
import io
import json { Json }
import system
import ./addresses { Address }
import ./decisions { Decision, HeldBack, Reason }
import ./events { Event }
import ./history { History }
import ./policy { Policy }
import ./snapshot { Snapshot, UnknownTopic }
import ./topics { Topic }

// Says who may be sent mail on each topic, and why.
data Options {
  policy: cli.File,       // the topics and their consent lifetimes, in JSON
  events: cli.File,       // one event on each line, in JSON
  topics: List<Topic>,    // a topic to answer for, in place of all that the policy lists
  recipients: cli.File?,  // one address on each line, in place of all that the events name
  at: Moment?,            // the time to answer for, as in 2027-01-06T09:00:00Z, in place of now
}

Options is cli.Cli {
  policy as "POLICY"
  events as "EVENTS"
  topics as "--topic TOPIC"
  recipients as "--recipients FILE"
  at as "--at TIME"
}

data Answer is Json {
  address: Address,
  topic: Topic,
  may_send: Bool,
  may_ask: Bool,
  reason: Reason,
  event: Event?,
  confirmation: Event?,
  expires_at: Moment?,
  held_back: HeldBack?,
  request: Event?,
  wait_until: Moment?,
}

const start_of_year_10000 = Moment.from_seconds(253_402_300_800)

// A timestamp can't name a time past the year 9999, and JSON would write an earlier one for it.
fn if_writable(time: Moment?) -> Moment? {
  if (try time) < start_of_year_10000 { time } else { none }
}

fn Answer.new(address: Address, topic: Topic, take decision: Decision) -> Answer {
  Answer {
    address,
    topic,
    may_send: decision.may_send(),
    may_ask: decision.may_ask(),
    reason: decision.reason,
    event: decision.event,
    confirmation: decision.confirmation,
    expires_at: if_writable(decision.expires_at),
    held_back: decision.held_back,
    request: decision.request,
    wait_until: if_writable(decision.wait_until),
  }
}

data Failure { exit_code: u8, message: Text }

fn invalid(message: Str) -> Failure { Failure { exit_code: 1, message } }
fn unusable(message: Str) -> Failure { Failure { exit_code: 2, message } }

data NotAnAddress {}

NotAnAddress is Shown {
  fn text(self) -> LogLine { "must be an email address" }
}

// Parses each line that isn't blank.
fn read_lines<T: Owned, E: Shown>(file: cli.File, parse: fn(Str) -> T fails E) -> List<T> {
  source = io.read(file.path()) catch e { fail unusable("{e}") }
  var items = List<T>()
  for index, bytes in (source.strip_prefix("\u{feff}") else source[..]).lines() {
    line = bytes.utf8() else fail invalid("{file.path()}: line {index + 1}: must be text in UTF-8")
    if line.is_blank() { continue }
    item = parse(line) catch e {
      // The parser sees only this line, so if it names a line, it calls this one the first.
      problem = "{e}"
      fail invalid("{file.path()}: line {index + 1}: {problem.trim_prefix("line 1: ")}")
    }

    items.push(item)
  }

  items
}

fn read_history(options: Options) -> History {
  source = io.read(options.policy.path()) catch e { fail unusable("{e}") }
  policy = Policy.from_json(source) catch e { fail invalid("{options.policy.path()}: {e}") }
  events = read_lines(options.events, line => Event.from_json(line))
  History(policy, events) catch e { fail invalid("{options.events.path()}: {e}") }
}

// All the input is checked before anything is printed, so a mistake never leaves half a list.
fn run(options: Options) {
  history = read_history(options)
  topics = if options.topics.is_empty() { history.policy.topics() } else { options.topics }
  if topics.first_where(topic => not history.policy.has(topic)) is some(topic) {
    fail unusable("{UnknownTopic { topic }}")
  }

  at = options.at else Clock.now()
  recipients = match options.recipients {
    some(file) => read_lines(file, line => Address.read(line) else fail NotAnAddress {})
    none => history.addresses(at)
  }

  print_answers(Snapshot(history, at), recipients, topics) catch e {
    fail Failure { exit_code: 3, message: "the output is incomplete: {e}" }
  }
}

// Answers once for each recipient and topic, so that a repeat in a list doesn't repeat the mail.
fn print_answers(snapshot: Snapshot, recipients: [Address], topics: [Topic]) {
  distinct_topics = Set.of(topics)
  io.with_stdout(print => {
    for address in Set.of(recipients) {
      for topic in distinct_topics {
        decision = snapshot.decide(address, topic) catch _ { panic("run checks the topics") }
        print(json.encode(Answer(address, topic, decision)) + "\n")
      }
    }
  })
}

fn main() -> u8 {
  options = cli.read<Options>("consent") catch e { return cli.report(e) }
  run(options) catch failure {
    return io.report(failure.exit_code, "consent: {system.unquoted_line(failure.message)}")
  }

  0
}
