// The things that can happen to an address, and how they're written in JSON.
import format
import json { Json }
import ./addresses { Address }
import ./topics { Topic }

pub type EventId = Text where not it.is_empty(), "can't be empty"

pub data Event { id: EventId, at: Moment, address: Address, action: Action }

pub type Action =
  | sign_up(Choice)  // counts only once it's confirmed
  | confirm(Confirmation)
  | imported(Import)  // a consent that another system collected
  | unsubscribe(Choice)
  | hard_bounce  // the mailbox doesn't exist, or refuses mail for good
  | soft_bounce  // a passing failure, which changes no answer
  | change_address(NewAddress)
  | merge(Survivor)  // this address's contact is a duplicate of another
  | request(Choice)  // the team asked this address to sign up
  | undo(Undo)       // a merge or a change of this address was a mistake

pub data Choice { topic: Topic }
pub data Confirmation { sign_up: EventId }
pub data Import { topic: Topic, confirmed_at: Moment? = none }
pub data NewAddress { to: Address }
pub data Survivor { into: Address }
pub data Undo { move: EventId }

pub Action is Json {
  tag = :member("type")
  imported as "import"
}

// In JSON, the action's fields stand beside the event's own.
pub data FlatEvent is Json {
  id: EventId,
  at: Moment,
  address: Address,
  action: format.Flat<Action>,
}

pub Event is StandIn {
  fn stand_in(self) -> FlatEvent {
    FlatEvent { id: @id, at: @at, address: @address, action: format.Flat(@action) }
  }

  fn from_stand_in(take flat: FlatEvent) -> Event? {
    Event { id: flat.id, at: flat.at, address: flat.address, action: flat.action.value }
  }
}

// Refuses unknown names, so that nothing that a record says is silently ignored.
pub fn Event.from_json(source: [u8]) -> Event fails json.Error { json.decode_strict<Event>(source) }

pub fn Event.topic(self) -> read Topic? {
  match @action {
    :sign_up(choice) | :unsubscribe(choice) | :request(choice) => choice.topic
    :imported(record) => record.topic
    :confirm(_) | :hard_bounce | :soft_bounce | :change_address(_) | :merge(_) | :undo(_) => none
  }
}

// Events go in order of time, and then of id as text.
pub fn Event.is_before(self, other: Event) -> Bool { (@at, @id[..]) < (other.at, other.id[..]) }

// Returns whether this event is a confirmation of `other`, whether or not it came in time.
pub fn Event.confirms(self, other: Event) -> Bool {
  @action is :confirm(confirmation)
    and other.action is :sign_up(_)
    and confirmation.sign_up == other.id
    and @address == other.address
}

// Returns whether this event is an undo of the move `other`, whatever their times.
pub fn Event.undoes(self, other: Event) -> Bool {
  @action is :undo(undo)
    and other.other_address() is not none
    and undo.move == other.id
    and @address == other.address
}

// Returns whether this event is an unsubscribe from `topic`, or from a topic above it.
pub fn Event.leaves(self, topic: Topic) -> Bool {
  @action is :unsubscribe(choice) and choice.topic.covers(topic)
}

// Returns the second address that this event says belongs to the same person.
pub fn Event.other_address(self) -> read Address? {
  match @action {
    :change_address(change) => change.to
    :merge(survivor) => survivor.into
    else => none
  }
}
