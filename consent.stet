// Folds sign-ups, confirmations, unsubscribes and bounces into a yes or no for each address and
// topic, with the event that justifies it. This is all that another project can import.
pub module

import ./src/addresses
import ./src/decisions
import ./src/events
import ./src/history
import ./src/policy
import ./src/snapshot
import ./src/topics

pub type Address = addresses.Address
pub type Topic = topics.Topic

pub type Policy = policy.Policy
pub type Settings = policy.Settings
pub type TopicSettings = policy.TopicSettings
pub type Asking = policy.Asking
pub type Days = policy.Days
pub type DaysOrZero = policy.DaysOrZero
pub type RequestLimit = policy.RequestLimit
pub type PolicyError = policy.PolicyError

pub type Event = events.Event
pub type EventId = events.EventId
pub type Action = events.Action
pub type Choice = events.Choice
pub type Confirmation = events.Confirmation
pub type Import = events.Import
pub type NewAddress = events.NewAddress
pub type Survivor = events.Survivor
pub type Undo = events.Undo

pub type History = history.History
pub type InvalidEvent = history.InvalidEvent
pub type Problem = history.Problem

pub type Snapshot = snapshot.Snapshot
pub type UnknownTopic = snapshot.UnknownTopic
pub type Decision = decisions.Decision
pub type Reason = decisions.Reason
pub type HeldBack = decisions.HeldBack
