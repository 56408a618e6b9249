# Marketing Consent History

A Stet library that folds sign-ups, confirmations, imports, unsubscribes, bounces, address changes
and merges into a yes or no for each address and topic. Each answer comes with the event that
justifies it, and says when a yes expires and whether asking again is allowed. A small command
drives it.

## The command

    stet build
    tmp/main demo/policy.json demo/events.jsonl --topic news/weekly --at 2027-01-06T09:00:00Z

It prints a line of JSON for each address and topic. Here Bob's no stands, although a duplicate
with a newer imported consent was merged into him:

```json
{"address":"bob@example.com","topic":"news/weekly","may_send":false,"may_ask":false,"reason":"unsubscribed","event":{"type":"unsubscribe","id":"3","at":"2026-04-02T08:00:00.000Z","address":"bob@example.com","topic":"news"}}
```

- `--topic` may be repeated. Without it, every listed topic is answered.
- `--recipients FILE` has an address on each line. Without it, every address so far is answered,
  except one that only undone moves and their undos name.
- `--at` is the time asked about, and is now by default. Later events don't count.

It exits with 1 for a mistake in a file, 2 for a wrong option or an unreadable file, and 3 if output
was lost. All input is checked before anything is printed. It works in memory: 3.5 million events
and 4 million answers took about 13 seconds and 2.3 GB.

Each answer reads all of that person's unsubscribes. That's only slow if thousands of addresses that
are still in use count as one person: 32,000 of them, sharing 32,000 unsubscribes, took up to 24
seconds for one topic, and that grows with the product of the two counts. The same goes for
addresses that share unsubscribes through moves that were undone.

## The library

Add it to your project with `stet add PATH team/consent`, under a scope of your own.

```stet
import team/consent { Address, Event, History, Policy, Snapshot, Topic }

fn audience(policy: Policy, events: [Event], topic: Topic, at: Moment) -> List<Address> {
  history = History(policy, events)  // Checks the events, which may be in any order.
  snapshot = Snapshot(history, at)   // Folds them once, for any number of questions.
  history.addresses(at).filter(address => snapshot.decide(address, topic).may_send())
}
```

[consent.stet](consent.stet) lists the types. Make the values with `Policy.from_json`,
`Event.from_json`, `Topic.read` and `Address.read`, or build the records yourself. A `Decision` has
`may_send()`, `may_ask()`, `reason`, `event` and, for a confirmed consent, `confirmation`. It also has
the fields for [renewing and asking again](#renewing-and-asking-again). Go by its `may_ask()`, since
`reason.may_ask` knows nothing of renewals or requests.

## Policy and events

The [policy](demo/policy.json) lists topics by path, beneath the root `*`, which is all mail. A
sign-up has `confirm_within_days` to be confirmed. Consent then lasts `lifetime_days`, which a topic
inherits unless it sets its own.

Each [event](demo/events.jsonl) has an `id`, a time `at`, an `address` and a `type`:

| Type | Other fields | Meaning |
|-|-|-|
| `sign_up` | `topic` | Asks for the topic and all beneath it. |
| `confirm` | `sign_up`, an id | Confirms that sign-up, from the same address. |
| `import` | `topic`, optional `confirmed_at` | Consent from another system. With no date it's unconfirmed. |
| `unsubscribe` | `topic` | Leaves the topic and all beneath it, at all the person's addresses. |
| `hard_bounce` | | Stops mail to this address, until it signs up and confirms again. Earlier consent never counts there again. |
| `soft_bounce` | | Changes nothing. |
| `change_address` | `to` | Moves the person's consent to a new address. |
| `merge` | `into` | Moves a duplicate contact's consent to the surviving one. If `address` is already given up, the two only share unsubscribes and requests. |
| `request` | `topic` | You asked the address to sign up. It gives no consent, and counts at all the person's addresses. |
| `undo` | `move`, an id | [Takes back](#mending-a-mistaken-move) that merge or change of address, from the undo's own time on. |

Sign-ups and moves at one instant go by the text order of their ids, in which "10" is before "9".
So if your records have only dates, give them ids that sort in the true order.

A domain may be written in its own script, and may have Persian or Arabic-Indic digits. A few valid
ones are refused, as in Cherokee or some in Sinhala. Write those in their `xn--` form, as in
`ann@xn--10cl1a0b660p.lk`.

The first reason that applies is given:

| Reason | Send | Ask | The event that's cited |
|-|-|-|-|
| `moved` | no | no | the change or merge by which the address was given up |
| `unsubscribed` | no | no | the unsubscribe |
| `bounced` | no | no | the hard bounce |
| `consented` | **yes** | to renew | the sign-up or import |
| `awaiting_confirmation` | no | no | the sign-up |
| `expired` | no | **yes** | the sign-up or import |
| `unconfirmed` | no | **yes** | the sign-up that lapsed, or the import |
| `no_consent` | no | **yes** | none |

## Renewing and asking again

Every yes has `expires_at`, when it would turn into a no if nothing more happened. To renew consent
before then, and to limit how often you ask, give the policy all three of these:

```json
"asking": {"wait_days": 14, "max_unanswered": 2, "renew_within_days": 30}
```

Each is a whole number from 1 to 3652425, and `renew_within_days` may be 0, for no renewals. Once
`expires_at` is that many days away or less, a yes allows asking too, unless a sign-up awaits
confirmation. Wherever asking would be allowed, the first of these that applies forbids it:

| `held_back` | When | `request` | `wait_until` |
|-|-|-|-|
| `too_many` | The person has at least `max_unanswered` unanswered requests, of any age, for this topic and those above it. | the latest of those | |
| `too_soon` | Less than `wait_days` has passed since their latest request, on any topic, answered or not. | that request | the end of the wait |

Only a later, confirmed sign-up that counts for the address and topic answers a request, and an
import never does. The command leaves out a time that's past the year 9999.

To run a campaign, ask where `may_ask` is true, and record a `request` for each mail. One run may
allow asking the same person on several topics, or at several addresses. Each of those answers goes
by the requests so far, so record one request before you decide on that person's next.

**A renewal covers all that's beneath its topic,** like any other sign-up. Somebody who has `news`
and left `news/weekly` may be asked to renew `news`. If they do, they get `news/weekly` again. Say
so on your renewal form.

## Mending a mistaken move

Say that Ann moved to `anna@`, and you typed `anan@`. Keep that event. Add an `undo` of it, and the
move that you meant:

```json
{"id":"3","at":"2026-06-10T09:00:00Z","address":"ann@example.com","type":"change_address","to":"anan@example.com"}
{"id":"4","at":"2026-07-01T09:00:00Z","address":"ann@example.com","type":"undo","move":"3"}
{"id":"5","at":"2026-07-01T09:00:00Z","address":"ann@example.com","type":"change_address","to":"anna@example.com"}
```

From 1 July, `anna@` gets Ann's mail, and `anan@` drops off the list, unless another event names it.
With `--at` in late June, you can still show why mail went to `anan@`. Date both new events when you
make the correction, since earlier dates would change those answers. A wrong merge is undone in the
same way.

An undone move still joins its two addresses for every unsubscribe and request that's dated at or
before its first undo, even one from before the move, and for no later one. The usual rules end or
answer those. In all else, it's as if the move had never been recorded.

**That has a price.** A stranger's unsubscribe, at a typo, a placeholder or a wrongly merged
contact, stops Ann's mail until she opts in again, and you may not ask her to. No undo takes it
back, since the records can't show that it wasn't hers.

- An undo has the same `address` as its move, and can't be dated before it. Otherwise the whole
  history is refused.
- An undo is never cited, and a second one of the same move changes nothing.
- An undo can't be undone. Record the move again.
- Later moves go ahead without the undone one. So if you had already moved `anan@` to `anna@`, that
  no longer carries Ann's consent, and you still need the move from `ann@`.
- If a later unsubscribe at `anan@` was really Ann's, record it at her own address too.

## Whose sign-up ends an unsubscribe

An unsubscribe could be from anyone who had its address then or earlier, since old mails have links
too. If the address was given up, it could also be from whoever has it next: the first to opt in
there, move to it, or change address from it. Each of them has to opt in again themselves. If a move
joins one who hasn't to another contact, the unsubscribe stands until the joined contact opts in.
Somebody who leaves by an old link, opts in again and moves back keeps their yes.

**Another contact's sign-up can still end an unsubscribe** for the address that a move brings it to.
It does so just when both of these are true:

1. It's for that topic or one above it, is confirmed, and was made after the unsubscribe, at an
   address that was already joined to the one that unsubscribed.
2. Neither contact includes anybody who could have made the unsubscribe, as above, and hasn't opted
   in again since, at an address that was already joined to that one.

So it can end one for these people, even if it was really theirs:

- Somebody who only shares it, through a placeholder or another link, and never had its address.
- Somebody who had the address only by a move that's been undone. If a true move was undone by
  mistake, record it again.
- Somebody who had a given-up address with nothing to show it but an import, an unconfirmed sign-up
  or a merge from it. Record their move to it.
- Somebody who only comes to the address after its next holder. Nor is the next holder known until
  they've come.
- A next holder who moves to the address after a change of address has joined them to the contact
  that signed up. The two are then taken for one person who is moving back. After a merge, only the
  survivor's sign-ups count for that.

[NOTES.md](NOTES.md) has the finer rules.

## What to check in your own records

The program believes its events. It can't tell these mistakes from true records, so it accepts them
with no warning. Look for them before you send.

- **Moves from a placeholder,** such as `none@example.com`. Everyone that it's changed to or merged
  into counts as one person, so one's unsubscribe stops the others' mail, and a request to one
  counts for them all. Any consent that the placeholder holds goes with its next move, whoever gave
  it. Undo those moves, and any that move a contact to a placeholder. They still share the
  unsubscribes and requests up to then.
- **Stray text before the @.** `email=ann@example.com` could be a real mailbox, so an unsubscribe
  that's recorded under it misses Ann, who keeps her yes. An opening quote is refused, but correct
  any other such text yourself.
- **A mistyped new address.** The address in `to` or `into` doesn't have to confirm, so a typo sends
  the mail to a stranger. Verify it before you record the move, and
  [undo it](#mending-a-mistaken-move) if it was wrong.
- **Imports or moves at an address that has changed hands.** An import goes to whoever had its
  address at `confirmed_at`. So if Bob takes over Ann's old address, and his older consent is
  imported under it, Ann gets the yes. A move means whoever has the address at the move's own time,
  so one that was meant for Ann would move Bob and his consent, or give him somebody else's. Check
  whom each such event is about, and its dates.

## What's proved, and what's tested

These are proved of the library's decisions, for every history that it accepts. A move is a merge or
a change of address. Once it's undone, it counts in these rules only as joining its two addresses
for the unsubscribes and requests that are dated at or before its first undo.

- **A yes is given just when it's due:** the address holds a confirmed, unexpired consent to the
  topic or one above it, and no move, unsubscribe or bounce stands against it. A consent only counts
  if it was given after the address's hard bounces. If the person ever left the topic, only their
  later sign-ups count.
- **Asking is allowed just when it's due:** there's no such consent, or it ends within
  `renew_within_days`, and nothing forbids asking. What forbids it is a move, an unsubscribe or a
  bounce that stands, an awaited confirmation, `too_many` or `too_soon`. So nobody is asked within
  the wait after a recorded request to any of their addresses.
- `held_back` is given just when nothing else forbids asking. It, `request` and `wait_until` are as
  the table above says.
- Every yes, and nothing else, has `expires_at`, which is when the last of the consents that count
  expires. It and `wait_until` stop at the last `Moment`, which is after the year 20000.
- Every yes cites such a consent, and the record that first confirmed it in time. At the time asked
  about, both had happened and the consent hadn't expired.
- The cited consent was given at this address, or moves carried it there. It's never one from an
  address that no chain of merges and changes links to this one.
- After an unsubscribe from a topic or one above it, the person is neither mailed nor asked, at any
  address that merges and changes have joined to the one that unsubscribed. Only a later, confirmed
  sign-up ends that. It has to be held by the address asked about, and made at one that was already
  joined to the one that unsubscribed.
- Whoever had the address that unsubscribed, then, earlier or next, has to opt in again themselves.
  Another contact's sign-up ends the unsubscribe just
  [as described above](#whose-sign-up-ends-an-unsubscribe).
- After an unsubscribe, the person's yes always cites a later sign-up, and never an import.
- An address that bounced for good is neither mailed nor asked, unless it later signed up and
  confirmed. Even then, no answer there cites a consent given at or before its latest hard bounce.
- A move gives up no address but its own `address`, and takes consent from no other. A merge of one
  that's already given up leaves every address and consent where it was. It still joins its two
  addresses for unsubscribes, which can turn a yes into a no.
- A request puts no old address back in use, and moves no consent.
- An address that was given up is neither mailed nor asked. After a change of address, no import or
  merge brings the old one back into use. An address that no move names is never given up.
- A no for a move, an unsubscribe or a bounce cites one that still stands.
- Two lists that have the same events up to the time asked about give the same decision, with the
  same citations, whatever their order, their repeats and their later events.
- An undo changes no decision for a time before it. From its time on, the same addresses are given
  up, and hold the same consents, as in a history without the move or any undo of it.
- An unsubscribe or a request that has reached an address still does after any undo. A yes there
  still needs a later sign-up, and the wait after the request still holds.
- Once every move between a person and other people is undone, that person's yes cites a consent
  given at one of their own addresses, and the others' later unsubscribes and requests don't reach
  them.
- No undo ends an unsubscribe at the address where it was recorded. A yes there still needs a later
  sign-up.

These are proved of what the decisions rest on:

- A list of events is accepted just when no two different ones share an id, every topic is in the
  policy, every confirmation names a sign-up of its address, every undo names a move of its address
  that's no later than itself, and no import is confirmed after its own time. The history then has
  exactly those events, in order of time and then of id as text.
- A policy's settings are accepted just when `*` isn't listed, and each topic's parent is listed or
  is `*`.
- A topic covers just itself and what's beneath it. Its lifetime is the one that the settings give
  it, or else the nearest topic above it.
- `History.addresses` has just the addresses that the events so far name, leaving aside undos and
  undone moves.

**Where the proofs stop.** They start from `Settings`, `Event`, `Address` and `Topic` values and end
at a `Decision`. They cover calls that return, so they don't rule out a panic or a slow run. Indexes
and arithmetic that aren't proved safe are checked at run time. The claims' terms, such as "given
up", "holds" and "one person", are defined from the events alone, in
[promises](src/rules/promises.stet), [people](src/rules/people.stet), [whereabouts](src/rules/whereabouts.stet) and
[snapshot](src/rules/snapshot.stet), and at the top of [history](src/history.stet). Whether those say what a
team wants is for a reader to judge. Above all, "one person" means any addresses that moves link,
even if two people only shared an old address or a placeholder. One of them can then be stopped by
the other's unsubscribe. Nor can a proof tell whether
[your records](#what-to-check-in-your-own-records) are true.

These are only tested, by examples and against a slow model on shuffled histories:

- Which reason is given, and which event is cited, when several could be.
- Whether a lapsed consent is called `expired`, `unconfirmed` or `no_consent`, and what it or an
  awaited confirmation cites.

It's proved that holding somebody back leaves the rest of their decision as it was, and the claims'
terms put sign-ups and moves at one instant in order of id. These are tested, on random histories:

- Removing all requests and `asking` changes no yes, reason or citation.
- Putting those sign-ups and moves a moment apart changes no yes, reason or citation.
- If a move is undone before any unsubscribe or request, every decision is then as if it had never
  been recorded.

These are only tested by examples: the spelling of addresses and topics, what a refusal says and
which event it names, JSON, the settings' ranges, the command, and speed on large inputs.
