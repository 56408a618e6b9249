# Marketing Consent History

Before you send a campaign, you have to know who still wants it. Give this program your topics and
your records of sign-ups, confirmations, imports, unsubscribes, bounces, address changes and merges.
For each address and topic, it says whether you may send mail, which event justifies that, when a
yes expires, and whether you may ask the person to sign up again. It's a Stet library, with a small
command that drives it.

## Find out who gets a campaign

Run these in the project's folder. They build the command, and ask who may be sent `news/weekly`
under the demo's [policy](demo/policy.json) and [events](demo/events.jsonl).

    stet build
    tmp/main demo/policy.json demo/events.jsonl --topic news/weekly --at 2027-01-06T09:00:00Z

The command prints a line of JSON for each address:

```json
{"address":"ann@new.example","topic":"news/weekly","may_send":true,"may_ask":false,"reason":"consented","event":{"type":"sign_up","id":"1","at":"2026-03-01T10:00:00.000Z","address":"ann@old.example","topic":"*"},"confirmation":{"type":"confirm","id":"2","at":"2026-03-01T10:05:00.000Z","address":"ann@old.example","sign_up":"1"},"expires_at":"2028-02-29T10:05:00.000Z"}
{"address":"ann@old.example","topic":"news/weekly","may_send":false,"may_ask":false,"reason":"moved","event":{"type":"change_address","id":"5","at":"2026-06-15T09:30:00.000Z","address":"ann@old.example","to":"ann@new.example"}}
{"address":"bob@example.com","topic":"news/weekly","may_send":false,"may_ask":false,"reason":"unsubscribed","event":{"type":"unsubscribe","id":"3","at":"2026-04-02T08:00:00.000Z","address":"bob@example.com","topic":"news"}}
{"address":"cy@example.com","topic":"news/weekly","may_send":false,"may_ask":false,"reason":"unconfirmed","event":{"type":"sign_up","id":"7","at":"2026-08-20T17:45:00.000Z","address":"cy@example.com","topic":"news/weekly"},"held_back":"too_soon","request":{"type":"request","id":"9","at":"2027-01-04T09:00:00.000Z","address":"cy@example.com","topic":"news"},"wait_until":"2027-01-18T09:00:00.000Z"}
{"address":"di@example.com","topic":"news/weekly","may_send":false,"may_ask":false,"reason":"bounced","event":{"type":"hard_bounce","id":"8","at":"2026-09-05T06:00:00.000Z","address":"di@example.com"}}
{"address":"robert@example.com","topic":"news/weekly","may_send":false,"may_ask":false,"reason":"moved","event":{"type":"merge","id":"6","at":"2026-07-01T00:00:00.000Z","address":"robert@example.com","into":"bob@example.com"}}
```

Send only where `may_send` is true. Here that's just Ann, whose consent followed her to her new
address. Bob left `news`, and his no stands although Robert, a duplicate with a newer imported
consent, was merged into him. Cy never confirmed, and was asked too recently to be asked again. Di's
address bounced for good.

The command has three options:

- `--topic` names a topic to answer for, and may be repeated. Without it, every listed topic is
  answered.
- `--recipients` names a file with an address on each line. Without it, every address so far is
  answered, except one that only undone moves and their undos name.
- `--at` is the time asked about, and is now by default. Later events don't count.

A second `--recipients` or `--at` replaces the first, with no warning.

All input is checked before anything is printed. The command exits with 1 for a mistake in a file,
with 2 for a wrong option or an unreadable file, and with 3 if output was lost.

## Read an answer

Each answer has the first `reason` that applies, and cites the `event` behind it. A confirmed
consent comes with its `confirmation`.

| Reason | Send | Ask | The event that's cited |
|-|-|-|-|
| `moved` | no | no | the change or merge by which the address was given up |
| `unsubscribed` | no | no | the unsubscribe |
| `bounced` | no | no | the hard bounce |
| `consented` | **yes** | to renew | the sign-up or import |
| `awaiting_confirmation` | no | no | the sign-up |
| `expired` | no | **yes** | the sign-up or import |
| `unconfirmed` | no | **yes** | the sign-up that lapsed, or the import |
| `no_consent` | no | **yes** | none |

## Write your policy and events

The [policy](demo/policy.json) lists topics by path, beneath the root `*`, which is all mail. A
sign-up has `confirm_within_days` to be confirmed. Consent then lasts `lifetime_days`, which a topic
inherits unless it sets its own.

Each line of the [events](demo/events.jsonl) has an `id`, a time `at`, an `address` and a `type`.
The lines may be in any order.

| Type | Other fields | Meaning |
|-|-|-|
| `sign_up` | `topic` | It asks for the topic and all beneath it. |
| `confirm` | `sign_up`, an id | It confirms that sign-up, from the same address. |
| `import` | `topic`, optional `confirmed_at` | It brings consent from another system. With no date, that's unconfirmed. |
| `unsubscribe` | `topic` | It leaves the topic and all beneath it, at all the person's addresses. |
| `hard_bounce` | | It stops mail to this address, until that signs up and confirms again. Earlier consent never counts there again. |
| `soft_bounce` | | It changes nothing. |
| `change_address` | `to` | It moves the person's consent to a new address. |
| `merge` | `into` | It moves a duplicate contact's consent to the surviving one. If `address` is already given up, the two only share unsubscribes and requests. |
| `request` | `topic` | You asked the address to sign up. It gives no consent, and counts at all the person's addresses. |
| `undo` | `move`, an id | It [takes back](#mending-a-mistaken-move) that merge or change of address, from the undo's own time on. |

A move is a merge or a change of address. Sign-ups and moves at one instant go by the text order of
their ids, in which "10" is before "9". So if your records have only dates, give them ids that sort
in the true order.

A domain may be written in its own script, and may have Persian or Arabic-Indic digits. A few valid
ones are refused, as in Cherokee or some in Sinhala. Write those in their `xn--` form, as in
`ann@xn--10cl1a0b660p.lk`.

## Use it as a library

Add it to your project with `stet add PATH team/consent`, under a scope of your own.

```stet
import team/consent { Address, Event, History, Policy, Snapshot, Topic }

fn audience(policy: Policy, events: [Event], topic: Topic, at: Moment) -> List<Address> {
  history = History(policy, events)  // Checks the events, which may be in any order.
  snapshot = Snapshot(history, at)   // Folds them once, for any number of questions.
  history.addresses(at).filter(address => snapshot.decide(address, topic).may_send())
}
```

[consent.stet](consent.stet) lists the types. Make the values with `Policy.from_json`,
`Event.from_json`, `Topic.read` and `Address.read`, or build the records yourself. A `Decision` has
`may_send()`, `may_ask()`, `reason`, `event` and, for a confirmed consent, `confirmation`. It also
has the fields for [renewing and asking again](#renewing-and-asking-again). Go by its `may_ask()`,
since `reason.may_ask` knows nothing of renewals or requests.

## What to check in your own records

The program believes its events. It can't tell these mistakes from true records, so it accepts them
with no warning. Look for them before you send.

- **Moves from a placeholder,** such as `none@example.com`. Everyone that it's changed to or merged
  into counts as one person, so one's unsubscribe stops the others' mail, and a request to one
  counts for them all. Any consent that the placeholder holds goes with its next move, whoever gave
  it. Undo those moves, and any that move a contact to a placeholder. They still share the
  unsubscribes and requests up to then.
- **Stray text before the @.** `email=ann@example.com` could be a real mailbox, so an unsubscribe
  that's recorded under it misses Ann, who keeps her yes. An opening quote is refused, but correct
  any other such text yourself.
- **Another spelling of an address.** An unsubscribe misses its person if it has a curly apostrophe
  or full-width letters before the @, as in `o’brien@` or `ａｎｎ@`. One at `WEISS@` misses `weiß@`,
  and one at `ΝΊΚΟΣ.GR` misses `νίκος.gr`, since those can be different mailboxes.
- **An unsubscribe that's dated in the future.** It does nothing until then, so a typo of 2062 for
  2026 leaves the yes.
- **A mistyped new address.** The address in `to` or `into` doesn't have to confirm, so a typo sends
  the mail to a stranger. Verify it before you record the move, and
  [undo it](#mending-a-mistaken-move) if it was wrong.
- **Imports or moves at an address that has changed hands.** An import goes to whoever had its
  address at `confirmed_at`. So if Bob takes over Ann's old address, and his older consent is
  imported under it, Ann gets the yes. A move means whoever has the address at the move's own time,
  so one that was meant for Ann would move Bob and his consent, or give him somebody else's. Check
  whom each such event is about, and its dates.
- **A move from a mailbox that has a new owner.** A hard bounce only rules out earlier consent at
  its own address. If the new owner signs up there and then moves, they get the last owner's mail
  too.
- **A move that's recorded twice, or backward.** After `a@` has changed to `b@` and on to `c@`, a
  second record of the first change lets `b@` be asked to sign up. After `a@` is merged into `b@`,
  merging `b@` into `a@` doesn't change the survivor. Undo the first merge before you do that.

## Renewing and asking again

Every yes has `expires_at`, when it would turn into a no if nothing more happened. To renew consent
before then, and to limit how often you ask, give the policy all three of these:

```json
"asking": {"wait_days": 14, "max_unanswered": 2, "renew_within_days": 30}
```

Each is a whole number from 1 to 3652425, and `renew_within_days` may be 0, for no renewals. Once
`expires_at` is that many days away or less, a yes allows asking too, unless a sign-up awaits
confirmation. Wherever asking would be allowed, the first of these that applies forbids it:

| `held_back` | When | `request` | `wait_until` |
|-|-|-|-|
| `too_many` | The person has at least `max_unanswered` unanswered requests, of any age, for this topic and those above it. | the latest of those | |
| `too_soon` | Less than `wait_days` has passed since their latest request, on any topic, answered or not. | that request | the end of the wait |

Only a later, confirmed sign-up that counts for the address and topic answers a request, and an
import never does. The command leaves out a time that's past the year 9999.

To run a campaign, ask where `may_ask` is true, and record a `request` for each mail. One run may
allow asking the same person on several topics, or at several addresses. Each of those answers goes
by the requests so far, so record one request before you decide on that person's next.

**A renewal covers all that's beneath its topic,** like any other sign-up. Somebody who has `news`
and left `news/weekly` may be asked to renew `news`. If they do, they get `news/weekly` again. Say
so on your renewal form.

## Mending a mistaken move

Say that Ann moved to `anna@`, and you typed `anan@`. Keep that event. Add an `undo` of it, and the
move that you meant:

```json
{"id":"3","at":"2026-06-10T09:00:00Z","address":"ann@example.com","type":"change_address","to":"anan@example.com"}
{"id":"4","at":"2026-07-01T09:00:00Z","address":"ann@example.com","type":"undo","move":"3"}
{"id":"5","at":"2026-07-01T09:00:00Z","address":"ann@example.com","type":"change_address","to":"anna@example.com"}
```

From 1 July, `anna@` gets Ann's mail, and `anan@` drops off the list, unless another event names it.
With `--at` in late June, you can still show why mail went to `anan@`. Date both new events when you
make the correction, since earlier dates would change those answers. A wrong merge is undone in the
same way.

**Look at what has happened since the typo,** because the new move goes by its own date.

- If Ann has moved on from `anna@`, this sends her mail to an address that she gave up. Record the
  move to her newest address instead.
- If somebody else has taken over `ann@`, it moves them, and `anna@` gets mail on their consent.
  Dating the new move at the typo's time avoids that, but changes past answers.
- If Ann had left a topic before the typo, and then opted in at `anna@`, it leaves her unsubscribed.
- If a request or a soft bounce names `anan@`, it stays on the list, and may be asked to sign up.

**An undo can wake a later move that had done nothing.** If the typo was recorded twice, under two
ids, `anan@` keeps the mail until you undo both. If Ann was merged into Bob and then into Cy,
undoing the first merge gives Cy her consent.

An undone move still joins its two addresses for every unsubscribe and request that's dated at or
before its first undo, even one from before the move, and for no later one. The usual rules end or
answer those. In all else, it's as if the move had never been recorded.

**That has a price.** A stranger's unsubscribe, at a typo, a placeholder or a wrongly merged
contact, stops Ann's mail until she opts in again, and you may not ask her to. No undo takes it
back, since the records can't show that it wasn't hers.

- An undo has the same `address` as its move, and can't be dated before it. Otherwise the whole
  history is refused.
- An undo is never cited, and a second one of the same move changes nothing.
- An undo can't be undone. Record the move again.
- Later moves go ahead without the undone one. So if you had already moved `anan@` to `anna@`, that
  no longer carries Ann's consent, and you still need the move from `ann@`.
- If a later unsubscribe at `anan@` was really Ann's, record it at her own address too.

## Whose sign-up ends an unsubscribe

An unsubscribe could be from anyone who had its address then or earlier, since old mails have links
too. If the address was given up, it could also be from whoever has it next: the first to opt in
there, move to it, or change address from it. Each of them has to opt in again themselves. If a move
joins one who hasn't to another contact, the unsubscribe stands until the joined contact opts in.
Somebody who leaves by an old link, opts in again and moves back keeps their yes.

**Another contact's sign-up can still end an unsubscribe** for the address that a move brings it to.
It does so just when both of these are true:

1. It's for that topic or one above it, is confirmed, and was made after the unsubscribe, at an
   address that was already joined to the one that unsubscribed.
2. Neither contact includes anybody who could have made the unsubscribe, as above, and hasn't opted
   in again since, at an address that was already joined to that one.

So it can end one for these people, even if it was really theirs:

- Somebody who only shares it, through a placeholder or another link, and never had its address.
- Somebody who had the address only by a move that's been undone. If a true move was undone by
  mistake, record it again.
- Somebody who had a given-up address with nothing to show it but an import, an unconfirmed sign-up
  or a merge from it. Record their move to it.
- Somebody who only comes to the address after its next holder. Nor is the next holder known until
  they've come.
- A next holder who moves to the address after a change of address has joined them to the contact
  that signed up. The two are then taken for one person who is moving back. After a merge, only the
  survivor's sign-ups count for that.

## Size and speed

The program works in memory, where 3.5 million events and 4 million answers took about 15 seconds
and 2.3 GB. Two unusual kinds of history are slow, since their time grows with the square of their
size:

- Thousands of addresses that are still in use count as one person, or share unsubscribes through
  moves that were undone. Each answer reads all of those unsubscribes, so 32,000 addresses that
  shared 32,000 took up to 24 seconds for one topic.
- One address, such as an archive's, has events on thousands of topics. Signing up, leaving and
  signing up again on each of 20,000 took over a minute to answer for them all.

## What's proved, and what's tested

The promises below are proved of the library's decisions, for every history that it accepts. The
points under each one say exactly what's proved. Once a move is undone, it counts in them only as
joining its two addresses for the unsubscribes and requests that are dated at or before its first
undo.

### Mail goes just to those who have consented, and each yes shows why

- A yes is given just when the address holds a confirmed, unexpired consent to the topic or one
  above it, and no move, unsubscribe or bounce stands against it. A consent only counts if it was
  given after the address's hard bounces. If the person ever left the topic, only their later
  sign-ups count.
- Every yes cites such a consent, and the record that first confirmed it in time. At the time asked
  about, both had happened and the consent hadn't expired.
- The cited consent was given at this address, or moves carried it there. It's never one from an
  address that no chain of merges and changes links to this one.
- Every yes, and nothing else, has `expires_at`, which is when the last of the consents that count
  expires. It stops at the last `Moment`, which is after the year 20000.

### After an unsubscribe, only a later sign-up brings the mail back

- After an unsubscribe from a topic or one above it, the person is neither mailed nor asked, at any
  address that merges and changes have joined to the one that unsubscribed. Only a later, confirmed
  sign-up ends that. It has to be held by the address asked about, and made at one that was already
  joined to the one that unsubscribed.
- Whoever had the address that unsubscribed, then, earlier or next, has to opt in again themselves.
  Another contact's sign-up ends the unsubscribe just
  [as described above](#whose-sign-up-ends-an-unsubscribe).
- After an unsubscribe, the person's yes always cites a later sign-up, and never an import.

### Nothing goes to an address that has bounced or been given up

- An address that bounced for good is neither mailed nor asked, unless it later signed up and
  confirmed. Even then, no answer there cites a consent given at or before its latest hard bounce.
- An address that was given up is neither mailed nor asked. After a change of address, no import or
  merge brings the old one back into use. An address that no move names is never given up.
- A move gives up no address but its own `address`, and takes consent from no other. A merge of one
  that's already given up leaves every address and consent where it was. It still joins its two
  addresses for unsubscribes, which can turn a yes into a no.
- A request puts no old address back in use, and moves no consent.
- A no for a move, an unsubscribe or a bounce cites one that still stands.

### Nobody is asked more often than your policy allows

- Asking is allowed just when there's no consent that would give a yes, or it ends within
  `renew_within_days`, and nothing forbids asking. What forbids it is a move, an unsubscribe or a
  bounce that stands, an awaited confirmation, `too_many` or `too_soon`. So nobody is asked within
  the wait after a recorded request to any of their addresses.
- `held_back` is given just when nothing else forbids asking. It, `request` and `wait_until` are as
  [their table](#renewing-and-asking-again) says, except that `wait_until` stops at the last
  `Moment`.
- Holding somebody back leaves the rest of their decision as it was.

### An undo takes back a move, and keeps the unsubscribes that it shared

- An undo changes no decision for a time before it. From its time on, the same addresses are given
  up, and hold the same consents, as in a history without the move or any undo of it.
- An unsubscribe or a request that has reached an address still does after any undo. A yes there
  still needs a later sign-up, and the wait after the request still holds.
- Once every move between a person and other people is undone, that person's yes cites a consent
  given at one of their own addresses, and the others' later unsubscribes and requests don't reach
  them.
- Whatever is undone, a yes at the address where an unsubscribe was recorded still needs a later
  sign-up.

### An answer depends only on your policy and the events up to its time

- Two lists that have the same events up to the time asked about give the same decision, with the
  same citations, whatever their order, their repeats and their later events.
- A list of events is accepted just when no two different ones share an id, every topic is in the
  policy, every confirmation names a sign-up of its address, every undo names a move of its address
  that's no later than itself, and no import is confirmed after its own time. The history then has
  exactly those events, in order of time and then of id as text.
- A policy's settings are accepted just when `*` isn't listed, and each topic's parent is listed or
  is `*`.
- A topic covers just itself and what's beneath it. Its lifetime is the one that the settings give
  it, or else the nearest topic above it.
- `History.addresses` has just the addresses that the events so far name, leaving aside undos and
  undone moves.

### Where the proofs stop

The proofs start from `Settings`, `Event`, `Address` and `Topic` values and end at a `Decision`.
They cover calls that return, so they don't rule out a panic or a slow run. Indexes and arithmetic
that aren't proved safe are checked at run time.

The claims' terms, such as "given up", "holds" and "one person", are defined from the events alone,
in [src/rules](src/rules) and at the top of [history.stet](src/history.stet). Whether those say what
a team wants is for a reader to judge. Above all, "one person" means any addresses that moves link,
even if two people only shared an old address or a placeholder. One of them can then be stopped by
the other's unsubscribe. Nor can a proof tell whether
[your records](#what-to-check-in-your-own-records) are true.

### What's only tested

Examples, and a slow model on shuffled histories, test which reason is given and which event is
cited when several could be. They also test whether a lapsed consent is called `expired`,
`unconfirmed` or `no_consent`, and what it or an awaited confirmation cites.

Random histories test these three rules:

- Removing all requests and `asking` changes no yes, reason or citation.
- Putting the sign-ups and moves of one instant a moment apart, in order of id, changes no yes,
  reason or citation.
- If a move is undone before any unsubscribe or request, every decision is then as if it had never
  been recorded.

Only examples test the spelling of addresses and topics, what a refusal says and which event it
names, JSON, the settings' ranges, the command, and speed on large inputs.

## Where to read more

[NOTES.md](NOTES.md) has the finer rules, and [AGENTS.md](AGENTS.md) says how the code is laid out.
To check the proofs and run the tests, use `stet prove --thorough` and
`stet test --thorough --scripts`.
