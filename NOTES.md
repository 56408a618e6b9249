# Notes

## Rules that must always hold
1. Every yes cites one recorded consent that covers the topic, and that was confirmed and unexpired
   at the time asked about.
2. Once I leave a topic, I'm neither mailed nor asked about it or anything beneath it, until I sign
   up again myself and confirm. README.md has the limits on
   [whose sign-up ends an unsubscribe](README.md#whose-sign-up-ends-an-unsubscribe).
3. No import, undo, merge or address change puts me back on a list that I left, within
   [the same limits](README.md#whose-sign-up-ends-an-unsubscribe).
4. An address that bounced for good is neither mailed nor asked, until it has signed up and
   confirmed again. A yes there always cites a consent given after its latest hard bounce.
5. If I have consented, and nothing stands against it, I get the mail, at my newest address. I'm
   never asked at one that I've given up, and a merge of it never takes away my present address or
   my consent.
6. An answer depends only on the events up to the time asked about, so a later undo doesn't change
   it. Nor does it depend on the order in which they're supplied.
7. Sign-ups and moves at one instant are treated as if they were a moment apart.
8. Once a move is undone, I get no mail on a consent that only that move brought me. An unsubscribe
   or a request that reached my address before the undo still does.
9. With `asking` set, I'm not asked at any of my addresses until `wait_days` after my latest
   request, nor about a topic on which I've left `max_unanswered` requests unanswered.
10. No request or `asking` setting changes whether I get mail, the reason, or the event and
    confirmation that justify it.

## Other rules
These are the ones that neither SPEC.md nor README.md gives.

### Addresses
- An address is compared and printed without case, surrounding space or a final dot, so `Ann@` as
  `ann@`, and `νίκος@` as `νίκοσ@`. Tags and dots before the @ count.
- A domain is compared and printed in its ASCII form, as in `xn--bcher-kva.example` for
  `bücher.example`. An address is refused if its domain has no such form, as with an emoji, or with
  stray text such as a closing quote or `&list=news`.
- A label with Persian or Arabic-Indic digits has to follow RFC 5893 on text that runs right to
  left. So `ایران۲۴` and `shop۲۴` are accepted, and a label with both kinds of digit isn't. Very
  rarely, a valid one near the limit of 63 bytes has to be written in its `xn--` form.
- Wherever an address is read, it's refused if it begins, after any space, with an apostrophe, a
  backtick (also typed as U+1FEF), or one of ‘ ’ “ ”. Those may come later, as in `o'brien@`.

### Times and ties
- A sign-up is given at its own time. An import is given at its `confirmed_at`, or at its own time
  if it has none.
- A lifetime runs from the first confirmation that came in time, or from an import's `confirmed_at`.
  A confirmation that's late, or dated before its sign-up, is accepted and counts for nothing.
- For a topic beneath the one consented to, the shorter of the two lifetimes applies.
- A day is 24 hours, and a window or a lifetime is over at the instant that it ends.
- To end an unsubscribe or a bounce, or to answer a request, the sign-up itself has to be later, and
  not just its confirmation. A tie isn't later, and nor is a consent that ties with a bounce.
- Otherwise, all events at one instant go by the text order of their ids. So a sign-up that follows
  a move from its address stays there, and an unsubscribe that follows one could be from the next
  holder. Of several events that could be cited, the last in order of time and id is.

### Moves
- A move carries the consent that was given before it, even if it's imported later. An import that
  was given at the same instant goes with it, whatever their ids.
- A merge's `into` may name a contact by an old address, and then means whoever last had it. A
  change of address means exactly the two addresses that it names.
- An address that was given up is in use again once somebody moves to it, or signs up with it and
  confirms. It then has its own consents, but still shares unsubscribes with its earlier holder.
  Once it's confirmed, it counts as in use from the sign-up, even for a merge between the two.
- A chain of moves shares an unsubscribe or a request only if none of them was undone before its
  date. For that one, a sign-up that follows an undone move counts as made once the two were joined.

### Unsubscribes and bounces
- Leaving a narrow topic doesn't stop mail on the topic above it.
- Whoever changes address from one that was given up has had it, for later unsubscribes too.
- Whoever moves to a given-up address keeps their yes if their own opt-in had already ended the
  unsubscribe there. An opt-in stays their own through changes of address, and as a merge's
  survivor. So if Ann leaves by an old link, opts in and is merged into another contact, which then
  moves to her old address, that contact is a next holder who has to opt in.
- A bounce stays behind when its address moves. It rules out an earlier consent at that address,
  even one that a move brought. That consent still moves and can count at the new address, and an
  unsubscribe that it ended stays ended.

### Asking
- Without `asking`, or with `"asking": null`, there are no renewals and requests hold nobody back.
- A request counts at every address that moves have joined to its own, before or since, even if it
  shouldn't have been sent.
- A sign-up that counts answers a request even once it has expired, and even if it was made before
  the two addresses were joined. If a hard bounce rules it out, the request is unanswered again.

### Input and output
- An event that's supplied twice counts once, as does a recipient or a topic that's listed twice.
- One bad event refuses the whole history, even if it's later than the time asked about. That
  includes an unknown field or topic, so a retired topic stays in the policy.
- An error in reading an event gives one line number, which is its line in the file.
- The command still decides by a time past the year 9999, which it leaves out. The library returns
  it.
