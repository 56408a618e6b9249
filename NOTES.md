# Notes

## Open questions about the spec
- Should an undone move still say who could have made an unsubscribe? It doesn't: it only joins its
  addresses, and in all else is as if never recorded. So undoing a move that was true can break
  rule 3. Ann moves from desk@, and Bob takes it, leaves `news` and moves to bob@. Ann opts in and
  is merged into him. If Bob's move is then undone, nothing shows that he had desk@, and bob@ gets a
  yes on her sign-up until his move is recorded again.
- Ann leaves by an old link, opts in again and is merged into another contact, which then moves to
  her old address. Is that her moving back, or a next holder who has to opt in? It's taken as the
  second, which sends no mail.

## Rules that must always hold
1. Every yes cites one recorded consent that covers the topic, and that was confirmed and unexpired
   at the time asked about.
2. Once I leave a topic, I get nothing on it or beneath it, and I'm not asked again, until I sign up
   again myself and confirm.
3. No import, undo, merge or address change puts me back on a list that I left.
4. Nothing goes to an address that bounced for good, until it has signed up and confirmed again.
5. If I have consented, and nothing stands against it, I get the mail, at my newest address.
6. An answer depends only on the events up to the time asked about, and not on the order in which
   they're supplied.
7. A merge of an address that I've given up never takes away my present address or my consent.
8. A yes at an address that has hard-bounced always cites a consent given after its latest hard
   bounce.
9. With `asking` set, I'm not asked at any of my addresses until `wait_days` after my latest
   request, nor about a topic on which I've left `max_unanswered` requests unanswered.
10. No request or `asking` setting changes whether I get mail, the reason, or the event and
    confirmation that justify it.
11. I'm never asked about a topic that I've left, or at an address that's given up or whose bounce
    stands.
12. An undo changes no answer for a time before it.
13. Once a move is undone, I get no mail on a consent that only that move brought me.
14. Sign-ups and moves at one instant are treated as if they were a moment apart.
15. An unsubscribe or a request that reached my address before an undo still does afterward.

## Other rules
- Addresses are compared without case, surrounding space or a final dot. Tags and dots before the @
  count.
- An address is printed in the form that's compared, so `Ann@` as `ann@`, and `νίκος@` as `νίκοσ@`.
- A domain is compared and printed in its ASCII form, as in `xn--bcher-kva.example` for
  `bücher.example`. An address is refused if its domain has no such form, as with an emoji, or with
  stray text such as a closing quote or `&list=news`.
- A label with Persian or Arabic-Indic digits has to follow RFC 5893 on text that runs right to
  left. So `ایران۲۴` and `shop۲۴` are accepted, and a label with both kinds of digit isn't. Very
  rarely, a valid one near the limit of 63 bytes has to be written in its `xn--` form.
- Wherever an address is read, it's refused if it begins, after any space, with an apostrophe, a
  backtick (also typed as U+1FEF), or one of ‘ ’ “ ”. Those may come later, as in `o'brien@`, and
  other stray text before the @, such as `email=`, is accepted.
- A lifetime runs from the first confirmation that came in time, or from an import's `confirmed_at`.
  A day is 24 hours, and a window or a lifetime is over at the instant that it ends.
- For a topic beneath the one consented to, the shorter of the two lifetimes applies.
- A confirmation that's late, or dated before its sign-up, is accepted and counts for nothing.
- To end an unsubscribe or a bounce, the sign-up itself has to be later, and a tie isn't.
- Leaving a narrow topic doesn't stop mail on the topic above it.
- A later, confirmed opt-in to a broad topic ends an unsubscribe from one beneath it, even if it's
  a renewal.
- An opt-in from before two addresses were joined doesn't end the other's unsubscribe.
- Asking is allowed when consent has lapsed or was never given, or when a yes has at most
  `renew_within_days` left, but never while a sign-up that counts awaits confirmation. Without
  `asking`, there are no renewals and requests hold nobody back. `"asking": null` is the same.
- A yes expires with the longest-lasting consent that counts, which needn't be the cited one.
- A request counts at every address that moves have joined to its own, before or since, even if it
  shouldn't have been sent. It puts no old address back in use.
- A request is answered, for one address and topic, only by a confirmed sign-up that counts there,
  even an expired one. The sign-up itself has to be later, and a tie isn't. One that a move brought
  answers it too, even if it was made before the two addresses were joined.
- A request is unanswered again if a hard bounce rules out the sign-up that answered it.
- The command leaves out an `expires_at` or a `wait_until` that's past the year 9999, but still
  decides by it. The library returns it.
- Once someone has left a topic, imports and older consents never count for it again, even after
  they opt in anew.
- A sign-up is given at its own time. An import is given at its `confirmed_at`, or at its own time
  if it has none.
- Only consent given after an address's latest hard bounce counts or is cited there, even once the
  bounce has ended, and even if a move brought it. A tie isn't after. An unsubscribe that an earlier
  consent ended stays ended, and that consent still moves, and can count at the new address.
- A change of address or a merge is trusted: the new address doesn't have to confirm.
- A move carries the consent that was given before it, even if it's imported later. An import that
  was given at the same instant goes with it, whatever their ids. A bounce stays behind.
- An undone move still joins its two addresses for every unsubscribe and request that's dated at or
  before its first undo, even one from before the move, and for no later one. In a chain, that has
  to be true of each undone move. A sign-up that follows the move counts as made once they were
  joined.
- In all else, from an undo's time on, every rule here goes by the moves that are left. That
  includes who had which address.
- An undo doesn't put its own `address` on the list of those that are answered.
- An import goes to whoever had its address at its `confirmed_at`.
- People who once shared an address, even a placeholder, share unsubscribes and requests. The
  slowness with thousands of shared unsubscribes, which README.md measures, is accepted, even if the
  moves that share them are undone.
- An address that was given up is in use again once somebody moves to it, or signs up with it and
  confirms. It then has its own consents, but still shares unsubscribes with its earlier holder.
  Once it's confirmed, it counts as in use from the sign-up, even for a merge between the two.
- An unsubscribe could be from anyone who had its address then or earlier, since old mails have
  links too. If the address was given up, it could also be from whoever has it next, by opting in
  there, moving to it or changing address from it. Each of them has to opt in again for themselves.
  If two contacts are joined, and one of them hasn't, the unsubscribe stands.
- Whoever changes address from one that was given up has had it, for later unsubscribes too.
- If an unsubscribe ties with the move that gives up its address, their ids say whether it could be
  from the next holder.
- Whoever moves to a given-up address keeps their yes if their own opt-in had already ended the
  unsubscribe there. An opt-in stays their own through changes of address, and as a merge's
  survivor. One that a merged duplicate brought isn't theirs.
- A merge whose `address` is given up when its turn comes moves no consent and gives up no address.
  It still makes its addresses one person for unsubscribes and requests, so either's unsubscribe can
  stop the other's mail.
- A merge's `into` may name a contact by an old address, and then means whoever last had it. A
  change of address means exactly the two addresses that it names.
- Events at the same instant are applied in the text order of their ids, in which "10" is before
  "9". Of several events that could be cited, the last in order of time and id is.
- That order settles every tie between a sign-up and a move. So a sign-up that follows a move from
  its address stays there, and once it's confirmed it puts the address back in use.
- An event that's supplied twice counts once. One bad event refuses the whole history, even if it's
  later than the time asked about: a reused id, an unknown topic or field, a confirmation of no
  known sign-up, an import confirmed after its own time, or an undo that names no move of its
  address or is dated before it. So a retired topic stays in the policy.
- An error in reading an event gives one line number, which is its line in the file.
- The command answers once for each recipient and topic, even if one is listed twice.
