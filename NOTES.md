# Notes

## Open questions about the spec
- **Does a broad opt-in end an earlier narrow unsubscribe?** Here it does: someone who left
  `news/weekly` and later signs up for `news`, and confirms, gets `news/weekly` again.
- **Does an opt-in count if it was made before two addresses were known to be one person?** Not
  against the other address's unsubscribe. The merge or address change would then be what put the
  person back on the list, so both addresses get a no until they sign up again.
- **When is asking again allowed?** Here, when consent has lapsed or was never given. It isn't after
  an unsubscribe or a hard bounce, at an address that was given up, or while a confirmation is
  awaited. Requests aren't events, so nothing limits how often a team asks.
- **Are people who once shared an address one person?** Here they are, for good. If a placeholder
  such as `none@example.com` is changed to Ann's address, and then to Bob's, his unsubscribe stops
  her mail too. With thousands of such contacts it's also slow. The alternative is to refuse a second move from an
  address that was given up, or to keep its holders apart.
- **Whose is an import at an address that has changed hands?** Here it goes to whoever had the
  address at its `confirmed_at`. So if Bob takes over Ann's old address, and his older consent is
  imported under it, Ann gets the yes. The alternative is to count it for neither.
- **Does a new address have to confirm?** Not here, so a mistyped change of address sends the mail
  to a stranger. The alternative is to hold the consent until it does.
- **Should ids settle the order of moves at one instant?** Here they do, as text. If `a` to `b` has
  the id 9, and `b` to `c` has 10, the mail goes to `b`. The alternative is to refuse such a tie.
- **Should an answer give the address as it was typed?** Here it's the form that's compared, so
  `Ann@` is printed as `ann@`, and `νίκος@` as `νίκοσ@`. A mail server may tell those apart.

## Rules that must always hold
1. Every yes cites one recorded consent that covers the topic, and that was confirmed and unexpired
   at the time asked about.
2. Once I leave a topic, I get nothing on it or beneath it, and I'm not asked again, until I sign up
   again myself and confirm.
3. No import, merge or address change puts me back on a list that I left.
4. Nothing goes to an address that bounced for good, until it has signed up and confirmed again.
5. If I have consented, and nothing stands against it, I get the mail, at my newest address.
6. An answer depends only on the events up to the time asked about, and not on the order in which
   they're supplied.
7. A merge of an address that I've given up never takes away my present address or my consent.
8. A yes at an address that has hard-bounced always cites a consent given after its latest hard
   bounce.

## Other rules
- Addresses are compared without case, surrounding space or a final dot, and are printed that way.
  Tags and dots before the @ count.
- A domain is compared and printed in its ASCII form, as in `xn--bcher-kva.example` for
  `bücher.example`. An address is refused if its domain has no such form, as with an emoji, or with
  stray text such as a closing quote or `&list=news`.
- Wherever an address is read, it's refused if it begins, after any space, with an apostrophe, a
  backtick (also typed as U+1FEF), or one of ‘ ’ “ ”. Those may come later, as in `o'brien@`, and
  other stray text before the @, such as `email=`, is accepted.
- A lifetime runs from the first confirmation that came in time, or from an import's `confirmed_at`.
  A day is 24 hours, and a window or a lifetime is over at the instant that it ends.
- For a topic beneath the one consented to, the shorter of the two lifetimes applies.
- A confirmation that's late, or dated before its sign-up, is accepted and counts for nothing.
- To end an unsubscribe or a bounce, the sign-up itself has to be later, and a tie isn't.
- Leaving a narrow topic doesn't stop mail on the topic above it.
- Once someone has left a topic, imports and older consents never count for it again, even after
  they opt in anew.
- A sign-up is given at its own time. An import is given at its `confirmed_at`, or at its own time
  if it has none.
- Only consent given after an address's latest hard bounce counts or is cited there, even once the
  bounce has ended, and even if a move brought it. A tie isn't after. An unsubscribe that an earlier
  consent ended stays ended, and that consent still moves, and can count at the new address.
- A change of address or a merge is trusted: the new address doesn't have to confirm.
- A move carries the consent that was given up to that time, even if it's imported later. A bounce
  stays behind.
- An address that was given up is in use again once somebody moves to it, or signs up with it and
  confirms. It then has its own consents, but still shares unsubscribes with its earlier holder.
- An unsubscribe could be from anyone who had its address then or earlier, since old mails have
  links too. Each of them has to opt in again for themselves. If two contacts are joined, and one of
  them hasn't, the unsubscribe stands.
- A merge whose `address` is given up when its turn comes moves no consent and gives up no address.
  It still makes its addresses one person for unsubscribes.
- A merge's `into` may name a contact by an old address, and then means whoever last had it. A
  change of address means exactly the two addresses that it names.
- Events at the same instant are applied in the text order of their ids, in which "10" is before
  "9". Of several events that could be cited, the last in order of time and id is.
- That order also settles a tie between a merge that names an address that was given up, and a
  confirmed sign-up there. If the merge is first the address is still given up, and otherwise it's
  the new holder's.
- An event that's supplied twice counts once. One bad event refuses the whole history, even if it's
  later than the time asked about: a reused id, an unknown topic or field, a confirmation of no
  known sign-up, or an import confirmed after its own time. So a retired topic stays in the policy.
- An error in reading an event gives one line number, which is its line in the file.
- The command answers once for each recipient and topic, even if one is listed twice.
