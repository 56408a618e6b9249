# Reviews

## 2027-01-06, after `undo` was added

One bug was found. It isn't in `undo`.

### Bug: a merge overrides an unsubscribe, if a sign-up has the same time

Ann moves from `desk@` to `ann@`, and Bob takes over `desk@`. Ann leaves `news`. Bob then signs up
for it, and at the same instant his contact is merged into hers. Such ties are ordinary where records
have only dates, or where one form makes both events.

```json
{"id":"1","at":"2026-01-01T00:00:00Z","address":"desk@example.com","type":"change_address","to":"ann@example.com"}
{"id":"2","at":"2026-01-15T00:00:00Z","address":"bob@example.com","type":"change_address","to":"desk@example.com"}
{"id":"3","at":"2026-02-01T00:00:00Z","address":"ann@example.com","type":"unsubscribe","topic":"news"}
{"id":"4","at":"2026-03-01T00:00:00Z","address":"desk@example.com","type":"merge","into":"ann@example.com"}
{"id":"5","at":"2026-03-01T00:00:00Z","address":"desk@example.com","type":"sign_up","topic":"news"}
{"id":"6","at":"2026-03-02T00:00:00Z","address":"desk@example.com","type":"confirm","sign_up":"5"}
```

    tmp/main demo/policy.json events.jsonl --topic news --at 2026-12-01T00:00:00Z

**The right answer** for `ann@` is `unsubscribed`, citing 3, since she never signed up again. SPEC.md
says that a merge never overrides an unsubscribe, as do rules 2 and 3 of NOTES.md. README.md called
it proved that a sign-up which a move brings from another contact doesn't end one.

**The program** gives `ann@` `"may_send":true` and `consented`, citing Bob's sign-up 5, with no
warning. The library says yes too. So does the command if 4 is a change of address, or if the two
were linked by a placeholder that was merged into each. It rightly says `unsubscribed` without 4,
with 5 a second earlier or a second later, or with 4's id changed to 7.

### For the owner to decide

Each of these was seen. They follow the written rules, or could fairly be wanted, but could hurt.

1. **An undo can lose a true unsubscribe.** Ann moves, leaves at the new address, and the move is
   undone: her old address gets mail again. This is the open question in NOTES.md. Likewise, her old
   address may be asked the day after a request to the new one.
2. **An undo in a chain does the same further along.** Ann leaves, and is moved to `anan@` and on to
   `anna@`, where an older consent is imported. Undo the first move, and `anna@` gets a yes on that
   import, until a move from `ann@` is recorded.
3. **README.md's way to mend a typo can misdirect mail,** if something happened between the typo and
   the correction, since it dates the new move at the correction. That section gives no warning.
   - Ann had moved on from `anna@` to `newest@`. Her mail now goes to `anna@`, which she gave up.
     Recording the new move to `newest@` gives the right answer.
   - Bob had taken over `ann@`, and confirmed `offers`. He's now `moved`, and `anna@` gets `offers` on
     his consent. Dating the new move at the typo's time avoids that, but changes past answers.
   - Ann had left `news` before the typo, and then signed up and confirmed at `anna@`. Her yes there
     turns into `unsubscribed`.
4. **An undo can wake a later move that had done nothing.** If the typo was recorded twice, under two
   ids, and one is mended as README.md shows, `anan@` keeps the mail. `ann@` then cites the move to
   `anna@`, which gets none. If Ann was merged into Bob and then into Cy, undoing the first gives Cy
   her consent.
5. **A mended typo may still be asked to sign up,** if a request or a soft bounce names it. It stays
   on the list, with `no_consent` and `may_ask`.
6. **Two spellings in capitals miss an unsubscribe.** One at `WEISS@` misses `weiß@`, and one at
   `ΝΊΚΟΣ.GR` misses `νίκος.gr`. They can be different mailboxes, though NOTES.md says that case is
   ignored.
7. **Gaps that README.md or NOTES.md already name** still hold. A shared placeholder lets Bob's
   unsubscribe stop Ann's mail. An unsubscribe at `email=ann@` misses Ann. A typo gets mail without
   confirming. An import at an address that changed hands can go to the wrong holder. Moves "9" from
   `a@` to `b@` and "10" from `b@` to `c@`, at one instant, leave the mail at `b@`.

### What else was tried

- Undos: ties, a microsecond early, twice, of an undo, of itself, of a sign-up, from the wrong address
  or another spelling, and with a missing or extra field. Each was accepted or refused as it should be.
- 20,000 random, shuffled histories with many ties, at four times. The output was the same, byte for
  byte, with the undos and undone moves taken out. One mailed or asked an address that had left and
  never moved or signed up again, and it had the bug's tie.
- Odd times, international addresses, repeated JSON names, byte order marks, CR LF, an empty file, a
  line cut short, deep nesting and a full disk. The only flaw was in wording: a repeated `type` is
  refused as `"*": appears twice`.
- Speed: 3.5 million events took 13.6 to 14.8 s, and 14.9 to 17.3 s with 50,000 undos, in 1.7 GB. A
  long chain, moves back and forth, and a placeholder, each with 50,000 undos, took under 4 s.
