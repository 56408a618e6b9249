# Reviews

## 2027-01-06, after `undo` was added

One bug was found. It isn't in `undo`.

### Bug: a merge overrides an unsubscribe, if a sign-up has the same time

Ann moves from `desk@` to `ann@`, and Bob takes over `desk@`. Ann leaves `news`. Bob then signs up
for it, and at the same instant his contact is merged into hers. Such ties are ordinary where records
have only dates, or where one form makes both events.

```json
{"id":"1","at":"2026-01-01T00:00:00Z","address":"desk@example.com","type":"change_address","to":"ann@example.com"}
{"id":"2","at":"2026-01-15T00:00:00Z","address":"bob@example.com","type":"change_address","to":"desk@example.com"}
{"id":"3","at":"2026-02-01T00:00:00Z","address":"ann@example.com","type":"unsubscribe","topic":"news"}
{"id":"4","at":"2026-03-01T00:00:00Z","address":"desk@example.com","type":"merge","into":"ann@example.com"}
{"id":"5","at":"2026-03-01T00:00:00Z","address":"desk@example.com","type":"sign_up","topic":"news"}
{"id":"6","at":"2026-03-02T00:00:00Z","address":"desk@example.com","type":"confirm","sign_up":"5"}
```

    tmp/main demo/policy.json events.jsonl --topic news --at 2026-12-01T00:00:00Z

**The right answer** for `ann@` is `unsubscribed`, citing 3, since she never signed up again. SPEC.md
says that a merge never overrides an unsubscribe, as do rules 2 and 3 of NOTES.md. README.md called
it proved that a sign-up which a move brings from another contact doesn't end one.

**The program** gives `ann@` `"may_send":true` and `consented`, citing Bob's sign-up 5, with no
warning. The library says yes too. So does the command if 4 is a change of address, or if the two
were linked by a placeholder that was merged into each. It rightly says `unsubscribed` without 4,
with 5 a second earlier or a second later, or with 4's id changed to 7.

### For the owner to decide

Each of these was seen. They follow the written rules, or could fairly be wanted, but could hurt.

1. **An undo can lose a true unsubscribe.** Ann moves, leaves at the new address, and the move is
   undone: her old address gets mail again. This is the open question in NOTES.md. Likewise, her old
   address may be asked the day after a request to the new one.
2. **An undo in a chain does the same further along.** Ann leaves, and is moved to `anan@` and on to
   `anna@`, where an older consent is imported. Undo the first move, and `anna@` gets a yes on that
   import, until a move from `ann@` is recorded.
3. **README.md's way to mend a typo can misdirect mail,** if something happened between the typo and
   the correction, since it dates the new move at the correction. That section gives no warning.
   - Ann had moved on from `anna@` to `newest@`. Her mail now goes to `anna@`, which she gave up.
     Recording the new move to `newest@` gives the right answer.
   - Bob had taken over `ann@`, and confirmed `offers`. He's now `moved`, and `anna@` gets `offers` on
     his consent. Dating the new move at the typo's time avoids that, but changes past answers.
   - Ann had left `news` before the typo, and then signed up and confirmed at `anna@`. Her yes there
     turns into `unsubscribed`.
4. **An undo can wake a later move that had done nothing.** If the typo was recorded twice, under two
   ids, and one is mended as README.md shows, `anan@` keeps the mail. `ann@` then cites the move to
   `anna@`, which gets none. If Ann was merged into Bob and then into Cy, undoing the first gives Cy
   her consent.
5. **A mended typo may still be asked to sign up,** if a request or a soft bounce names it. It stays
   on the list, with `no_consent` and `may_ask`.
6. **Two spellings in capitals miss an unsubscribe.** One at `WEISS@` misses `weiß@`, and one at
   `ΝΊΚΟΣ.GR` misses `νίκος.gr`. They can be different mailboxes, though NOTES.md says that case is
   ignored.
7. **Gaps that README.md or NOTES.md already name** still hold. A shared placeholder lets Bob's
   unsubscribe stop Ann's mail. An unsubscribe at `email=ann@` misses Ann. A typo gets mail without
   confirming. An import at an address that changed hands can go to the wrong holder. Moves "9" from
   `a@` to `b@` and "10" from `b@` to `c@`, at one instant, leave the mail at `b@`.

### What else was tried

- Undos: ties, a microsecond early, twice, of an undo, of itself, of a sign-up, from the wrong address
  or another spelling, and with a missing or extra field. Each was accepted or refused as it should be.
- 20,000 random, shuffled histories with many ties, at four times. The output was the same, byte for
  byte, with the undos and undone moves taken out. One mailed or asked an address that had left and
  never moved or signed up again, and it had the bug's tie.
- Odd times, international addresses, repeated JSON names, byte order marks, CR LF, an empty file, a
  line cut short, deep nesting and a full disk. The only flaw was in wording: a repeated `type` is
  refused as `"*": appears twice`.
- Speed: 3.5 million events took 13.6 to 14.8 s, and 14.9 to 17.3 s with 50,000 undos, in 1.7 GB. A
  long chain, moves back and forth, and a placeholder, each with 50,000 undos, took under 4 s.

## 2027-01-07, a second look at the same code

Four more bugs were found, and the one above is still there. The first three were seen in both the
command and the library. Run each as:

    tmp/main demo/policy.json events.jsonl --topic news --at 2026-12-01T00:00:00Z

### Bug 1: a merge overrides the unsubscribe of somebody who came by an import

Ann moves away from `desk@`, and Bob takes it over. His consent is imported, he leaves `news`, and he
moves to `bob@`. Ann signs up for `news`, and is later merged into him. No two events tie.

```json
{"id":"1","at":"2026-01-01T00:00:00Z","address":"desk@example.com","type":"change_address","to":"ann@example.com"}
{"id":"2","at":"2026-02-01T00:00:00Z","address":"desk@example.com","type":"import","topic":"*","confirmed_at":"2026-01-20T00:00:00Z"}
{"id":"3","at":"2026-03-01T00:00:00Z","address":"desk@example.com","type":"unsubscribe","topic":"news"}
{"id":"4","at":"2026-04-01T00:00:00Z","address":"desk@example.com","type":"change_address","to":"bob@example.com"}
{"id":"5","at":"2026-05-01T00:00:00Z","address":"ann@example.com","type":"sign_up","topic":"news"}
{"id":"6","at":"2026-05-02T00:00:00Z","address":"ann@example.com","type":"confirm","sign_up":"5"}
{"id":"7","at":"2026-06-01T00:00:00Z","address":"ann@example.com","type":"merge","into":"bob@example.com"}
```

**The right answer** for `bob@` is `unsubscribed`, citing 3, since he never signed up again. SPEC.md
and rule 3 of NOTES.md say that a merge never overrides an unsubscribe, and README.md calls it proved
that another contact's earlier sign-up doesn't end one. An import doesn't put `desk@` back in use, but
the program does take Bob to have had it since January: it mails him `offers` on import 2.

**The program** gives `bob@` `"may_send":true`, citing Ann's sign-up 5, and so it does if 7 is a
change of address. It rightly says `unsubscribed` without 7, without 1, or if 2 is a confirmed sign-up.

### Bug 2: on the day that an address is handed over, the new holder's sign-up goes to the old one

Ann moves away from `desk@`, Bob moves to it, and he signs up there. The records have only dates, and
their ids are in the true order.

```json
{"id":"1","at":"2026-03-01T00:00:00Z","address":"desk@example.com","type":"change_address","to":"ann@example.com"}
{"id":"2","at":"2026-03-01T00:00:00Z","address":"bob@example.com","type":"change_address","to":"desk@example.com"}
{"id":"3","at":"2026-03-01T00:00:00Z","address":"desk@example.com","type":"sign_up","topic":"news"}
{"id":"4","at":"2026-03-02T00:00:00Z","address":"desk@example.com","type":"confirm","sign_up":"3"}
```

**The right answer** is a yes for `desk@`, citing 3, and `no_consent` for `ann@`. NOTES.md says that
events at one instant go by their ids, and that an address that somebody has moved to has its own
consents. So Ann had gone, and Bob had come, before the sign-up.

**The program** gives `ann@` a yes on Bob's sign-up, and `desk@` `no_consent`. With 3 a second later,
it's right. Like the last review's bug, this needs a sign-up that ties with a move, but it needs no
unsubscribe or merge.

### Bug 3: whoever changes address and signs up again on one form stays unsubscribed

```json
{"id":"1","at":"2026-02-01T00:00:00Z","address":"old@example.com","type":"unsubscribe","topic":"news"}
{"id":"2","at":"2026-03-01T00:00:00Z","address":"old@example.com","type":"change_address","to":"new@example.com"}
{"id":"3","at":"2026-03-01T00:00:00Z","address":"new@example.com","type":"sign_up","topic":"news"}
{"id":"4","at":"2026-03-02T00:00:00Z","address":"new@example.com","type":"confirm","sign_up":"3"}
```

**The right answer** for `new@` is a yes, citing 3, by rule 5 of NOTES.md. The sign-up is a month after
the unsubscribe, and by their ids it's after the move that joined the two addresses.

**The program** says `unsubscribed`, citing 1, so she's neither mailed nor asked. It says yes if 3 is a
second later, or if 3 and 4 are at `old@`.

### Bug 4: a valid domain with Persian digits refuses the whole history

**The input** is a sign-up by `ann@ایران۲۴.com`, whose digits are U+06F2 and U+06F4.

**The right answer** is to read it as `ann@xn--mgba3a4f16ahhoa.com`, as libidn2 and Python's `idna` do.
NOTES.md refuses a domain that has no ASCII form, and this has one, which the program accepts.

**The program** exits with 1, saying `"address": must be an email address`, and answers for nobody. It
also refuses the Sinhala `xn--10cl1a0b660p.lk` in its own script, and domains in Cherokee.

### For the owner to decide

Each of these was seen.

1. **A mailbox's new owner gets the last owner's mail once they move.** `a@` opts in to `news`,
   hard-bounces, opts in to `offers` alone, and changes to `b@`. Then `b@` gets `news`. NOTES.md allows it.
2. **A curly apostrophe misses an unsubscribe.** One at `o’brien@`, as a phone or a word processor may
   write it, leaves `o'brien@` with a yes. So does one at the full-width `ａｎｎ@` for `ann@`.
3. **One address with events on thousands of topics is slow,** such as an archive that signs up to each.
   With 50,000 topics, a sign-up on each took 33 s, and a request on each 0.2 s. With 20,000, signing up,
   leaving and coming back on each took 73 s. README.md names only shared unsubscribes as slow.
4. **An unsubscribe that's dated in the future does nothing until then,** with no warning. A typo of
   2062 for 2026 leaves the yes. README.md's list of what to check doesn't have it.
5. **Merging back doesn't change the survivor.** After `a@` is merged into `b@`, a merge of `b@` into
   `a@` is accepted and does nothing. It takes an undo first.
6. **A repeated change of address reopens an address that was given up.** After `a@` to `b@` and `b@`
   to `c@`, a second record of `a@` to `b@` lets `b@` be asked to sign up.
7. **A second `--recipients` or `--at` replaces the first,** with no warning, while `--topic` adds up.

### What else was tried

- 80,000 shuffled histories built from known people, half of them handing addresses on, always by a
  move or a confirmed sign-up. None mailed or asked somebody who had left, or used a stranger's consent.
  The only lost mail was to shared unsubscribes. Adding ties showed bug 3, and sign-ups that went to an
  address's last holder.
- Every character below U+32000 that Python knows, in a domain against `idna`, and in a mailbox in each
  case and accent form. Besides bug 4 and the last review's capitals, only rarities differed.
- 200,000 times with random zones and fractions matched Python's, as did their expiries. The library
  didn't panic at the first or last `Moment`, with the longest settings.
- Escaped names, fields of the wrong event or type, two events on a line, NUL padding, and odd policies
  and options were read or refused as they should be.
- 12 million events took 46 s, and a padded file of 4.4 GiB took 7 s. 800,000 events at one instant, a
  million confirmations of one sign-up, and an address handed on 200,000 times each took under 3 s.
