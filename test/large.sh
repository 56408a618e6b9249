#!/bin/sh
# Runs the built program, $PROGRAM, on a large list and on the shapes that could make it quadratic.
set -eu

count=${COUNT:-50000}

# Writes the policy, with any further settings and topics.
write_policy() {
  echo '{"confirm_within_days": 7, "lifetime_days": 365,'"${1:-}"'
    "topics": {'"${2:-}"' "news": {}, "news/weekly": {}}}' > policy.json
}

write_policy

# Runs the given awk statements for each i, and decides on the events that they print. Each event
# is a second later than the one before. A run takes under a second of CPU time, and one that's
# quadratic takes about a minute, so the limit tells them apart even on a slow machine.
decide() {
  awk -v count="$count" '
    function event(name, type, rest) {
      n++
      printf "{\"id\":\"%d\",\"at\":\"2026-%02d-%02dT%02d:%02d:%02dZ\",", n,
        1 + int(n / 86400 / 28), 1 + int(n / 86400) % 28, int(n / 3600) % 24, int(n / 60) % 60, n % 60
      printf "\"address\":\"%s@example.com\",\"type\":\"%s\"%s}\n", name, type, (rest ? "," rest : "")
    }
    function opt_in(name) {
      event(name, "sign_up", "\"topic\":\"news\"")
      event(name, "confirm", "\"sign_up\":\"" n "\"")
    }
    function leave(name) { event(name, "unsubscribe", "\"topic\":\"news/weekly\"") }
    function ask(name, topic) { event(name, "request", "\"topic\":\"" topic "\"") }
    function move(name, to) { event(name, "change_address", "\"to\":\"" to "@example.com\"") }
    function merge(name, into) { event(name, "merge", "\"into\":\"" into "@example.com\"") }
    function undo(name, id) { event(name, "undo", "\"move\":\"" id "\"") }
    BEGIN { for (i = 0; i < count; i++) { '"$1"' } }' > events.jsonl
  (ulimit -t 20 && "$PROGRAM" policy.json events.jsonl --at 2026-12-01T00:00:00Z > out)
}

# Counts the answers with this value as their reason, or in the field that's named last.
expect_count() {
  found=$(grep -cF "\"${3:-reason}\":\"$1\"" out || true)
  [ "$found" = "$2" ] || { echo "expected $2 answers of $1, but got $found"; exit 1; }
}

# Everyone signs up and moves, and every other one then leaves a topic by a link in an old mail.
decide 'opt_in("old" i); move("old" i, "new" i); if (i % 2) leave("old" i)'
expect_count consented $((count * 3 / 2))
expect_count unsubscribed $((count / 2))
expect_count moved $((count * 2))

# One address, such as a monitor's, leaves and comes back over and over.
decide 'leave("bot"); opt_in("bot")'
expect_count consented 2

# One address bounces and comes back over and over.
decide 'event("bot", "hard_bounce"); opt_in("bot")'
expect_count consented 2

# One person's consent passes through a long chain of addresses.
decide 'opt_in("a" i); move("a" i, "a" (i + 1))'
expect_count consented 2

# A whole list is merged by mistake, each time into a contact that's named by its first address.
decide 'opt_in("b" i); leave("b" i); move("a" i, "a" (i + 1)); merge("b" i, "a0")'
expect_count consented 1
expect_count unsubscribed 1

# A placeholder is merged into every contact, and only every other one has signed up.
decide 'if (i % 2) opt_in("a" i); merge("none", "a" i)'
expect_count consented "$count"
expect_count no_consent "$count"
expect_count moved 2

# One contact is merged from many records, each of which had left and come back.
decide 'leave("a" i); opt_in("a" i); merge("a" i, "all")'
expect_count consented 2

# One person leaves, and their old address is signed up and merged into them over and over.
decide 'if (!i) { move("old", "new"); leave("new") } opt_in("old"); merge("old", "new")'
expect_count consented 1
expect_count unsubscribed 1

# One person keeps leaving by an old link, opting in again and moving back.
decide 'move("old", "new"); leave("old"); opt_in("new"); move("new", "old")'
expect_count consented 2

# One person leaves by a link to each address in a long chain, opts in, and moves back along it.
decide 'move("a" i, "a" (i + 1)); leave("a" i)
  if (i == count - 1) { opt_in("a" count); for (j = count; j; j--) move("a" j, "a" (j - 1)) }'
expect_count consented 2

# Everyone's new address is mistyped, and then mended.
decide 'opt_in("old" i); move("old" i, "typo" i); undo("old" i, n); move("old" i, "new" i)'
expect_count consented $((count * 2))
expect_count moved $((count * 2))
expect_count no_consent 0

# A whole list is merged into one contact, and every merge is undone.
decide 'opt_in("a" i); merge("a" i, "all"); undo("a" i, n); leave("a" i)'
expect_count consented "$count"
expect_count unsubscribed "$count"
expect_count all@example.com 0 address

# One unsubscribe reaches a whole list through undone merges, and every other contact comes back.
decide 'if (!i) leave("none"); event("a" i, "soft_bounce"); merge("none", "a" i); undo("none", n)
  if (i % 2) opt_in("a" i)'
expect_count consented "$count"
expect_count unsubscribed $((count / 2 + 1))

# One address is mistyped over and over, and comes back each time that the stranger leaves.
decide 'move("bot", "typo"); leave("typo"); undo("bot", n - 1); opt_in("bot")'
expect_count consented 2
expect_count unsubscribed 1

# One address is mistyped over and over, and its first move is undone again each time.
decide 'move("bot", "typo" i); undo("bot", n); undo("bot", 1); opt_in("bot")'
expect_count consented 2
expect_count no_consent 0

asking() {
  echo '"asking": {"wait_days": 365, "max_unanswered": '"$1"', "renew_within_days": 365},'
}

# Everyone is due for a renewal, and has had a few requests.
write_policy "$(asking 2)"
decide 'ask("a" i, "*"); opt_in("a" i); ask("a" i, "news"); ask("a" i, "news/weekly")'
expect_count consented $((count * 2))
expect_count too_soon "$count" held_back
expect_count too_many "$count" held_back

# A placeholder is merged into a whole list, which then shares all of its requests.
write_policy "$(asking $((count + 1)))"
decide 'ask("a" i, "*"); ask("a" i, "news/weekly"); merge("none", "a" i)'
expect_count too_soon "$count" held_back
expect_count too_many "$count" held_back

# Each of those merges is undone, so a contact only shares the requests up to its own.
decide 'ask("a" i, "*"); ask("a" i, "news/weekly"); merge("none", "a" i); undo("none", n)'
expect_count too_soon $((count * 3 / 2)) held_back
expect_count too_many $((count / 2)) held_back

# One address is asked over and over, and there are as many topics to answer for.
topics=$(awk -v count="$count" 'BEGIN { for (i = 0; i < count; i++) printf "\"t%d\": {},", i }')
write_policy "$(asking $((count + 1)))" "$topics"
decide 'ask("bot", "*"); ask("bot", "t" i)'
expect_count too_soon 2 held_back
expect_count too_many "$count" held_back

# One address answers every one of its requests.
write_policy "$(asking 1)"
decide 'ask("bot", "news"); opt_in("bot")'
expect_count too_soon 2 held_back

# One address is merged into a whole list, which then shares all of its unsubscribes. That's known
# to be quadratic, so this list is shorter.
count=2000
write_policy
decide 'opt_in("a" i); leave("a" i); merge("a0", "a" i)'
expect_count consented $((count - 1))
expect_count unsubscribed $((count - 1))
expect_count moved 2

# The same goes for merges that are undone, since each still shares the earlier unsubscribes.
decide 'opt_in("a" i); leave("a" i); merge("a" i, "all"); undo("a" i, n)'
expect_count consented "$count"
expect_count unsubscribed "$count"
expect_count all@example.com 0 address
