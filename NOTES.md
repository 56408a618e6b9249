# Notes

## Open questions about the spec
- **Does a broad opt-in end an earlier narrow unsubscribe?** Here it does: someone who left
  `news/weekly` and later signs up for `news`, and confirms, gets `news/weekly` again.
- **Does an opt-in count if it was made before two addresses were known to be one person?** Not
  against the other address's unsubscribe. The merge or address change would then be what put the
  person back on the list, so both addresses get a no until they sign up again.
- **When is asking again allowed?** Here, when consent has lapsed or was never given. It isn't after
  an unsubscribe or a hard bounce, at an address that was given up, or while a confirmation is
  awaited. Requests aren't events, so nothing limits how often a team asks.

## Rules that must always hold
1. Every yes cites one recorded consent that covers the topic, and that was confirmed and unexpired
   at the time asked about.
2. Once I leave a topic, I get nothing on it or beneath it, and I'm not asked again, until I sign up
   again myself and confirm.
3. No import, merge or address change puts me back on a list that I left.
4. Nothing goes to an address that bounced for good, until it has signed up and confirmed again.
5. If I have consented, and nothing stands against it, I get the mail, at my newest address.
6. An answer depends only on the events up to the time asked about, and not on the order in which
   they're supplied.
