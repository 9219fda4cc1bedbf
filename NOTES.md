# Notes

## Open questions
SPEC.md doesn't settle these. Each has the answer that the program gives today.
- **Who is suspected when a test has never passed?** Every relevant change up to its first failure. That can be many squads, but the guilty one is among them.
- **What's relevant to a test whose components nobody has published?** Every change, for the same reason. The others are cleared when its components arrive.
- **Does a pass count if the test also failed at that change?** Yes, since the spec says "the last pass". So a lucky pass clears a change that made a test unreliable, and only the channel for unreliable tests hears of it.
- **Can a mistake be taken back?** No, since the outcome would then depend on the order of arrival. So a pass with a far too high change number hides that test's failures below it for good. A failure with one makes each new relevant change a suspect until the test next passes, again and again.
- **Should a test's first `TEST` be taken as its whole list?** It is, until more arrive. If a list comes in parts, as one over 64 KiB must, the guilty squad can be cleared and then suspected again, and `#unreliable` can get a report that a later part explains. It's never withdrawn. The alternative is a way to say that a list is complete.
- **Can change numbers have gaps that never fill?** They're assumed not to. If they do, suspects still work, but a contradiction across a gap is never reported.
- **Should readers need a token, or have a quota?** They have neither. So anyone who can connect can take every connection, and a new build machine then gets `ERR busy`. They can also slow publishing by subscribing to many channels (README.md, Sizes).
- **How long can a range get, and how many tests can fail at once?** README.md's Sizes has the costs. A long range is read again for each result that narrows it, and a late change that's too large to save is refused every time, so its squad never hears. The alternatives are to update suspects piecemeal, and to send a fact's notices in later writes.

## Rules that must always hold
1. A test's suspects are exactly the relevant changes after its last pass, up to and including its first failure after that pass.
2. A squad hears of a failure if one of its changes is a suspect, and not otherwise.
3. Every squad that was notified hears when it's cleared, even if its subscriber was away or the broker restarted.
4. The same results leave the same suspects, in whatever order and however often they arrive.
5. Testing the suggested change narrows the suspects, whether it passes or fails.
6. Contradictory results reach the channel for unreliable tests, and no other results do.
7. Nothing that the broker answered with OK is lost.

## Other rules
- Names are case-sensitive, and a squad or a channel exists as soon as it's named.
- A change belongs to the one squad that its `CHANGE` names. It may touch no components. Publishing its number again with anything different is refused.
- A change that hasn't been published isn't a suspect until it arrives.
- A failure with no suspects goes to no squad, and shows in `FAILING`.
- The notices that one change causes for different tests come in no particular order.
- A test can have 1,000 components, and can't lose one.
- Only neighboring results are reported as contradictory, so which pairs are named can depend on the order of arrival.
- A connection can subscribe to 1,000 channels. Subscribing to one again moves its position, and a position beyond the channel's latest is refused.
- A connection with no subscription is closed after ten silent minutes. A subscriber that reads nothing for a minute while notices are waiting is disconnected.
- A blank line isn't a command, so it closes the connection. A last line with no line ending is dropped.
