# Notes

## Rules that must always hold
A result or a skip *stands* from when it arrives until a `RETRACT` names it. A *reader* is a connection that has made a request and hasn't signed in. A change is the *culprit* of a test when it's that test's only suspect, the test has a pass that stands, and no change in its range is missing.

1. A test's suspects are exactly the relevant changes after its last pass, up to and including its first failure after that pass. Only the results that stand count.
2. A squad hears of a failure if one of its changes is a suspect, and not otherwise.
3. Every squad that was notified hears when it's cleared, even if its subscriber was away or the broker restarted. After a backup is restored, that holds only for a subscriber that drops what it knew and subscribes without a position.
4. The same standing facts give the same suspects, listings and suggestion, in whatever order and however often they arrived, and whatever else was retracted.
5. Testing the change that `NEXT` suggests narrows the suspects, whether it passes or fails. It's the change that halves them unless that's skipped, and it's never a skipped change, even after a crash.
6. Contradictory results reach the channel for unreliable tests, and no other results do. A retracted result is in no new report.
7. Nothing that the broker answered with `OK` is lost, except the one result or skip that a `RETRACT` names, and no fact is saved without its notices. That holds even if memory runs out. But a restore goes back to the moment of the backup, so machines must resend what they've published since.
8. However many readers are connected, they leave at least a tenth of the broker's connections for build machines. Short of a deliberate flood, neither their queries nor subscribers who are catching up shut machines out.
9. A squad's last brief is always true, agrees with the listings, and differs from the one before it, even after a crash. One fact gives a squad one brief at most, and a squad that has never had a suspect gets none.
10. If one relevant change really broke a test, its results are true and its components come in one `TEST`, then no other change is ever called its culprit, in whatever order the facts arrive.
11. Skips affect only `NEXT`, and send no notices.
12. A request that the running broker can't finish gets an `ERR`, never a silent reset. Only a client that has been sent part of a line and isn't reading the rest goes without.

## Other rules
- Names are case-sensitive, and may be the protocol's own words. A number may have leading zeros.
- A squad or a channel exists as soon as it's named.
- A change may touch no components.
- A change that hasn't been published isn't a suspect until it arrives.
- Across a gap in the change numbers that never fills, suspects still work, but a contradiction is never reported. Skipping the missing number doesn't fill the gap.
- A test's first `TEST` is taken as its whole list, until more arrive. If the list comes in parts, the guilty squad can be cleared and then suspected again, and `#unreliable` can get a report that a later part explains.
- A pass counts even if the test also failed at that change. So it clears that change, and only `#unreliable` hears of the failure.
- With an odd number of suspects, the change that halves them is the last of the smaller, earlier half. Nearness to a skipped one is measured from there.
- A failure with no suspects goes to no squad, and shows in `FAILING`.
- The notices that one change causes for different tests come in no particular order.
- Only neighboring results are reported as contradictory, so which pairs are named can depend on the order of arrival. A contradiction that a retraction uncovers between neighbors is reported, even if it was reported before.
- Machines share all facts, whatever their tokens, so one can retract another's.
- Any first line but a well-formed `AUTH` makes a connection a reader, even if it's rejected. So with no room for a reader, `AUTH` without a token gets `ERR busy` too.
- Subscribing to a channel again moves its position.
- A connection with no subscription is closed after ten silent minutes. A subscriber that reads nothing for a minute while notices are waiting is disconnected.
- A last line with no line ending is dropped.
