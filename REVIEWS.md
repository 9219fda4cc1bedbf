# Reviews

## 2027-01-09, of e20ef65
One small bug was found. No wrong suspect, suggestion, culprit, notice or listing was.

### Bug: with memory full, some facts get a reset and no `ERR down`
- **Input.** Start with `STET_MEMORY=100M` and sign in. Send `FAIL t 9000000`, and then `CHANGE n sK x` for n from 1 up, where K is n mod 30, until the reply is `ERR down`. That took about 325,000 changes, from 64 connections. Sign in again and send `PASS t 5`.
- **Right answer.** `OK`, or else `ERR down`. README.md says that a rejected request gets `ERR` and a word, and that `down` is the word when the store is full.
- **What it did.** It reset the connection with no reply, on each of three tries, so a machine can't tell a full broker from a network fault. The log said `task stopped: Memory`. The pass wasn't saved, and `STATUS` and `NEXT` still answered. With 30 components in each change it happened after 34,000 changes, where `FAIL u 9000000` was reset too, and `FAIL v 5` got `ERR down`.

### Gaps for the owner to decide
README.md or NOTES.md names each of these. Each was tried, and could hurt a user. Requests are separated by commas, on a fresh broker.
1. **A wrong `CHANGE` is for ever.** After `TEST t x`, `PASS t 1`, `CHANGE 2 a y`, `CHANGE 3 b x`, `FAIL t 3`, the correction `CHANGE 2 a x` gets `ERR conflict`, and 3 stays the culprit.
2. **A result that's known to be flaky still convicts.** After `CHANGE 2 a x`, `CHANGE 3 b x`, `PASS t 1`, `FAIL t 2`, `FAIL t 3`, `PASS t 2`, squad a is cleared and b is told that 3 is the culprit. Only `#unreliable` hears that the test both passed and failed at 2.
3. **A retry undoes a retraction.** After `CHANGE 2 a x`, `FAIL t 2`, a mistyped `PASS t 2000` and its `RETRACT`, a retry of that pass clears squad a again, and the test shows as passing.
4. **Components that come in parts mislead.** After `TEST t x`, `PASS t 1`, `CHANGE 2 a y`, `CHANGE 3 b x`, `FAIL t 3`, the culprit is 3. `FAIL t 2` then reports the test as unreliable. `TEST t y` makes 2 the culprit, but the report stays.
5. **`NEXT` can say `OK none` with no culprit found.** It does with two suspects after `PASS t 1`, `CHANGE 2 a x`, `CHANGE 3 a x`, `FAIL t 3`, `SKIP 2`, which is the open question in NOTES.md. It also does with one suspect and a number in the range that's never published. Skipping that number doesn't close the gap.
6. **A failure with no suspects reaches nobody.** After `TEST t x`, `CHANGE 1 a y`, `FAIL t 1`, no channel has a notice, and only a query shows it.
7. **Readers can slow publishing without a token.** With 200 connections of 1,000 channels each, one machine published about 10 facts a second. With none it published 3,600.
8. **A broker that's full stays full.** Changes are never deleted, so in the bug above it takes more memory to publish another. And a late change for 600,000 failing tests, with the longest names, got `ERR down` after ten seconds, so its squad heard nothing.
9. **A log that's cut short after a kill loses facts that got `OK`.** The proofs assume a sound store. With the log cut in half, the broker started, logged only a torn line, and called a failing test `untested`. After a clean stop, it refused to start on a cut log.

### What was tried
All of it was over TCP, with the built program.
- 700 random histories of 200 facts, with retractions, skips and kills, against a model written for this review. Every kind of query and every channel was compared after each fact. They had the longest names, names such as `PASS` and `none`, and numbers up to 2^63 − 1.
- Data from three earlier builds (79af094, d0d356f and 4b91ec6), stopped or killed, then opened by this one and given more facts, against the same model.
- Sixteen machines at once, with kills and a shutdown while busy, and a subscriber that resumed each time.
- Malformed numbers and names, tabs, CRLF, bad UTF-8, lines around 64 KiB, half-closed and half-written requests, and publishing with no token or a wrong one.
- Readers and silent connections filling a broker with 1,024 files, a subscriber that stops reading, and ten idle minutes.
- Each data file cut, altered or removed, the folder replaced while in use, and a second broker on it, also through a link.
- Listings of several pages, 100,000 changes with 20,000 failing tests, 50,000 late changes, and a history of 100,000 results. With 100,000 changes all skipped, `NEXT` took 0.07 s, or 0.5 s with 100 components in each and 1,000 in the test.
