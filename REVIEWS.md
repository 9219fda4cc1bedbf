# Reviews

## 2027-01-09, of e20ef65
One small bug was found. No wrong suspect, suggestion, culprit, notice or listing was.

### Bug: with memory full, some facts get a reset and no `ERR down`
- **Input.** Start with `STET_MEMORY=100M` and sign in. Send `FAIL t 9000000`, and then `CHANGE n sK x` for n from 1 up, where K is n mod 30, until the reply is `ERR down`. That took about 325,000 changes, from 64 connections. Sign in again and send `PASS t 5`.
- **Right answer.** `OK`, or else `ERR down`. README.md says that a rejected request gets `ERR` and a word, and that `down` is the word when the store is full.
- **What it did.** It reset the connection with no reply, on each of three tries, so a machine can't tell a full broker from a network fault. The log said `task stopped: Memory`. The pass wasn't saved, and `STATUS` and `NEXT` still answered. With 30 components in each change it happened after 34,000 changes, where `FAIL u 9000000` was reset too, and `FAIL v 5` got `ERR down`.

### Gaps for the owner to decide
README.md or NOTES.md names each of these. Each was tried, and could hurt a user. Requests are separated by commas, on a fresh broker.
1. **A wrong `CHANGE` is for ever.** After `TEST t x`, `PASS t 1`, `CHANGE 2 a y`, `CHANGE 3 b x`, `FAIL t 3`, the correction `CHANGE 2 a x` gets `ERR conflict`, and 3 stays the culprit.
2. **A result that's known to be flaky still convicts.** After `CHANGE 2 a x`, `CHANGE 3 b x`, `PASS t 1`, `FAIL t 2`, `FAIL t 3`, `PASS t 2`, squad a is cleared and b is told that 3 is the culprit. Only `#unreliable` hears that the test both passed and failed at 2.
3. **A retry undoes a retraction.** After `CHANGE 2 a x`, `FAIL t 2`, a mistyped `PASS t 2000` and its `RETRACT`, a retry of that pass clears squad a again, and the test shows as passing.
4. **Components that come in parts mislead.** After `TEST t x`, `PASS t 1`, `CHANGE 2 a y`, `CHANGE 3 b x`, `FAIL t 3`, the culprit is 3. `FAIL t 2` then reports the test as unreliable. `TEST t y` makes 2 the culprit, but the report stays.
5. **`NEXT` can say `OK none` with no culprit found.** It does with two suspects after `PASS t 1`, `CHANGE 2 a x`, `CHANGE 3 a x`, `FAIL t 3`, `SKIP 2`, which is the open question in NOTES.md. It also does with one suspect and a number in the range that's never published. Skipping that number doesn't close the gap.
6. **A failure with no suspects reaches nobody.** After `TEST t x`, `CHANGE 1 a y`, `FAIL t 1`, no channel has a notice, and only a query shows it.
7. **Readers can slow publishing without a token.** With 200 connections of 1,000 channels each, one machine published about 10 facts a second. With none it published 3,600.
8. **A broker that's full stays full.** Changes are never deleted, so in the bug above it takes more memory to publish another. And a late change for 600,000 failing tests, with the longest names, got `ERR down` after ten seconds, so its squad heard nothing.
9. **A log that's cut short after a kill loses facts that got `OK`.** The proofs assume a sound store. With the log cut in half, the broker started, logged only a torn line, and called a failing test `untested`. After a clean stop, it refused to start on a cut log.

### What was tried
All of it was over TCP, with the built program.
- 700 random histories of 200 facts, with retractions, skips and kills, against a model written for this review. Every kind of query and every channel was compared after each fact. They had the longest names, names such as `PASS` and `none`, and numbers up to 2^63 − 1.
- Data from three earlier builds (79af094, d0d356f and 4b91ec6), stopped or killed, then opened by this one and given more facts, against the same model.
- Sixteen machines at once, with kills and a shutdown while busy, and a subscriber that resumed each time.
- Malformed numbers and names, tabs, CRLF, bad UTF-8, lines around 64 KiB, half-closed and half-written requests, and publishing with no token or a wrong one.
- Readers and silent connections filling a broker with 1,024 files, a subscriber that stops reading, and ten idle minutes.
- Each data file cut, altered or removed, the folder replaced while in use, and a second broker on it, also through a link.
- Listings of several pages, 100,000 changes with 20,000 failing tests, 50,000 late changes, and a history of 100,000 results. With 100,000 changes all skipped, `NEXT` took 0.07 s, or 0.5 s with 100 components in each and 1,000 in the test.

## 2027-01-09, of 76cfe72
This second review looked where the one above didn't. It found one new bug, which is of speed, and a worse case of the bug above. It found no wrong answer and no lost fact.

### Bug: with a quarter of its memory in use, the broker resets a late change every time
This widens the bug above, which is still open. Memory doesn't have to be full.
- **Input.** Start with `STET_MEMORY=100M` and sign in. Send `FAIL suite/caseI 3` for I from 0 to 59,999, which leaves the process at 24 MB. Then send `CHANGE 1 a x`.
- **Right answer.** `OK` and a notice to `a` for each test, or else `ERR down`, as README.md says under Errors.
- **What it did.** It reset the connection with no reply, on each of three tries. A restart didn't help. Squad `a` heard nothing, and the log said `task stopped: Memory`. It then accepted 50,000 other changes, so to a machine it looks like a healthy broker and a bad network. With 40,000 tests the change was saved.

### Bug: a page of `BLAME` takes up to half a minute when a squad's changes touch many components
- **Input.** Send `CHANGE n z y` for n from 1 to 99,700. For n from 99,701 to 100,000, send `CHANGE n a` with C components, `mK` for K = (n × C + j) mod 20,000 and j below C. For each of 20,000 tests `tI`, send `TEST` with T components, `mK` for K = (I + j) mod 20,000 and j below T, then `PASS tI 99700` and `FAIL tI 100000`. Ask `BLAME a`.
- **Right answer.** Its 300 lines in under a second. The ticket for briefs (0c37bc3) says "With 100,000 changes and 20,000 failing tests whose ranges hold 300 changes each, a page of any listing takes under a second". README.md gives 0.9 s for tests of 1,000 components, and doesn't say that the size of a change matters.
- **What it did.** It took these times, on two tries each. A machine could sign in and publish meanwhile. With those 300 changes shared among 30 squads, the last row took 0.4 s.

| Components in a test (T) | In a change (C) | `BLAME a` | `WHY 99800` |
|-|-|-|-|
| 1,000 | 1 | 0.3 s | 0.02 s |
| 200 | 300 | 1.7 s | 0.06 s |
| 1,000 | 100 | 2.7 to 4.5 s | 0.05 s |
| 1,000 | 1,000 | 26 to 28 s | 0.2 s |

### More gaps for the owner to decide
10. **Readers' queries can keep a machine from signing in.** Rule 8 keeps connections for machines, but not time. With 600 readers asking `STATUS` of a test with 100,000 changes in its range, a new machine's `AUTH` took 25 s, and with 200 it took 8 s. With a million changes and one `NEXT` from each of 600, it had no reply in five minutes. At 100,000 changes, a machine that was already connected wasn't delayed. This is how the server library holds off new callers, so it isn't counted as a bug.
11. **An upgrade that runs out of memory leaves data that neither release starts on.** Give d0d356f `STET_MEMORY=100M`, 100,000 changes from 30 squads, and 20,000 failing tests with ranges of 300. It accepts them all. With the same limit, this build exits with `memory is full` at each start, and d0d356f then refuses the data. With more memory the upgrade finished, and was right. README.md says to take a backup and that it "needs room to write", but not that this means memory. With 16,000 tests, the memory in use went from 46 MB to 71 MB.
12. **After a backup is restored, a returning subscriber can miss notices with no warning.** Send `CHANGE 1 a x`, `FAIL t 1`, take a backup, send `FAIL u 1`, and read `a` up to position 2. Restore the backup, and send `PASS t 1`. `SUBSCRIBE a 2` gets `OK 2` and nothing more, so the squad never hears that it's cleared of `t` or `u`. It only gets `ERR ahead` if it returns before the channel has reached its position again. README.md advises a backup, and says nothing of restoring one.

### What was tried
All of it was over TCP, with the built program.
- `BLAME`, `WHY` and `CULPRITS` against a new model, on 25 shuffled histories of 2,600 changes. Changes had up to 4,500 components and tests up to 1,000, with numbers around 2^31, 2^62 and 2^63.
- Going back to d0d356f and 4b91ec6 after a stop or a kill, publishing there, and coming forward again. Each either refused the data or left it right.
- The upgrade to briefs with 20,000 failing tests, cut short four times by SIGKILL and four times by SIGTERM. The briefs and listings were those of an upgrade that ran through.
- Real write failures, from a limit on file size that was then lifted. The reply was `ERR down`, the broker recovered without a restart, and it kept every fact that got `OK`.
- Restarting with memory full, retracting while it's full, a kill straight after a large late change, and small facts beside one that runs out of memory. The small ones were all saved.
- 3.6 million notices to a subscriber that was also asking queries, beside an idle one and a stuck one. No position was skipped or repeated, and no query waited over 0.1 s.
- First lines that resemble HTTP, such as `STATUS //pay:t`, and tokens with `/`, `=`, `:` or letters outside ASCII. The library closes a connection whose first line is like `WHY 2 HTTP/1.1`, and the rest were answered.
- Late changes for 20,000 tests of up to 1,000 components, which took under half a second each.
