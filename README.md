# Build News for Suspects

A broker that sends a test's failure to the squads whose changes could have caused it, and clears them as later results narrow the range. Each squad also has a quiet channel, which gives that news by change and names the culprit. The broker suggests which change to test next, and sends contradictory results to a channel for unreliable tests. Changes and results can arrive in any order.

## Running it

    stet build
    TOKENS=ci:replace-with-a-random-token tmp/main --listen 127.0.0.1:7400 --data data

`TOKENS` lists the build machines' tokens, as `name:token` pairs with commas between them. Anyone who can connect can read and subscribe, and nothing is encrypted, so keep it on a private network.

The broker takes as many connections as its memory and open files allow, which is 704 with 1,024 files. A *reader* is a connection that has made a request and hasn't signed in. Readers can hold nine tenths of the connections, rounded down, so 633 of those 704, and the rest are kept for build machines. While they hold that many, a connection whose first request isn't `AUTH` gets `ERR busy`. A reader that leaves or signs in frees its place. This protects machines from a dashboard that leaks connections, but it's no defense against a deliberate flood.

Readers can't take all of the broker's time either. Their queries are answered one at a time, and a connection that has signed in doesn't wait in that line. Subscribers' notices have a second line, so they don't wait for queries. With 600 readers asking `STATUS` of a range of 100,000 changes, or of a million, a new machine's `AUTH` and its next fact each took about 10 ms at most.
- It's the readers who wait, each for all those ahead of it, even if its own query is quick. A round of those 600 took four seconds, and half a minute at a million changes.
- Machines still wait for each other's facts, and subscribers with many channels still slow publishing (see Sizes).
- Nothing limits how fast a client connects or sends, or how many connections stay silent. So a deliberate flood can still shut machines out.

Connect with any line-based TCP client. Here one connection both publishes and subscribes, and `>` marks what it sends.

    > SUBSCRIBE pay
    OK 0
    > AUTH replace-with-a-random-token
    OK
    > TEST checkout cart billing
    OK
    > FAIL checkout 4
    OK
    > PASS checkout 1
    OK
    > CHANGE 3 search index
    OK
    > CHANGE 4 web cart ui
    OK
    > CHANGE 2 pay billing
    OK
    NEWS pay 1 SUSPECT checkout changes=2
    > STATUS checkout
    OK failing pass=1 fail=4 suspects=2 missing=0
    > NEXT checkout
    OK 2
    > PASS checkout 2
    OK
    NEWS pay 2 CLEARED checkout
    > SUSPECTS checkout
    OK 1
    4 web

### Following your squad's briefs
One bad change can break hundreds of tests, and a squad's own channel has notices for each. Its quiet channel has one line whenever its highest suspects or culprits change, so the last line is all that you need to read. `BLAME` lists all of the squad's suspects, and `WHY` lists the tests behind one. None of this needs a token. Here it follows the example above.

    > SUBSCRIBE #brief:web
    OK 2
    NEWS #brief:web 1 BRIEF suspects=4 culprits=none
    NEWS #brief:web 2 BRIEF suspects=4 culprits=4
    > BLAME web
    OK 1
    4 tests=1 broke=1
    > WHY 4
    OK 1
    checkout culprit
    > CULPRITS
    OK 1
    4 web broke=1

A change is the *culprit* of a test when it's that test's only suspect, the test has a pass that stands, and no change in its range is missing. A culprit is still a suspect, and stops being the culprit as soon as any of that stops being true.

**A verdict is only as good as the results and components behind it.** A flaky or mistyped result, or a component that's missing from a `TEST` or a `CHANGE`, can make an innocent change the culprit. Retract the result or add to the test's components, and the squads get new briefs.

### Stepping around a change that can't be built
If `NEXT` names a change that doesn't compile, send `SKIP` and ask again. A skip is for every test, and may come before its change. Here every change from 101 to 108 is a suspect of `k`.

    > NEXT k
    OK 104
    > SKIP 104
    OK
    > NEXT k
    OK 105
    > RETRACT SKIP 104
    OK
    > NEXT k
    OK 104

When the change that would halve the suspects is skipped, `NEXT` names the nearest by number that has been published and isn't skipped, or the later of two that are as near. That needn't be a suspect. But its result has to narrow the suspects either way, so it's never before the first suspect, nor at or after the last. With no such change the reply is `OK none`, even if several suspects are left.

Skips affect only `NEXT`, and send no notices. A skipped change can still be a suspect or a culprit. A result at it counts as usual, and doesn't lift the skip.

### Memory
The broker may use as much memory as the variable `STET_MEMORY` says, or else as much as its container or machine has. To give it more, stop it and start it with a higher limit:

    STET_MEMORY=1G TOKENS=ci:replace-with-a-random-token tmp/main --listen 127.0.0.1:7400 --data data

Once its data takes three quarters of the limit, facts that add to it get `ERR down`, and so may long listings. **A large late change needs memory to spare,** well before that, since it's saved in one write with a notice for each test that it could have broken. One for 60,000 failing tests was refused at 100M, with a quarter of that in use, and saved at 120M. Smaller facts are accepted meanwhile, so a machine that gets `ERR down` has to keep its fact until it gets `OK`.

Running out of memory loses no fact that got `OK`, and the log says when it happens. Don't lower the limit to just above what the data takes. With 95% of it in use, the broker may not be able to take a connection, and so can't reply at all.

### Backups
To take a backup, stop the broker with SIGTERM, wait for it to exit, and copy its whole data folder to a new name. Then start it again. A copy that's made while it's running may be unusable.

    cp -a data backup

To restore one, stop the broker, move its folder aside, and put a copy of the backup in its place. Don't copy one over the other. Then start it again.

    mv data data.replaced && cp -a backup data

**A restore goes back to the moment of the backup.** Later facts are gone, even if they got `OK`, and so are their notices, whose positions will be given to new ones. A position can't show that this has happened, and the broker won't warn anyone. So after a restore, see to it that:
- **Every subscriber drops what it knew, and subscribes without a position.** One that returns with its old position can miss notices, such as being cleared.
- **Machines resend what they've published since the backup,** including skips and retractions, in the order that they first sent it.

### Upgrading
The first start on data from before there were briefs works them out before it listens, and gives each squad with a suspect one brief. If it's cut short, the next start carries on. It needs room on the disk, and more memory than the earlier release did. **Even an unfinished upgrade shuts out the earlier release,** so take a backup first.

With 100,000 changes from 30 squads, and 20,000 failing tests whose ranges hold 300 changes each, the earlier release ran with `STET_MEMORY=100M`. The upgrade needed 120M, and 200M leaves room for more facts. If memory runs out, the broker exits with 1, and says that the upgrade is unfinished. No fact is lost, and it carries on if you start it with a higher `STET_MEMORY`.

Data from before there were skips opens as it is, with nothing skipped. Once a skip has been saved, an earlier release refuses the data.

## The protocol
A request is one line of words, of up to 64 KiB. Replies come in the order of the requests. A name is 1 to 200 printable ASCII characters, and doesn't begin with `#`. Changes are numbered consecutively, from 1 or higher.

| Request | Meaning | Reply |
|-|-|-|
| `AUTH token` | Allows the next seven on this connection | `OK` |
| `CHANGE number squad component…` | A squad's change touched these components | `OK` |
| `TEST test component…` | A test depends on these, as well as any that were given before | `OK` |
| `PASS test number` | The test passed at that change | `OK` |
| `FAIL test number` | The test failed at that change | `OK` |
| `RETRACT PASS test number`, `RETRACT FAIL test number` | Takes that result back | `OK`, or `OK none` if there's no such result |
| `SKIP number` | That change can't be built, for any test | `OK` |
| `RETRACT SKIP number` | Takes that skip back | `OK`, or `OK none` if the change isn't skipped |
| `STATUS test` | | `OK untested`, `OK passing pass=N` or `OK failing pass=N fail=N suspects=N missing=N` |
| `SUSPECTS test [after]` | Its suspects, after that number | `OK n`, then n lines of `number squad` |
| `NEXT test` | The change that would halve its suspects, or one near it if that's skipped | `OK number`, or `OK none` with fewer than two suspects or nothing to test in its place |
| `FAILING [after]` | The failing tests, after that name | `OK n`, then n names |
| `BLAME squad [after]` | The squad's suspects, after that number | `OK n`, then n lines such as `37 tests=380 broke=12`, for a suspect of 380 tests that's the culprit of 12 |
| `WHY number [after]` | The tests that it's a suspect of, after that name | `OK n`, then n lines of `test culprit` or `test suspect` |
| `CULPRITS [after]` | Every squad's culprits, after that number | `OK n`, then n lines such as `37 pay broke=12` |
| `SUBSCRIBE channel [position]` | Sends the channel's notices after that position, or from its first | `OK` and the latest position |

A change is *relevant* to a test if they share a component, or if the test has had no `TEST` yet. So send a test's whole list of components in one `TEST`, before its results.

`pass=none` means that the test has never passed, and `missing` counts the changes in its range that haven't been published. A listing has at most 1,000 lines, and `after` gets the next page.

A published fact gets its `OK` once it's on disk. It's safe to send one again, but a retraction acts only on what has arrived. So a result or a skip that's sent after its retraction counts anew, even if it's only a retry, and a `RETRACT` that's sent again after that removes it again.

`RETRACT` removes one result or skip, however often it was sent. With a result, the opposite one at that change stands. Replies then come from the results that stand, and squads are suspected or cleared to match. Earlier notices stay, even in `#unreliable`. Changes and components can't be retracted.

### Notices
A channel is a squad's name, `#brief:` and then a squad's name, or `#unreliable`. Its notices arrive between replies, as `NEWS channel position notice`. They're all kept, so a subscriber that reconnects with the last position that it saw misses nothing, unless a backup has been restored (see Backups).

| Notice | Meaning |
|-|-|
| `SUSPECT test changes=2,5` | These changes of the squad's are suspects. It's sent again whenever they differ. After ten, `more=N` counts the rest |
| `CLEARED test` | None of the squad's changes is a suspect any longer |
| `BRIEF suspects=44,41,37 culprits=37` | The squad's changes that are a suspect of any test, and the culprit of any, highest first. An empty list is `none`, and after ten comes `,more`. It's sent whenever that text changes, and once at most for each fact |
| `UNRELIABLE test pass=N fail=N` | It passed and failed at one change, or at two with no relevant or missing change between them |

### Errors
A rejected request gets `ERR` and a word, and changes nothing. src/rejection.stet explains most of the words. The connection closes after `command`, `token` and these three:
- `long`: the line was too long.
- `busy`: the broker has no room for another connection, or for another reader.
- `down`: the broker couldn't finish the request, because it's short of memory, the disk failed or is full, or the work took too long. A fact may or may not have been saved, but never without its notices. Send it again later, and if that keeps failing, see Memory above. A subscriber can get this between notices too.

## What's proved
The numbers in parentheses are those of the rules in NOTES.md. A *fact* is anything that a build machine publishes. A result or a skip *stands* until it's retracted, and only those that stand count here. `stet prove --list-claims` prints the claims.

**Publishing**
- Only two kinds of fact are refused for what they say: a `CHANGE` that conflicts with an earlier one, and a `TEST` that would give a test over 1,000 components. Then nothing changes.
- An accepted fact is recorded as it was given, and nothing else is. It's only accepted once the store has said that it's saved. Nothing removes it later, except a `RETRACT` of that very result or skip (7).
- A retraction removes the result or skip that it names, and nothing else. If there's no such thing, nothing changes.

**Suspects**
- A test's suspects are exactly the relevant changes after its last pass, up to and including its first failure after that (1). So if a test has failed, and has only passes before a relevant, published change and only failures from it on, that change's squad is suspected.
- The reply to `SUSPECTS` lists them in order after the number that was given, with their squads, and only stops early when its page is full.
- Two brokers have the same suspects if the same changes, components and results stand, whatever the order, the repeats, the retractions and the skips (4). Which fact is refused, for a conflict or for too many components, does depend on the order.

**Suggestions**
- The test has no result yet at the suggested change. Publishing a pass or a failure of it leaves just the suspects on that side, which is at least one and never all (5).
- With two or more suspects, the suggestion is the middle one unless that's skipped. Either result then leaves at most half, rounded up (5).
- If the middle one is skipped, it's the nearest change that has been published, isn't skipped and would narrow the suspects. Of two that are as near, it's the later. If there's no such change, there's no suggestion.
- A skipped change is never suggested (5).
- Two brokers make the same suggestion if the same facts and skips stand, whatever the order (4).
- Making or retracting a skip changes nothing else that's saved, and so sends no notice. Suspects, culprits and briefs don't depend on skips (11). That the other replies don't is only tested.

**Notices**
- A squad is sent `SUSPECT` just when it has suspects and what the notice would say of them has changed. The notice has the earliest ten and the count of them all. It's sent `CLEARED` just when it had a suspect and has none left, and its own channel gets nothing else (2).
- A squad's last notice about a test is always true, and one with a suspect always has a notice (3).
- No notice is ever edited or removed, and the store gives a channel's notices in order from any position, with none left out. That a subscriber receives them all is only tested.
- Each notice in `#unreliable` names a pass and a failure that stood and contradicted each other when it was posted. Every contradiction is reported, either by its own two results or by a closer pair between them, unless they're over 2^50 changes apart (6).

**Briefs**
- A test's culprit is exactly as defined above, unless its range has over 2^50 changes.
- A squad's last brief has its highest ten suspects and culprits across all tests, and says rightly whether there are more. If it has had none, it has no suspects (9).
- After each fact, a squad gets nothing if its last brief is still true, and otherwise one brief, which differs from the last. A squad with no suspect before or after the fact gets none (9).
- If a test's results are passes before one change and failures from it on, and that change is relevant or hasn't arrived, then no other change is its culprit (10).
- Two brokers have the same culprits, and the same last briefs, if the same facts stand (4). That `BLAME`, `WHY` and `CULPRITS` agree with them is only tested.

**Connections**
- A connection that stays open after a request counts as a build machine or has a reader's place. A place is refused just if giving it would leave machines under a tenth of the connections (8). Finding how many connections there are, freeing a place and closing a refused connection are only tested.

### Where the proofs stop
- They don't cover parsing a request, checking a token or deciding who may publish. Nor do they show that a valid request always reaches the proved code. Those are only tested.
- They end with a notice in the store, the text of a `SUSPECTS` reply, or the number that `NEXT` suggests. Wording the notices and the other replies, and sending anything to a client, are only tested.
- They need the saved data to be consistent. That's proved of an empty store, and every write that this program can make is proved to keep it so. Nothing checks it at run time. So on data that an earlier version saved, the suspects, suggestions, notices and briefs are only tested, and data that was edited by hand isn't covered at all. Working out the briefs for old data is proved to lose no fact.
- They assume that the store works as documented, which includes that a write is saved whole or not at all, and survives a crash. They say nothing of what a restore takes back.
- They don't rule out a panic, or a fact that can't be saved because it's too large or slow, or because memory or the disk is full (see Sizes).

## What's only tested
- Against a slow model, with drawn changes, results, skips and retractions in random orders: the replies to `RETRACT`, `STATUS`, `NEXT`, `FAILING`, `BLAME`, `WHY` and `CULPRITS`, catching up with data from before there were briefs, the wording of notices, including `more=` and `,more`, that no fact posts a notice twice, and that a contradiction is reported again just when a retraction or a resent result brings it back. The model checks the suspects, pages, notices and briefs that are proved, too.
- On a simulated network and disk: tokens, timeouts, the room that any mix of readers leaves for machines, readers that ask at once, `ERR down` for a request that runs out of memory or panics, delivery to subscribers (live, slow and returning), that an `OK` doesn't wait for later requests, machines that publish, skip or retract at once, and that each kind of fact survives crashes and disk faults together with its notices and briefs. The same faults, and memory that runs out at each step, are tried in the first start on a small store from before there were briefs. A store from before there were skips is opened and given some.
- By examples and drawn facts: parsing, the errors, that a page has 1,000 lines, and that `BLAME` does little more work for many changes than for one with the same components.
- With the built program: 100,000 changes, 20,000 failing tests, the listings and briefs at that size, 200 subscribers, the longest lines, retractions over a long range and a long history, `NEXT` with up to 100,000 skips, a kill, restoring a backup, the cost of late changes, many readers in little memory, a late change that doesn't fit, every command with memory full, machines that are answered within five seconds beside a crowd for each kind of query and for a backlog of notices, and machines that sign in once subscribers have filled a broker with 1,024 files.
- By `slow/run.sh`, which isn't run with the other tests: filling memory with small changes, the upgrade above in too little memory, and `BLAME` in under a second with 1,000 components in each test and change.

## Sizes
Nothing but a retracted result or skip is ever deleted. Results and notices are kept on disk, and changes, tests and skips in memory, where a million changes took about 300 MB.

Facts are applied one at a time, so a slow one delays the rest.
- **A long range.** Finding a test's suspects reads its whole range, which took half a second for a million changes. `STATUS` and `NEXT` do that, and so does each result or retraction that moves the range. So 20,000 passes that arrived one by one below a failure took 40 seconds in all.
- **Stepping around skips** reads each skipped change on both sides of the middle. With all of 100,000 changes skipped, `NEXT` took about 30 ms, and with all of a million, 0.3 s.
- **Retracting a test's last pass** reads each failure back to the pass before it, which took a tenth of a second for a million.
- **A late change** does work for each test whose range it's in. It notifies for all of them in one write, which took three seconds for 250,000. A fact that needs over 512 MiB of writes or ten seconds of work isn't saved, however often it's sent. With the longest test names, 450,000 tests fitted, and took half a minute in all.
- **Many channels.** A connection with 1,000 channels takes about 400 KB, and up to a millisecond each time that it has news. With five of those listening, one machine published 900 facts a second, and with 200 it published five.

### What briefs cost
These are for 100,000 changes, 30 squads, and 20,000 failing tests whose ranges hold 300 changes each.
- **Memory.** A test keeps each squad's highest eleven suspects, however long its range is. That took the broker from 95 MB to 125 MB.
- **Publishing** those failures, bisecting them and fixing them took up to 1.5 times as long as without briefs, and so did late changes. A new test with all 100,000 changes as its suspects took 1.2 times as long, at 17 ms.
- **Two kinds of fact cost more than double.** A result that changes the briefs of all 30 squads took three times as long, at 0.7 ms. An irrelevant change that fills the last gap for all 20,000 tests, and so gives each a culprit, took five times as long, at 27 ms.
- **`BLAME`** counts when it's asked. It reads the changes up to the end of its page, and the tests whose ranges they're in. A page took about a tenth of a second at most. With 1,000 components in every test and in each of the squad's 300 changes, out of 20,000 in all, it took half a second.
  - It still grows with the number of those tests, with their components, and with how many *different* components the page's changes touch. With 300,000 different ones it took 0.7 s, or 4 s if each test's were scattered at random among them. With a million, in 1,000 changes, that took 6 s.
  - It holds those different components in memory, up to a limit that grows with the tests. That took 4 MB for the 20,000, and 60 MB for the 300,000.
- **`WHY`** reads the failing tests until its page is full, which took 20 ms at most. A page of `CULPRITS` took 2 ms.
- **Upgrading** reads each failing test's range once, and took three seconds.
