# Build News for Suspects

When every test failure is announced to everyone, squads stop reading the announcements. This broker tells only the squads whose changes could have caused a failure, and tells them again when they're cleared.

Build machines send it numbered changes, the components that those touch, and test results, in any order. For each failing test it works out the *suspects*, and suggests which change to test next, until one change is left as the *culprit*. Results that contradict each other go to a channel for unreliable tests.

## Getting started
Build the broker and start it. It keeps what it's sent in the folder that `--data` names.

    stet build
    TOKENS=ci:replace-with-a-random-token tmp/main --listen 127.0.0.1:7400 --data data

`TOKENS` lists the build machines' tokens, as `name:token` pairs with commas between them. Only publishing needs a token. Anyone who can connect can read and subscribe, and nothing is encrypted, so keep the broker on a private network.

Connect to that address with any line-based TCP client, such as `nc`. In the examples, `>` marks a line that you send. They follow on from each other on one connection, which plays both a build machine and a squad.

### Publish changes and results
Sign in, and say which components the test `checkout` depends on. Then publish four changes, each with its number, its squad and the components that it touched, and say that the test passed before them.

    > AUTH replace-with-a-random-token
    OK
    > TEST checkout cart billing
    OK
    > CHANGE 2 pay billing
    OK
    > CHANGE 3 search index
    OK
    > CHANGE 4 web cart ui
    OK
    > CHANGE 5 pay billing
    OK
    > PASS checkout 1
    OK

### Hear who's suspected
Each squad has a channel with its name. Subscribe to the one for `pay`, and then publish a failure.

    > SUBSCRIBE pay
    OK 0
    > FAIL checkout 5
    OK
    NEWS pay 1 SUSPECT checkout changes=2,5
    > SUSPECTS checkout
    OK 3
    2 pay
    4 web
    5 pay

A test's *range* is the changes after its last pass, up to and including its first failure after that. If it has never passed, the range starts at the first change. The suspects are the changes in the range that are *relevant*, which means that they touched one of the test's components. Change 3 didn't, so the squad `search` hears nothing.

Until a test has had a `TEST`, every change is relevant to it. So send a test's whole list of components in one `TEST`, before its results.

### Bisect to the culprit
`NEXT` names the change that would halve the suspects. Run the test there, publish the result, and ask again until the reply is `OK none`.

    > NEXT checkout
    OK 2
    > PASS checkout 2
    OK
    NEWS pay 2 SUSPECT checkout changes=5
    > NEXT checkout
    OK 4
    > FAIL checkout 4
    OK
    NEWS pay 3 CLEARED checkout
    > NEXT checkout
    OK none
    > CULPRITS
    OK 1
    4 web broke=1

A change is the culprit of a test when it's that test's only suspect, the test has a pass that hasn't been retracted, and every change in its range has been published. A culprit is still a suspect, and stops being the culprit as soon as any of that stops being true.

**A culprit is only as certain as the results and components behind it.** A flaky or mistyped result, or a component that's missing from a `TEST` or a `CHANGE`, can make an innocent change the culprit. Take the result back with `RETRACT`, or add to the test's components, and the squads hear what has changed.

### Follow your squad's briefs
One bad change can break hundreds of tests, and a squad's own channel has notices for each. So each squad also has a quiet channel, which gets one line, a *brief*, whenever its highest suspects or culprits change. The last brief is all that you need to read. `BLAME` lists all of the squad's suspects, and `WHY` lists the tests behind one.

    > SUBSCRIBE #brief:web
    OK 2
    NEWS #brief:web 1 BRIEF suspects=4 culprits=none
    NEWS #brief:web 2 BRIEF suspects=4 culprits=4
    > BLAME web
    OK 1
    4 tests=1 broke=1
    > WHY 4
    OK 1
    checkout culprit

### Step around a change that can't be built
If `NEXT` names a change that doesn't compile, send `SKIP` and ask again. Here another test fails with four suspects, and change 7 can't be built.

    > TEST login session
    OK
    > PASS login 5
    OK
    > CHANGE 6 accounts session
    OK
    > CHANGE 7 accounts session
    OK
    > CHANGE 8 accounts session
    OK
    > CHANGE 9 accounts session
    OK
    > FAIL login 9
    OK
    > NEXT login
    OK 7
    > SKIP 7
    OK
    > NEXT login
    OK 8
    > RETRACT SKIP 7
    OK
    > NEXT login
    OK 7

When the change that would halve the suspects is skipped, `NEXT` names the nearest by number that has been published and isn't skipped, or the later of two that are as near. That needn't be a suspect. But its result has to narrow the suspects either way, so it's never before the first suspect, nor at or after the last. With no such change the reply is `OK none`, even if several suspects are left.

A skip is for every test, and may come before its change. Skips affect only `NEXT`, and send no notices. A skipped change can still be a suspect or a culprit. A result at it counts as usual, and doesn't lift the skip.

## The protocol
A request is one line of words, of up to 64 KiB. Replies come in the order of the requests. A name is 1 to 200 printable ASCII characters, and doesn't begin with `#`. Changes are numbered consecutively, from 1 or higher.

| Request | Meaning | Reply |
|-|-|-|
| `AUTH token` | Allows the next seven on this connection | `OK` |
| `CHANGE number squad component…` | A squad's change touched these components | `OK` |
| `TEST test component…` | A test depends on these, as well as any that were given before | `OK` |
| `PASS test number` | The test passed at that change | `OK` |
| `FAIL test number` | The test failed at that change | `OK` |
| `RETRACT PASS test number`, `RETRACT FAIL test number` | Takes that result back | `OK`, or `OK none` if there's no such result |
| `SKIP number` | That change can't be built, for any test | `OK` |
| `RETRACT SKIP number` | Takes that skip back | `OK`, or `OK none` if the change isn't skipped |
| `STATUS test` | Whether it's failing, and over what range | `OK untested`, `OK passing pass=N` or `OK failing pass=N fail=N suspects=N missing=N` |
| `SUSPECTS test [after]` | Its suspects, after that number | `OK n`, then n lines of `number squad` |
| `NEXT test` | The change that would halve its suspects, or one near it if that's skipped | `OK number`, or `OK none` with fewer than two suspects or nothing to test in its place |
| `FAILING [after]` | The failing tests, after that name | `OK n`, then n names |
| `BLAME squad [after]` | The squad's suspects, after that number | `OK n`, then n lines such as `37 tests=380 broke=12`, for a suspect of 380 tests that's the culprit of 12 |
| `WHY number [after]` | The tests that it's a suspect of, after that name | `OK n`, then n lines of `test culprit` or `test suspect` |
| `CULPRITS [after]` | Every squad's culprits, after that number | `OK n`, then n lines such as `37 pay broke=12` |
| `SUBSCRIBE channel [position]` | Sends the channel's notices after that position, or from its first | `OK` and the latest position |

`pass=none` means that the test has never passed, and `missing` counts the changes in its range that haven't been published. A listing has at most 1,000 lines, and `after` gets the next page.

A *fact* is anything that a build machine publishes, and it gets its `OK` once it's on disk. It's safe to send one again, but a retraction acts only on what has arrived. So a result or a skip that's sent after its retraction counts anew, even if it's only a retry, and a `RETRACT` that's sent again after that removes it again.

A result or a skip *stands* until it's retracted. `RETRACT` removes one, however often it was sent. With a result, the opposite one at that change stands. Replies then come from the results that stand, and squads are suspected or cleared to match. Earlier notices stay, even in `#unreliable`. Changes and components can't be retracted.

### Notices
A channel is a squad's name, `#brief:` and then a squad's name, or `#unreliable`. Its notices arrive between replies, as `NEWS channel position notice`. They're all kept, so a subscriber that reconnects with the last position that it saw misses nothing, unless a backup has been restored (see [Backups](#backups)).

| Notice | Meaning |
|-|-|
| `SUSPECT test changes=2,5` | These changes of the squad's are suspects. It's sent again whenever they differ. After ten, `more=N` counts the rest |
| `CLEARED test` | None of the squad's changes is a suspect any longer |
| `BRIEF suspects=44,41,37 culprits=37` | The squad's changes that are a suspect of any test, and the culprit of any, highest first. An empty list is `none`, and after ten comes `,more`. It's sent whenever that text changes, and once at most for each fact |
| `UNRELIABLE test pass=N fail=N` | It passed and failed at one change, or at two with no relevant or missing change between them |

### Errors
A request that isn't carried out gets `ERR` and one of these words. It has changed nothing, unless the word is `down`.

| Word | Meaning | The connection |
|-|-|-|
| `auth` | The request publishes a fact, and this connection hasn't sent `AUTH`. | stays open |
| `args` | The command has too few or too many arguments, or `RETRACT` isn't followed by `PASS`, `FAIL` or `SKIP`. | stays open |
| `number` | A number isn't all digits, or is over 2^63 − 1, or a change's number is 0. | stays open |
| `name` | A name or a channel is malformed or too long. | stays open |
| `conflict` | That change has already been published, with another squad or other components. | stays open |
| `ahead` | The position in a `SUBSCRIBE` is beyond the channel's latest. | stays open |
| `many` | A test would have over 1,000 components, or this connection over 1,000 channels. | stays open |
| `command` | The line is blank, or doesn't begin with a command. Commands are in capitals. | closes |
| `token` | The token is wrong, or this address has sent too many wrong ones. | closes |
| `long` | The line is over 64 KiB. | closes |
| `busy` | The broker has no room for another connection, or for another reader (see [Connections](#connections)). | closes |
| `down` | The broker couldn't finish the request, because it's short of memory, the disk failed or is full, or the work took too long. | closes |

After `down`, a fact may or may not have been saved, but never without its notices. Send it again later, and if that keeps failing, see [Memory](#memory). A subscriber can get `down` between notices too.

## Looking after the broker

### Memory
The broker may use as much memory as the variable `STET_MEMORY` says, or else as much as its container or machine has. To give it more, stop it and start it with a higher limit:

    STET_MEMORY=1G TOKENS=ci:replace-with-a-random-token tmp/main --listen 127.0.0.1:7400 --data data

Once its data takes three quarters of the limit, facts that add to it get `ERR down`, and so may long listings. **A large late change needs memory to spare,** well before that, since it's saved in one write with a notice for each test that it could have broken. One for 60,000 failing tests was refused at 100M, with a quarter of that in use, and saved at 120M. Smaller facts are accepted meanwhile, so a machine that gets `ERR down` has to keep its fact until it gets `OK`.

Running out of memory loses no fact that got `OK`, and the log says when it happens. Don't lower the limit to just above what the data takes. The broker will still start, but with 95% of it in use, it may reset a new connection before it has read a request.

### Backups
To take a backup, stop the broker with SIGTERM, wait for it to exit, and copy its whole data folder to a new name. Then start it again. A copy that's made while it's running may be unusable.

    cp -a data backup

To restore one, stop the broker, move its folder aside, and put a copy of the backup in its place. Don't copy one over the other. Then start it again.

    mv data data.replaced && cp -a backup data

**A restore goes back to the moment of the backup.** Later facts are gone, even if they got `OK`, and so are their notices, whose positions will be given to new ones. A position can't show that this has happened, and the broker won't warn anyone. So after a restore, see to it that:
- **Every subscriber drops what it knew, and subscribes without a position.** One that returns with its old position can miss notices, such as being cleared.
- **Machines resend what they've published since the backup,** including skips and retractions, in the order that they first sent it.

### Upgrading
The first start on data from before there were briefs works them out before it listens, and gives each squad with a suspect one brief. Other squads get none. If it's cut short, the next start carries on. It needs room on the disk, and more memory than the earlier release did. **Even an unfinished upgrade shuts out the earlier release,** so take a backup first.

With 100,000 changes from 30 squads, and 20,000 failing tests whose ranges hold 300 changes each, the earlier release ran with `STET_MEMORY=100M`. The upgrade needed 120M, and 200M leaves room for more facts. If memory runs out, the broker exits with 1, and says that the upgrade is unfinished. No fact is lost, and it carries on if you start it with a higher `STET_MEMORY`.

Data from before there were skips opens as it is, with nothing skipped. Once a skip has been saved, an earlier release refuses the data.

### Connections
The broker takes as many connections as its memory and open files allow, which is 704 with 1,024 files. A *reader* is a connection that has made a request and hasn't signed in. Readers can hold nine tenths of the connections, rounded down, and the rest are kept for build machines. While they hold that many, a connection whose first request isn't `AUTH` gets `ERR busy`. A reader that leaves or signs in frees its place.

Readers can't take all of the broker's time either. Their queries are answered one at a time, so even a quick one waits for all those ahead of it. A machine doesn't wait in that line, and nor do subscribers' notices. When 600 readers asked for the `STATUS` of a range of 100,000 changes, a round of them took four seconds, and half a minute with a million changes. A new machine was still answered in about 10 ms.

That protects machines from a dashboard that leaks connections or asks too often. Nothing limits how fast a client connects or sends, or how many connections stay silent, so a deliberate flood can still shut machines out.

### Limits and costs
Nothing but a retracted result or skip is ever deleted. Results and notices are kept on disk, and changes, tests and skips in memory, where a million changes took about 300 MB.

Facts are applied one at a time, so a slow one delays the rest. These things can be slow.
- **A long range.** Finding a test's suspects reads its whole range, which took half a second for a million changes. `STATUS` and `NEXT` do that, and so does each result or retraction that moves the range. So 20,000 passes that arrived one by one below a failure took 40 seconds in all.
- **Stepping around skips** reads each skipped change on both sides of the middle. With all of 100,000 changes skipped, `NEXT` took about 30 ms, and with all of a million, 0.3 s.
- **Retracting a test's last pass** reads each failure back to the pass before it, which took a tenth of a second for a million.
- **A late change** does work for each test whose range it's in. It notifies for all of them in one write, which took three seconds for 250,000. A fact that needs over 512 MiB of writes or ten seconds of work isn't saved, however often it's sent. With the longest test names, 450,000 tests fitted, and took half a minute in all.
- **Many channels.** A connection with 1,000 channels takes about 400 KB, and up to a millisecond each time that it has news. With five of those listening, one machine published 900 facts a second, and with 200 it published five.

The next figures are for 100,000 changes from 30 squads, and 20,000 failing tests whose ranges hold 300 changes each. The broker held those in 125 MB, and upgrading them took three seconds.
- **Briefs** add to the work of a fact. A result that changed the briefs of all 30 squads took 0.7 ms, and a change that gave all 20,000 tests a culprit took 27 ms.
- **A page of `WHY`** took 20 ms at most, and a page of `CULPRITS` took 2 ms.
- **A page of `BLAME`** reads the tests whose ranges hold its changes, so it grows with those and their components. It took a tenth of a second at most. With 1,000 components in every test and change, out of 20,000 different ones, it took half a second and 4 MB.
- **`BLAME` can take over a second** if the page's changes touch very many *different* components. With 300,000 it took 60 MB and 0.7 s, or 4 s if each test's were scattered at random among them. With a million it took 6 s.

## What's proved
`stet prove` proves these for every input, and `stet prove --list-claims` prints the claims themselves. Only the results and skips that stand count here. The numbers in parentheses are those of the rules in NOTES.md.

**Publishing**
- Only two kinds of fact are refused for what they say: a `CHANGE` that conflicts with an earlier one, and a `TEST` that would give a test over 1,000 components. Then nothing changes.
- An accepted fact is recorded as it was given, and nothing else is. It's only accepted once the store has said that it's saved. Nothing removes it later, except a `RETRACT` of that very result or skip (7).
- A retraction removes the result or skip that it names, and nothing else. If there's no such thing, nothing changes.

**Suspects**
- A test's suspects are exactly the relevant changes after its last pass, up to and including its first failure after that (1). So if a test has failed, and has only passes before a relevant, published change and only failures from it on, that change's squad is suspected.
- The reply to `SUSPECTS` lists them in order after the number that was given, with their squads, and only stops early when its page is full.
- Two brokers have the same suspects if the same changes, components and results stand, whatever the order, the repeats, the retractions and the skips (4). Which fact is refused, for a conflict or for too many components, does depend on the order.

**Suggestions**
- The test has no result yet at the suggested change. Publishing a pass or a failure of it leaves just the suspects on that side, which is at least one and never all (5).
- With two or more suspects, the suggestion is the middle one unless that's skipped. Either result then leaves at most half, rounded up (5).
- If the middle one is skipped, it's the nearest change that has been published, isn't skipped and would narrow the suspects. Of two that are as near, it's the later. If there's no such change, there's no suggestion.
- A skipped change is never suggested (5).
- Two brokers make the same suggestion if the same facts and skips stand, whatever the order (4).
- Making or retracting a skip changes nothing else that's saved, and so sends no notice. Suspects, culprits and briefs don't depend on skips (11). That the other replies don't is only tested.

**Notices**
- A squad is sent `SUSPECT` just when it has suspects and what the notice would say of them has changed. The notice has the earliest ten and the count of them all. It's sent `CLEARED` just when it had a suspect and has none left, and its own channel gets nothing else (2).
- A squad's last notice about a test is always true, and one with a suspect always has a notice (3).
- No notice is ever edited or removed, and the store gives a channel's notices in order from any position, with none left out. That a subscriber receives them all is only tested.
- Each notice in `#unreliable` names a pass and a failure that stood and contradicted each other when it was posted. Every contradiction is reported, either by its own two results or by a closer pair between them, unless they're over 2^50 changes apart (6).

**Briefs**
- A test's culprit is exactly as defined above, unless its range has over 2^50 changes.
- A squad's last brief has its highest ten suspects and culprits across all tests, and says rightly whether there are more. If it has had none, it has no suspects (9).
- After each fact, a squad gets nothing if its last brief is still true, and otherwise one brief, which differs from the last. A squad with no suspect before or after the fact gets none (9).
- If a test's results are passes before one change and failures from it on, and that change is relevant or hasn't arrived, then no other change is its culprit (10).
- Two brokers have the same culprits, and the same last briefs, if the same facts stand (4). That `BLAME`, `WHY` and `CULPRITS` agree with them is only tested.

**Connections**
- A connection that stays open after a request counts as a build machine or has a reader's place. A place is refused just if giving it would leave machines under a tenth of the connections (8). Finding how many connections there are, freeing a place and closing a refused connection are only tested.

### Where the proofs stop
- They don't cover parsing a request, checking a token or deciding who may publish. Nor do they show that a valid request always reaches the proved code. Those are only tested.
- They end with a notice in the store, the text of a `SUSPECTS` reply, or the number that `NEXT` suggests. Wording the notices and the other replies, and sending anything to a client, are only tested.
- They need the saved data to be consistent. That's proved of an empty store, and every write that this program can make is proved to keep it so. Nothing checks it at run time. So on data that an earlier version saved, the suspects, suggestions, notices and briefs are only tested, and data that was edited by hand isn't covered at all. Working out the briefs for old data is proved to lose no fact.
- They assume that the store works as documented, which includes that a write is saved whole or not at all, and survives a crash. They say nothing of what a restore takes back.
- They don't rule out a panic, or a fact that can't be saved because it's too large or slow, or because memory or the disk is full (see [Limits and costs](#limits-and-costs)).

## What's only tested
The rest relies on tests, of four kinds. `stet test --scripts` runs the first three.

**Against a model.** Random facts are sent in random orders, both to the broker's rules and to a slow model of them.
- The two have to give the same replies to `RETRACT`, `STATUS`, `NEXT` and every listing, and word their notices alike.
- No fact may post a notice twice, and a contradiction is reported again only when a retraction or a resent result brings it back.
- Data from before there were briefs has to match the model once it's upgraded.
- Separate examples check parsing, the errors and the size of a page.

**On a simulated network and disk.** The whole program runs while clients race and faults are injected.
- Only a client with a token can publish, and silent or stuck clients are disconnected.
- Subscribers receive every notice, whether they're listening, slow or returning (3).
- Machines that publish at once get the right replies, and readers leave room for them (8).
- Each kind of fact survives crashes and disk faults, together with its notices and briefs (7).
- A request that runs out of memory or panics gets `ERR down` (12).
- Data from earlier releases opens, and an upgrade survives those faults and a lack of memory.

**With the built program.** The scripts in test/ run it over real sockets.
- It handles 100,000 changes, 20,000 failing tests, 200 subscribers and the longest lines, and survives a kill.
- At that size a page of `BLAME`, `WHY` or `CULPRITS` takes under a second, and so does `NEXT` with every change skipped.
- Changes that arrive after their results cost little more than those that arrive before.
- A machine can sign in when readers have taken all of their places, and is answered within five seconds while they keep asking (8).
- With memory full, every command gets a reply, and no fact that got `OK` is lost (7, 12).
- A backup can be restored as described above.

**With the slow scripts.** These take minutes, so they only run when you call `slow/run.sh`.
- The broker still replies once small changes have filled its memory.
- An upgrade that has too little memory says so, and finishes when it's given more.
- `BLAME` takes under a second with 1,000 components in each test and change.
