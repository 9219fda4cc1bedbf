# Build News for Suspects

A broker that sends a test's failure to the squads whose changes could have caused it, and clears them as later results narrow the range. It suggests which change to test next, and sends contradictory results to a channel for unreliable tests. Changes and results can arrive in any order.

## Running it

    stet build
    TOKENS=ci:replace-with-a-random-token tmp/main --listen 127.0.0.1:7400 --data data

`TOKENS` lists the build machines' tokens, as `name:token` pairs with commas between them. Anyone who can connect can read and subscribe, and nothing is encrypted, so keep it on a private network.

Connect with any line-based TCP client. Here one connection both publishes and subscribes, and `>` marks what it sends.

    > SUBSCRIBE pay
    OK 0
    > AUTH replace-with-a-random-token
    OK
    > TEST checkout cart billing
    OK
    > FAIL checkout 4
    OK
    > PASS checkout 1
    OK
    > CHANGE 3 search index
    OK
    > CHANGE 4 web cart ui
    OK
    > CHANGE 2 pay billing
    OK
    NEWS pay 1 SUSPECT checkout changes=2
    > STATUS checkout
    OK failing pass=1 fail=4 suspects=2 missing=0
    > NEXT checkout
    OK 2
    > PASS checkout 2
    OK
    NEWS pay 2 CLEARED checkout
    > SUSPECTS checkout
    OK 1
    4 web

## The protocol
A request is one line of words, of up to 64 KiB. Replies come in the order of the requests. A name is 1 to 200 printable ASCII characters, and doesn't begin with `#`. Changes are numbered consecutively, from 1 or higher.

| Request | Meaning | Reply |
|-|-|-|
| `AUTH token` | Allows the next four on this connection | `OK` |
| `CHANGE number squad component…` | A squad's change touched these components | `OK` |
| `TEST test component…` | A test depends on these, as well as any that were given before | `OK` |
| `PASS test number` | The test passed at that change | `OK` |
| `FAIL test number` | The test failed at that change | `OK` |
| `STATUS test` | | `OK untested`, `OK passing pass=N` or `OK failing pass=N fail=N suspects=N missing=N` |
| `SUSPECTS test [after]` | Its suspects, after that number | `OK n`, then n lines of `number squad` |
| `NEXT test` | The change that would halve its suspects | `OK number`, or `OK none` with fewer than two |
| `FAILING [after]` | The failing tests, after that name | `OK n`, then n names |
| `SUBSCRIBE channel [position]` | Sends the channel's notices after that position, or from its first | `OK` and the latest position |

A change is *relevant* to a test if they share a component, or if the test has had no `TEST` yet. So send that first. `pass=none` means that the test has never passed, and `missing` counts the changes in its range that haven't been published. A listing has at most 1,000 lines, and `after` gets the next page.

A published fact gets its `OK` once it's on disk. It's always safe to send one again.

### Notices
A channel is a squad's name, or `#unreliable`. Its notices arrive between replies, as `NEWS channel position notice`. They're all kept, so a subscriber that reconnects with the last position that it saw misses nothing.

| Notice | Meaning |
|-|-|
| `SUSPECT test changes=2,5` | These changes of the squad's are suspects. It's sent again whenever they differ. After ten, `more=N` counts the rest |
| `CLEARED test` | None of the squad's changes is a suspect any longer |
| `UNRELIABLE test pass=N fail=N` | It passed and failed at one change, or at two with no relevant or missing change between them |

### Errors
A rejected request gets `ERR` and a word, and changes nothing. src/rejection.stet explains most of the words. The connection closes after `command`, `token` and these three:
- `long`: the line was too long.
- `busy`: the broker has no room for another connection.
- `down`: the store failed or is full, and a fact may or may not have been saved. Send it again later.

## What's proved
These are about the broker's state, and assume that the store's tables work as documented.
- A test's suspects are exactly the relevant changes after its last pass, up to and including its first failure after that.
- Every result is recorded. With the same relevant changes, the same results leave the same suspects in any order.
- After each fact, the squads under suspicion for a test are exactly those that own one of its suspects. So if a test has failed, and all of its results point to one relevant change, that change's squad is under suspicion.
- Whenever a squad comes under suspicion or is cleared, a notice of that is added to its channel. No notice is ever edited or removed.
- Given two or more suspects, the suggestion is one of them, and neither side of it has more than half, rounded up.

## What's only tested
- Against a slow model, in random orders: that changes and components are recorded as they were published, the changes that a notice lists, that a squad gets no other notices, and which results are contradictory.
- On a simulated network and disk: tokens, delivery to subscribers (live, slow and returning), machines that publish at once, and that a fact and its notices survive crashes and disk faults together.
- By examples: parsing, paging and the wording of replies.
- With the built program: 100,000 changes, 20,000 failing tests, 200 subscribers, the longest lines and a kill.

## Sizes
Nothing is ever deleted. Results and notices are kept on disk, and changes and tests in memory, where a million changes took about 300 MB.

Facts are applied one at a time, so a slow one delays the rest. Finding a test's suspects reads its whole range, which took half a second for a million changes. A late change notifies for all the failing tests that it could have broken in one write, which took four seconds for 250,000. A fact that needs over 256 MiB of writes or ten seconds isn't saved.
