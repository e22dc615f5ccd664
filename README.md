# Sewing line backpressure node
A transfer station for garment bundles. Sewing lines report their queues to it over TCP, and say when a cart is free. It picks the bundle and the line with the biggest difference in backlog, follows the supervisor's plans, limits changes of style, promotes bundles that have waited too long, records handoffs and reports bottlenecks.

## Running it
    stet build
    TOKENS=line-1:change-me-to-a-random-token tmp/main --listen 127.0.0.1:7070

`TOKENS` has a `name:token` for each caller, with commas between them. A station goes by that name, and the caller named `supervisor` sets plans, corrects bundles, and may settle any offer and return any bundle. Data is kept in the folder `DATA`, or in ./data. Nothing is encrypted, so keep it on the factory's own network.

| Flag | Default | How long |
|-|-|-|
| `--max-silence` | `10m` | a station's report is believed, an offer is expected to arrive, and a station that keeps refusing is doubted |
| `--min-run` | `30m` | a station keeps a style that it has changed to, on top of its setup |
| `--max-wait` | `1h` | a bundle waits before it's overdue |

Here is a session, with `>` before what the station sends:

    > AUTH change-me-to-a-random-token
    OK line-1
    > ADD b1 polo collar 20
    OK queued
    > ADD b2 tee hem 30
    OK queued
    > REPORT 0 100 polo polo:collar:5:4:15
    OK 1
    > CART c1
    OK 1 b1 polo collar 20 line-1 c1
    > ACCEPT 1
    OK 2
    > BOTTLENECKS
    OK 1
    queue tee hem no_station 30 0

## The protocol
A request is one line of words. The reply is `OK …` or `ERR word`, and a listing is `OK n` followed by n lines.

| Request | Reply | What it does |
|-|-|-|
| `AUTH token` | `OK name` | Signs in. It has to be the first line. |
| `ADD ticket style operation pieces` | `OK place` | Queues a new bundle. |
| `CORRECT ticket old new` | `OK place` | Puts a mistyped bundle right, as in "Corrections". Only the supervisor may. |
| `REPORT revision capacity style queue…` | `OK revision` | Replaces the caller's last report. |
| `CART name` | `OK slip` or `OK none` | Says that a cart is free, and gets the offer for it to carry. |
| `ACCEPT offer` | `OK revision` | Records the handoff. Take the bundle off the cart only after the `OK`. |
| `REFUSE offer` | `OK` | Puts the bundle back in its queue. |
| `RETURN offer operation` | `OK place` | Queues the bundle that left on that offer, for its next operation. Only that offer's station or the supervisor may. |
| `PLAN station number style:pieces…` | `OK number` | Replaces the station's plan with those steps, or clears it if there are none. Only the supervisor may. |
| `PLANS` | a listing of `station number style:pieces…` | Lists each station that has a plan number above 0, by name, with what handoffs have left of its steps. |
| `BUNDLE ticket` | `OK style operation pieces place` | Says where a bundle is. |
| `STATION name` | `OK revision room style` | Describes a station, counting its open offers as in "How it chooses". |
| `OFFERS station` | a listing of slips | Lists its open offers. |
| `HANDOFFS after` | a listing of `number time settled-by slip` | Lists the next 100 handoffs. Start from 0. |
| `BOTTLENECKS` | a listing | Lists what's stuck, as below. |

- A **place** is `queued`, `offered offer station` or `handed_over offer station`.
- A **slip** is `offer ticket style operation pieces station cart`.
- A report's **queue** is `style:operation:pieces:machines:setup-minutes`, and counts all that the station has accepted and not yet sewn. Its **capacity** is in pieces, for all queues together. Its **style** is what it will be set up for once it has sewn what it holds, or `-` for none. While it has work to do, `-` leaves its style as it was.
- A station's **revision** starts at 0, and rises with each report and handoff. A report has to quote the current one, so that a late report can't show room that's been filled. After `ERR stale`, repeat any `ACCEPT` that got no reply, so that its bundle is counted. Then ask `STATION`, count again and report.
- A station's plan **number** starts at 0. PLAN has to quote it and raises it by one, and nothing else changes it. PLAN's errors come in the order `bad`, `limit`, `not_yours`, `missing` (the station has never reported) and `stale`. A repeat of one that was saved is `stale`, so ask `PLANS`.

src/rejection.stet explains most errors, and a rejected request changes nothing. The connection is closed after `unknown`, `auth`, `too_long`, `busy` (too many connections) and `down` (the store failed), and after 15 idle minutes. After `down` or no reply, a write may have been saved.

It's safe to send such a write again, with two limits. A late repeat of CORRECT can be carried out a second time, so check first, as in "Corrections". And a cart gets the same offer again only while that offer is open, so repeat CART only if the cart is still free.

### Corrections
CORRECT gives a queued bundle the `new` values. `old` and `new` are each `style:operation:pieces`, and `old` has to be what BUNDLE shows. The bundle keeps its ticket, turn, wait and refusals, and everything then goes by the new values, including repeats of ADD and RETURN. Earlier handoffs stay as they were recorded.

Its errors come in the order `bad`, `not_yours`, `missing`, `away` (it's handed over, and hasn't been returned), `stale` (`old` doesn't match) and `offered` (it's on an open offer). If the bundle already has the `new` values, the request is a repeat, which isn't `away`, `stale` or `offered`, and changes nothing.

An offer never changes, since its station counts from the slip. So after `offered`, REFUSE the offer when the cart has brought the bundle back, and send the CORRECT again. That refusal counts like any other.

**Check BUNDLE and HANDOFFS before a late repeat.** If the bundle has gone back to its `old` values, by a RETURN or another correction, the node can't tell a repeat from a new correction, and carries it out. Say that a bundle is corrected from `cuff` to `hem`, hemmed, and returned for `cuff`. The same CORRECT then queues it for hemming again. So the supervisor should send it again only if BUNDLE still shows the `old` values, they're still wrong, and HANDOFFS doesn't show that the bundle has left with the `new` ones since.

### Bottlenecks
- `queue style operation cause pieces overdue-bundles`, for the 100 longest queues that are stuck. The cause is what holds up the oldest bundle: `no_station` has machines for it, `no_report` is recent and trusted, there's `no_room`, another style is `planned`, a `changeover` isn't allowed yet, or the stations are as `backed_up` as this node, going by "pieces here" in "How it chooses". With `no_cart`, it's overdue and could go now. The line shows, and is sorted by, all of the queue's pieces.
- `station name silent`, `refused` or `full`. It's refused if it has refused an offer since its report, or is doubted. It's full if what it holds, or has on its way, keeps out a bundle that would be next from its queue if the station were empty, whatever its plan.
- `offer slip`, for the 100 oldest offers that have had no answer for `--max-silence`.
- `bundle ticket refusals`, for queued or offered bundles that have been refused at least twice since they were added or last returned. It lists 100 at most, the most refused first, and then by ticket.
- `unfed station style`, for every station that has a planned style and isn't fed, even a silent one, by name. That's what to cut.

### Limits
A name is 1 to 40 ASCII letters, digits and `-_./`, but not a lone `-`. A bundle has up to 10,000 pieces. A report has up to 64 queues, with up to 10,000,000 pieces, 1,000 machines and 1,440 minutes of setup. A plan has up to 16 steps, each of 1 to 10,000,000 pieces. The node holds 256 stations, 50,000 bundles and 1,000 open offers, and a choice then takes up to about 0.1 s, or 0.15 s if every station has a plan. Free carts take turns, and other requests don't wait behind that line. Its history is on disk, and has no limit.

## How it chooses
A station is counted as if it had accepted the offers that are on their way. One that has had no answer for `--max-silence` keeps its room, but no longer counts as the station's work or sets its style. A station gets nothing if its report is too old, or if it has refused an offer since.
1. A bundle can go only where there are machines for its style and operation, and room for all of it, and where no plan keeps it out.
2. After a change of style, a station gets no other style during its **minimum run**, unless it would otherwise stand idle, or it's idle and fed. The run lasts `--min-run` plus the longest setup among the station's queues that are of that style and have machines, by its latest report.
3. Overdue bundles go first, oldest first, whatever the backlogs. If one will fit once a station has sewn what it holds, that station saves its room for it. Among the stations that it can go to, it goes where this is least:

       (pieces there + its own pieces) / machines + 2 × setup minutes

4. Otherwise the greatest positive weight wins, and that queue sends its oldest bundle that fits. **Pieces here** counts only the queued bundles that would fit at that station, now or once it has sewn what it holds. In both formulas, setup is 0 for the style that the station is on.

       (pieces here − pieces there) × machines × 60 / (60 + setup minutes)

A station is **doubted** while its last two offers to end were both refused, and the later refusal was less than `--max-silence` ago. A handoff ends that, but a report doesn't. CART takes those four steps among the stations that aren't doubted. Only if that lets no bundle go, overdue or not, does it take them among the doubted ones.

### Plans
Each handoff takes its pieces off its station's first step of that style, even when other steps come before it. A step with nothing left goes, and any excess is dropped. Plans survive reports and restarts.

A station's **planned style** is that of its first step, counting the offers on their way as accepted, oldest first. It's **fed** if a bundle of that style is queued for which it has machines, and room now or once it has sewn what it holds. It's **busy** if it has work that it has machines for, counting what's on its way.

| A station that | Its plan lets in |
|-|-|
| is fed | only its planned style |
| has a planned style, is busy and isn't fed | only the style that it's on |
| is idle and isn't fed, or has no step left | any style |

So a fed station that's busy in a minimum run of another style gets nothing. An overdue bundle doesn't break a plan, and no room is saved for one that a plan keeps out. A plan gives its station no priority, and never stops an ACCEPT.

## What's proved, and what's tested
### Proved
Of every change to the saved data (src/state_rules.stet):
- No bundle is lost or put in two places.
- A bundle's size or style changes only while it stays queued. It then keeps its turn, wait and refusals.
- Only a queued bundle is offered. An offer stays exactly as it was made until it's accepted or refused.
- A bundle is handed over only when its offer is accepted. Accepting an offer ends it and hands the bundle over, and refusing it ends it and queues the bundle again.
- How an offer ended is never changed or forgotten.

Of every request that writes (src/promises.stet):
- A request runs under the name that its connection signed in with.
- Only ADD makes a bundle.
- Only the station that holds a bundle, or the supervisor, can take it back, and only by a RETURN that names its latest handoff.
- Only that RETURN or the supervisor's CORRECT changes a bundle's operation. Its wait starts again only on that RETURN, or on every second refusal.
- Only the supervisor's CORRECT changes a bundle's style or size, and only from the values that it quotes. It saves the new values, and the bundle keeps its place, turn, wait and refusals. It changes no other bundle, no offer, no station's record and no recorded handoff.
- CORRECT is rejected in just the cases that "Corrections" gives.
- A station's record is its own last report, plus what it has accepted since. A busy station that reports `-` keeps its style.
- Each report and handoff raises the station's revision, and a report that doesn't quote the current one is rejected.
- Each refusal counts once toward doubting the offer's station, whoever sends it, and only a handoff to that station clears the count. It also counts once against the bundle, until that's returned.
- Only the supervisor's PLAN or a handoff to that station changes its plan. Each handoff counts exactly once, as in "Plans".
- PLAN has to quote the plan's number, and raises it by one. It saves the steps that it was given, and changes nothing else about the station.
- Only CART makes an offer, and only for a cart that has none. It goes to a believed station, which is one that has reported lately and refused nothing since.
- A bundle is offered only to a station that has machines for it, and room beside its other open offers. It's handed over only if the station still has machines and room for that bundle.
- A minimum run starts when a station's style is changed by a report other than its first, by a handoff, or by an offer on its way. It lasts `--min-run` plus the setup. During the run, CART offers a busy station only the style that it will be on once its carts have arrived.
- Only an ACCEPT or REFUSE from the offer's station or the supervisor ends an offer.
- Within the node's limits, these are never rejected:
  - the ADD of a new ticket, and any CART
  - a REPORT that quotes the current revision, and the supervisor's PLAN that quotes a known station's current number
  - from the offer's station or the supervisor, the REFUSE of an open offer, its ACCEPT if the station has machines and room, and the RETURN of a bundle that's still away on it

Of what CART chooses for a free cart, while fewer than 1,000 offers are open (src/routing_rules.stet):
- It follows the four steps of "How it chooses", and answers `OK none` only if they let no bundle go. Ties are only tested.
- A station's weight for a queue counts each of its bundles that the station could hold just once, and no other.
- A doubted station gets the cart only if no bundle can go to one that isn't doubted. Doubt never leaves a cart empty.
- Among the stations that it's choosing from, an overdue bundle that can go is sent before any that's newer or isn't overdue, and goes where step 3's formula is least. Otherwise the greatest weight wins.
- Whatever the plans, it never answers `OK none` while a believed station is idle, and has machines and room for a queued bundle. Nor does it then choose a doubted station, unless the idle one is doubted too. A station is idle if it has no work that it has machines for, and nothing on its way. An offer that's been unanswered for `--max-silence` only takes up room.
- It never sends a busy station another style until its setup and `--min-run` together have passed since its last reported or accepted change, unless that style is already on its way there.
- It offers a fed station only its planned style. It offers a busy station that has a planned style only that style, or the one that it's on.

### Where the proofs stop
- Plans and minimum runs are proved to be kept as each offer is made, and not as carts arrive. So a line can still get a style ahead of its plan, or in the middle of a run, if its carts arrive out of order.
- They take on trust the stations' reports, and Stet's libraries for the store and for checking a token.
- They start from a parsed request, the clock's time, and data that this program saved. They say nothing of a request that panics, which saves nothing.
- They show what a request saves. That it reaches the disk, and that the reply describes it correctly, are only tested.
- "Older" means an earlier turn. That turns follow the order of arrival is only tested. So is that no two bundles share one, which the proof of where an overdue bundle goes relies on.

### Checked at run time
The rules in src/state_rules.stet are also checked before each change is saved. One of them adds up a station's open offers again, by the store's index. That sum is checked and not proved.

### Only tested
- Random shifts compare every reply with a plain model. They use every request but AUTH, with and without plans and corrections, and with repeats, stale reports, wrong callers, the supervisor, the style `-` and a clock that's set back. They and the examples are what check the numbers of handoffs, repeats of requests other than CART, the wording of replies, which error comes first, and all the requests that only read, such as PLANS and BOTTLENECKS.
- Crashes, power cuts, a bad disk and races are simulated.
- Parsing, wrong tokens and the lengths of listings have examples, and test/run.stet fills the built server to its limits, and checks that quick requests don't wait behind a rush of slow ones.
