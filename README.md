# Sewing line backpressure node
In a garment factory, cut cloth piles up at some sewing lines while others stand idle. This server, the node, decides where that cloth goes next. The lines tell it how much work they hold. Whenever a cart is free, it picks what the cart should carry and which line should get it, favoring the line whose queue is shortest beside its own. It also follows the supervisor's plans, limits costly changes of style, moves up cloth that has waited too long, records each delivery and reports where work is stuck.

## The words that it uses
- A **bundle** is a stack of cut **pieces** that travels as one, and its **ticket** is its name. It has a **style**, such as `polo`, and needs one **operation** next, such as `collar`.
- A **station**, or line, is a sewing line. It has a **queue** of work for each style and operation, and so does the node. A queue's length, or **backlog**, is counted in pieces. A bundle's **turn** is its place in the order of arrival at the node.
- A station's **report** tells the node its queues, its machines, and its **setup**, which is the minutes that it needs to change to a style. Its **room** is the number of further pieces that it can hold.
- A **cart** carries one bundle from the node to a station.
- An **offer** is the node's decision to send a bundle to a station on a cart. It has a number, and it's **open**, and keeps room at that station, until the station accepts or refuses it.
- A **handoff** is an offer that has been accepted. The bundle is then **handed over**, and stays with that station unless it's returned for its next operation.
- A **caller** is anyone who signs in. The caller named `supervisor` corrects mistyped bundles, may answer any offer and return any bundle, and can give a station a **plan**, which says what styles to sew in what order.

## Try it
Build the node and start it, with one caller and a new, empty folder for its data. It prints `listening on 127.0.0.1:7070` when it's ready, and Ctrl-C stops it.

```sh
stet build
DATA=$(mktemp -d) TOKENS=line-1:change-me-to-a-random-token tmp/main --listen 127.0.0.1:7070
```

The node speaks lines of text over TCP, so any client will do, such as `nc 127.0.0.1 7070`. This one needs only bash. Run it in a second terminal:

```bash
exec 3<>/dev/tcp/127.0.0.1/7070
cat >&3 <<'END'
AUTH change-me-to-a-random-token
ADD b1 polo collar 20
ADD b2 tee hem 30
REPORT 0 100 polo polo:collar:5:4:15
CART c1
ACCEPT 1
BOTTLENECKS
END
head -n 8 <&3
```

It prints the replies:

```text
OK line-1
OK queued
OK queued
OK 1
OK 1 b1 polo collar 20 line-1 c1
OK 2
OK 1
queue tee hem no_station 30 0
```

Here line-1 signs in and queues two bundles. It reports that it can hold 100 pieces and is set up for polos, and that it has 5 polo collars to sew, on 4 machines that take 15 minutes to set up. Cart c1 is free, so the node makes offer 1, which sends b1 to line-1. The line accepts it. The last reply lists one thing that's stuck: no station can hem the 30 tees.

## Running it in a factory
Nothing is encrypted, so keep the node on the factory's own network. It reads these environment variables:

| Variable | What it sets |
|-|-|
| `TOKENS` | It has a `name:token` for each caller, with commas between them. A token is a secret of at least 16 bytes. A station goes by its caller's name. The node won't start if a name or a token is invalid. |
| `DATA` | It names the folder for the node's data, which is ./data by default. |
| `DATA_THERE` | If it's `1`, the node refuses to start unless that folder already holds its data. Set it from the second start on. |

`--listen` gives the address, and is required. The other flags are time limits:

| Flag | Default | What it sets |
|-|-|-|
| `--max-silence` | `10m` | It's how long the node relies on a report, expects a cart to arrive, and avoids a station that keeps refusing. |
| `--min-run` | `30m` | It's how long a station keeps a style that it has changed to, on top of its setup. |
| `--max-wait` | `1h` | It's how long a bundle waits before it goes ahead of the others. |

## How it chooses
A station is counted as if it had accepted the offers that are on their way. An offer that has had no answer for `--max-silence` is **unanswered**. It keeps its room until it's accepted or refused, but no longer counts as the station's work or sets its style.

A station is **believed** if its report is less than `--max-silence` old, and it has refused no offer since. Only a believed station is offered anything. CART then goes by these four steps, which use the words busy, idle and fed as "Plans" explains them:
1. A bundle can go only where there are machines for its style and operation, and room for all of it, and where no plan keeps it out.
2. After a change of style, a station gets no other style during its **minimum run**, unless it would otherwise stand idle, or it's idle and fed. A handoff, an offer on its way, or any report but the station's first can start a run. The run lasts `--min-run` plus the longest setup among the station's queues that are of that style and have machines, by its latest report.
3. A bundle is **overdue** once it has waited for `--max-wait`. Overdue bundles go first, oldest first, whatever the backlogs. If one will fit once a station has sewn what it holds, that station saves its room for it. Among the stations that it can go to, it goes where this is least:

       (pieces there + its own pieces) / machines + 2 × setup minutes

4. Otherwise the greatest positive **weight** wins, and that queue sends its oldest bundle that fits. **Pieces here** counts only the queued bundles that would fit at that station, now or once it has sewn what it holds. In both formulas, setup is 0 for the style that the station is on.

       (pieces here − pieces there) × machines × 60 / (60 + setup minutes)

A station is **doubted** while its last two offers to end were both refused, and the later refusal was less than `--max-silence` ago. A handoff ends that, but a report doesn't. CART takes those four steps among the stations that aren't doubted. Only if that lets no bundle go, overdue or not, does it take them among the doubted ones.

### Plans
A plan is a list of **steps**, each of which asks for a number of pieces of one style. Each handoff takes its pieces off its station's first step of that style, even when other steps come before it. A step with nothing left goes, and any excess is dropped. Plans survive reports and restarts.

A station's **planned style** is that of its first step, counting the offers on their way as accepted, oldest first. It's **fed** if a bundle of that style is queued for which it has machines, and room now or once it has sewn what it holds. It's **busy** if it has work that it has machines for, counting what's on its way, and otherwise it's **idle**.

| A station that | Its plan lets in |
|-|-|
| is fed | only its planned style |
| has a planned style, is busy and isn't fed | only the style that it's on |
| is idle and isn't fed, or has no step left | any style |

So a fed station that's busy in a minimum run of another style gets nothing. An overdue bundle doesn't break a plan, and no room is saved for one that a plan keeps out. A plan gives its station no priority, and never stops an ACCEPT.

## The protocol
A request is one line of words, sent over TCP. The reply is `OK …`, or `ERR` and one of the words in "Errors". A listing is `OK n` followed by n lines.

| Request | Reply | What it does |
|-|-|-|
| `AUTH token` | `OK name` | Signs in. It has to be the first line. |
| `ADD ticket style operation pieces` | `OK place` | Queues a new bundle. If it's already known with those values, this only says where it is. |
| `CORRECT ticket old new` | `OK place` | Puts a mistyped bundle right, as in "Corrections". Only the supervisor may. |
| `REPORT revision capacity style queue…` | `OK revision` | Replaces the caller's last report. |
| `CART name` | `OK slip` or `OK none` | Says that a cart is free, and gets the offer for it to carry. `OK none` means that no bundle can go. |
| `ACCEPT offer` | `OK revision` | Records the handoff. Take the bundle off the cart only after the `OK`. |
| `REFUSE offer` | `OK` | Puts the bundle back in its queue. |
| `RETURN offer operation` | `OK place` | Queues the bundle that left on that offer, for its next operation. Only that offer's station or the supervisor may. |
| `PLAN station number style:pieces…` | `OK number` | Replaces the station's plan with those steps, or clears it if there are none. Only the supervisor may. |
| `PLANS` | a listing of `station number style:pieces…` | Lists each station that has a plan number above 0, by name, with what handoffs have left of its steps. |
| `BUNDLE ticket` | `OK style operation pieces place` | Says where a bundle is. |
| `STATION name` | `OK revision room style` | Describes a station, counting its open offers as in "How it chooses". |
| `OFFERS station` | a listing of slips | Lists its open offers. |
| `HANDOFFS after` | a listing of `number time settled-by slip` | Lists the next 100 handoffs. Start from 0. |
| `BOTTLENECKS` | a listing | Lists what's stuck, as in "Bottlenecks". |

- A **place** is `queued`, `offered offer station` or `handed_over offer station`.
- A **slip** is `offer ticket style operation pieces station cart`.
- A report's **queue** is `style:operation:pieces:machines:setup-minutes`, and counts all that the station has accepted and not yet sewn. Its **capacity** is for all of its queues together. Its **style** is what it will be set up for once it has sewn what it holds, or `-` for none. While it has work to do, `-` leaves its style as it was.
- A station's **revision** starts at 0, and rises with each report and handoff. A report has to quote the current one, so that a late report can't show room that's been filled. After `ERR stale`, repeat any `ACCEPT` that got no reply, so that its bundle is counted. Then ask `STATION`, count again and report.
- A station's plan **number** starts at 0. PLAN has to quote it and raises it by one, and nothing else changes it. PLAN's errors come in the order `bad`, `limit`, `not_yours`, `missing` (the station has never reported) and `stale`. A repeat of one that was saved is `stale`, so ask `PLANS`.

### Errors
A request that's rejected changes nothing. After these errors, the connection stays open:

| Error | What it means |
|-|-|
| `bad` | An argument is missing, extra, malformed or out of range, or a report has the same queue twice. |
| `limit` | The node can't hold another station, bundle or open offer, or the request has too many queues or steps. |
| `missing` | There's no such station, bundle or offer, or the offer that a RETURN names wasn't accepted. |
| `not_yours` | The offer was made to another station, or only the supervisor may do that. |
| `exists` | An ADD names a known ticket with other values. Or a RETURN's bundle has already come back, and now has another operation. |
| `stale` | The request doesn't quote the current revision, plan number or values of the bundle. |
| `settled` | The offer has already ended the other way. |
| `unable` | The station can't accept the bundle, since it now has no machines for that style and operation. |
| `no_room` | The station can't accept the bundle, since it now has no room for it. |
| `away` | The bundle can't be corrected, since it has been handed over and hasn't been returned. |
| `offered` | The bundle can't be corrected until its open offer is refused. |

After these, and after 15 idle minutes, the node closes the connection:

| Error | What it means |
|-|-|
| `auth` | The first line wasn't AUTH with a valid token. |
| `unknown` | The line isn't a request. |
| `too_long` | The line is longer than 16,384 bytes. |
| `busy` | The node has too many connections. |
| `down` | The node couldn't read or save its data. |

After `down` or no reply, a write may have been saved. It's safe to send it again, with two limits. A late repeat of CORRECT can be carried out a second time, so check first, as in "Corrections". And a cart gets the same offer again only while that offer is open, so repeat CART only if the cart is still free.

### Corrections
CORRECT gives a queued bundle the `new` values. `old` and `new` are each `style:operation:pieces`, and `old` has to be what BUNDLE shows. The bundle keeps its ticket, turn, wait and refusals, and everything then goes by the new values, including repeats of ADD and RETURN. Earlier handoffs stay as they were recorded.

Its errors come in the order `bad`, `not_yours`, `missing`, `away` (it's handed over, and hasn't been returned), `stale` (`old` doesn't match) and `offered` (it's on an open offer). If the bundle already has the `new` values, the request is a repeat, which isn't `away`, `stale` or `offered`, and changes nothing.

An offer never changes, since its station counts from the slip. So after `offered`, REFUSE the offer when the cart has brought the bundle back, and send the CORRECT again. That refusal counts like any other.

**Check BUNDLE and HANDOFFS before a late repeat.** If the bundle has gone back to its `old` values, by a RETURN or another correction, the node can't tell a repeat from a new correction, and carries it out. Say that a bundle is corrected from `cuff` to `hem`, hemmed, and returned for `cuff`. The same CORRECT then queues it for hemming again. So the supervisor should send it again only if BUNDLE still shows the `old` values, they're still wrong, and HANDOFFS doesn't show that the bundle has left with the `new` ones since.

### Bottlenecks
BOTTLENECKS lists five kinds of line, in this order:
- `queue style operation cause pieces overdue-bundles` is listed for each of the 100 longest queues that are stuck. The line shows, and is sorted by, all of the queue's pieces. The table below gives the causes.
- `station name silent`, `refused` or `full` is listed for a station that's holding work up. It's silent if its report is too old. It's refused if it has refused an offer since its report, or is doubted. It's full if what it holds, or has on its way, keeps out a bundle that would be next from its queue if the station were empty, whatever its plan.
- `offer slip` is listed for each of the 100 oldest offers that are unanswered.
- `bundle ticket refusals` is listed for a queued or offered bundle that has been refused at least twice since it was added or last returned. There are 100 at most, the most refused first, and then by ticket.
- `unfed station style` is listed for every station that has a planned style and isn't fed, even a silent one, by name.

A queue's cause is what holds up its oldest bundle, at the station that's nearest to taking it. The later the row, the nearer it is.

| Cause | What it means |
|-|-|
| `no_station` | No station has machines for it. |
| `no_report` | No station that has machines for it is believed. |
| `no_room` | It doesn't fit, or the room is being saved for an overdue bundle. |
| `planned` | The station's plan keeps its style out. |
| `changeover` | The station is in a minimum run of another style. |
| `backed_up` | The station's own queue is at least as long as the "pieces here" in "How it chooses". |
| `no_cart` | It could go now, and its queue has an overdue bundle. |

### Sizes
A name is 1 to 40 ASCII letters, digits and `-_./`, but not a lone `-`. A bundle has up to 10,000 pieces. A report has up to 64 queues, with up to 10,000,000 pieces, 1,000 machines and 1,440 minutes of setup. A plan has up to 16 steps, each of 1 to 10,000,000 pieces.

The node holds 256 stations, 50,000 bundles and 1,000 open offers, and a choice then takes about 0.1 s, or 0.15 s if every station has a plan. It has taken 0.3 s with the longest names and every bundle overdue. Free carts take turns, and other requests don't wait behind them all. The node's history is on disk, and has no limit.

## Limits to know about
- **A wrong `DATA` starts an empty node that reuses offer numbers.** The node only logs a warning, and a late `ACCEPT 1` for an old offer can then hand over another bundle. Since the default is ./data, starting from another folder is enough. `DATA_THERE=1` prevents that.
- **A second bundle under a known ticket is never sent.** If it has the same style, operation and size, its ADD looks like a repeat and gets `OK`. It's then in no queue, and BOTTLENECKS doesn't show it. Bundles of one cut often share those values, so check each ticket as it's typed.
- **`unfed` isn't always what to cut.** The style may already be queued, but for an operation that the line can't do, or in bundles that need the room of an unanswered offer. Cutting more of the same helps in neither case.
- **A plan counts handoffs, and not garments.** A bundle of 20 that goes to a line for hems, and again for cuffs, takes 40 pieces off its plan. A RETURN gives none back, even if the bundle was accepted by mistake.
- **Every line that could take a large overdue bundle saves its room for it,** though only one will get it. Those lines get nothing else from the node until the bundle fits at one of them, even if they have idle machines. BOTTLENECKS calls them `full`.

## What's proved, and what's tested
A rule is proved when `stet prove` has shown that it holds for every input, and tested when `stet test --scripts` has tried it on some. In short, it's proved that no bundle is lost or doubled, that a station is offered only what it has machines and room for, and that a cart gets what "How it chooses" says, apart from ties. Parsing, the requests that only read, and surviving a crash are only tested.

### Proved of what's saved
These hold for every request that writes. The claims are in src/state_rules.stet and src/promises.stet.

**Bundles**
- No bundle is lost or put in two places.
- Only ADD makes a bundle.
- Only the station that holds a bundle, or the supervisor, can take it back, and only by a RETURN that names its latest handoff.
- Only that RETURN or the supervisor's CORRECT changes a bundle's operation. Its wait starts again only on that RETURN, or on every second refusal.

**Corrections**
- Only the supervisor's CORRECT changes a bundle's style or size, and only from the values that it quotes. It saves the new values, and the bundle keeps its place, turn, wait and refusals. It changes no other bundle, no offer, no station's record and no recorded handoff.
- A bundle's size or style changes only while it stays queued. It then keeps its turn, wait and refusals.
- CORRECT is rejected in just the cases that "Corrections" gives.

**Offers**
- Only CART makes an offer, and only for a cart that has none. It goes to a believed station.
- Only a queued bundle is offered. An offer stays exactly as it was made until it's accepted or refused.
- A bundle is offered only to a station that has machines for it, and room beside its other open offers. It's handed over only if the station still has machines and room for that bundle.
- A minimum run starts when a station's style is changed by a report other than its first, by a handoff, or by an offer on its way. It lasts `--min-run` plus the setup. During the run, CART offers a busy station only the style that it will be on once its carts have arrived.

**Handoffs and refusals**
- Only an ACCEPT or REFUSE from the offer's station or the supervisor ends an offer.
- A bundle is handed over only when its offer is accepted. Accepting an offer ends it and hands the bundle over, and refusing it ends it and queues the bundle again.
- How an offer ended is never changed or forgotten.
- Each refusal counts once toward doubting the offer's station, whoever sends it, and only a handoff to that station clears the count. It also counts once against the bundle, until that's returned.

**Stations and their plans**
- A station's record is its own last report, plus what it has accepted since. A busy station that reports `-` keeps its style.
- Each report and handoff raises the station's revision, and a report that doesn't quote the current one is rejected.
- Only the supervisor's PLAN or a handoff to that station changes its plan. Each handoff counts exactly once, as in "Plans".
- PLAN has to quote the plan's number, and raises it by one. It saves the steps that it was given, and changes nothing else about the station.

**Callers**
- A request runs under the name that its connection signed in with.
- Within the node's limits, these are never rejected:
  - the ADD of a new ticket, and any CART
  - a REPORT that quotes the current revision, and the supervisor's PLAN that quotes a known station's current number
  - from the offer's station or the supervisor, the REFUSE of an open offer, its ACCEPT if the station has machines and room, and the RETURN of a bundle that's still away on it

### Proved of what a cart gets
These hold for a free cart, while fewer than 1,000 offers are open. The claims are in src/routing_rules.stet and src/harms.stet.

**It follows the rules**
- CART follows the four steps of "How it chooses", and answers `OK none` only if they let no bundle go. Ties are only tested.
- A station's weight for a queue counts each of its bundles that the station could hold just once, and no other.
- A doubted station gets the cart only if no bundle can go to one that isn't doubted. Doubt never leaves a cart empty.
- Among the stations that CART is choosing from, an overdue bundle that can go is sent before any that's newer or isn't overdue, and goes where step 3's formula is least. Otherwise the greatest weight wins.

**It avoids the harms that the node is there to prevent**
- Whatever the plans, CART never answers `OK none` while a believed station is idle, and has machines and room for a queued bundle. Nor does it then choose a doubted station, unless the idle one is doubted too. Here a station is idle if it has no work that it has machines for, and nothing on its way. An offer that's been unanswered for `--max-silence` only takes up room.
- CART never sends a busy station another style until its setup and `--min-run` together have passed since its last reported or accepted change, unless that style is already on its way there.
- CART offers a fed station only its planned style. It offers a busy station that has a planned style only that style, or the one that it's on.

### Where the proofs stop
- Plans and minimum runs are proved to be kept as each offer is made, and not as carts arrive. So a line can still get a style ahead of its plan, or in the middle of a run, if its carts arrive out of order.
- The proofs take on trust the stations' reports, and Stet's libraries for the store and for checking a token.
- They start from a parsed request, the clock's time, and data that this program saved. They say nothing of a request that panics, which saves nothing.
- They show what a request saves. That it reaches the disk, and that the reply describes it correctly, are only tested.
- "Older" means an earlier turn. That turns follow the order of arrival is only tested. So is that no two bundles share one, which the proof of where an overdue bundle goes relies on.

### Checked at run time
The rules in src/state_rules.stet are also checked before each change is saved. One of them adds up a station's open offers again, by the store's index. That sum is checked and not proved.

### Only tested
- Random shifts compare every reply with a plain model. They use every request but AUTH, with and without plans and corrections, and with repeats, stale reports, wrong callers, the supervisor, the style `-` and a clock that's set back.
- Those shifts and the examples are what check the numbers of handoffs, repeats of requests other than CART, the wording of replies, which error comes first, and all the requests that only read, such as PLANS and BOTTLENECKS.
- Crashes, power cuts, a bad disk and races are simulated.
- Parsing, wrong tokens and the lengths of listings have examples.
- The scripts in test/ run the built server. They fill it to its limits, check that quick requests don't wait behind a rush of slow ones, and check that it won't start with a bad name in `TOKENS`, or without the data that `DATA_THERE` promises.
