# Reviews
The owner has since decided every gap below. Gaps 1, 2, 10, 12 and 15 are mended, README.md gives the limit in gap 4, and no offered bundle can be corrected now (gap 3). The rest are settled as they stand.

## 2027-01-08, of 879b303
**No bug found.** There are some gaps below for the owner to decide.

### What I tried
All on the built server over TCP, except the clock, which I set back in a test that isn't committed.
- **Input:** the edges of names, numbers, plans, reports and flags; tabs, CR LF, Bengali, a blank line, a line that's cut off or too long; no token, a wrong one, and HTTP; the wrong line's ACCEPT, REFUSE and RETURN.
- **Rules that meet:** corrections with two carts, plans, minimum runs, lost carts, returns and refusals; room saved for an overdue bundle; a report that takes room away.
- **Races and restarts:** 48 lines and 4 supervisor connections for 200 s, repeating whatever got no reply, through 32 kills and stops. Each of 109,705 confirmed handoffs was listed once with the right values, all 300 bundles came back, and no room was seen below 0.
- **The data folder:** each file cut short, emptied, corrupted or removed; the folder replaced while in use, reached through a link, and opened twice. Nothing was lost without a warning. A log that's cut short after a kill loses its tail, and the node says so and starts.
- **The limits:** 256 stations with 64 queues and a plan each, 50,000 bundles and 999 offers. With 40-letter names and every bundle overdue, CART and BOTTLENECKS took up to 0.3 s, about twice README.md's figure. With 250 of either sent at once, another caller's write waited 0.13 s at most.

### Gaps for the owner to decide
NOTES.md or README.md allows each of these, but each could hurt a user. The worst come first, and callers are as in TICKET.md's cases.

1. **Correcting the first of two carts can take a line off its plan.** line-1 sends `REPORT 0 200 tee polo:hem:0:4:15 tee:hem:5:4:15`. Then `PLAN line-1 0 tee:40 polo:100`, `ADD b1 tee hem 20`, `ADD b2 tee hem 40`, `ADD b3 tee hem 40`, `CART c1` and `CART c2`. `CORRECT b1 tee:hem:20 polo:hem:20` gives `OK offered 1 line-1`, since the later cart is counted as if it had come first. Accepted in order, the busy, fed line gets polo ahead of its planned tee, and changes straight back, inside polo's minimum run. Polo, now its planned style, is then held up by `changeover`. Should NOTES.md's rule 12 count the carts in the order that they left?
2. **So can a smaller size.** With a capacity of 500 and the plan `tee:100 polo:100`, c1 leaves with 200 tees and c2 with 20 polos. Correcting the 200 to 20 leaves both offers standing. Once they're accepted, the line is in a 30-minute run of polo, and the 80 tees that its plan still wants wait on `changeover`.
3. **Some offered bundles can't be corrected without a penalty** (NOTES.md's open question). A bundle that had been refused once got `ERR unable` on its next cart, and the REFUSE that README.md advises cost it its turn and made its line doubted. And if two polo bundles that were both keyed as tee are on their way to a busy polo line, correcting either to polo gives `ERR changeover`, though that would spare the line a change. Refusing both makes it doubted.
4. **A late repeat of CORRECT can undo a RETURN's operation.** `ADD b1 polo cuff 20`, `CORRECT b1 polo:cuff:20 polo:hem:20`, `CART c1`, `ACCEPT 1` and `RETURN 1 cuff`. The same CORRECT now gives `OK queued`, and queues the hemmed bundle for hemming again. It also undoes a later correction back to `old`. That follows the ticket, but README.md says that a write with no reply is safe to send again.
5. **A mistyped ticket can't be removed.** Its bundle was offered again after a refusal, ahead of the real one, and the second refusal made the line doubted. Correcting it to a job that nobody does stops that, but leaves it in BOTTLENECKS until a repair station accepts it.
6. **Any caller can tie up another line's room.** line-2's `CART nosuch` reserved all of line-1's room for a cart that doesn't exist, and line-1's own cart got `OK none`. line-2 can't take it back (`ERR not_yours`), and the offer doesn't say who asked for it.
7. **A plan counts handoffs, and not garments.** One bundle of 20 that went to line-1 for `hem`, and again for `cuff`, finished the step `polo:40`. A bundle that's accepted by mistake and returned at once stays counted too.
8. **A plan can hold an overdue bundle for as long as its line stays busy,** even when nothing of the planned style is queued. A busy line that has a plan, isn't fed and has only ever reported the style `-` gets nothing, not even more of what it's sewing. BOTTLENECKS shows both as `planned`.
9. **Setting the clock back an hour** ended a minimum run that had just begun, and made a new bundle overdue, so the busy line was chosen for another style at once.

## 2027-01-08, second review, of cf541fc
**No bug found.** There are seven more gaps below for the owner to decide.

### What I tried
All on the built server over TCP, where the review above didn't look.
- **Every reply, as time passes:** a second model, in Python, with the three time limits cut to a second or two. It agreed with all of about 500,000 replies in 72 random shifts, through 129 kills and stops. They had many ties, and names such as `line-10`, `line-2` and `Line-3`.
- **Upgrades:** data from a build of each of the four layouts in saved/, with open offers, refusals and returns. Every bundle, offer and handoff read the same afterward, and an old offer could be corrected and accepted. Builds from before plans refused today's data, and left it whole.
- **A long history:** 600,000 handoffs, with a memory limit of 128 MB. The node used at most 48 MB, restarted after a kill in 0.1 s, and listed each handoff once.
- **A write that fails:** with the size of its files limited, the node answered `ERR down`, recovered by itself once the limit was lifted, and lost nothing that it had confirmed.
- **Connections:** 5,000 callers at once, with ten asking for each cart; callers that never read, or hang up while waiting for CART; a batch that's half closed, or has a bad line in it; silent strangers and wrong tokens; `ERR busy`; a line that's never finished, and the 15 idle minutes.
- **Other shapes at the limits:** about 48,000 different queues, and one queue of 50,000 bundles with 1,000 offers to one station. CART took about 0.1 s, and BOTTLENECKS up to 0.22 s.

### Gaps for the owner to decide
README.md or NOTES.md allows each of these, but each could hurt a user. The worst come first, and the numbers go on from the list above. I shortened `--max-wait`, `--min-run` and `--max-silence` to see them.

10. **Being overdue can send a bundle to a far slower line.** line-1 sends `REPORT 0 1000 polo polo:hem:900:1:15`, and line-2 sends `REPORT 0 1000 tee polo:hem:0:20:5`. After `ADD b1 polo hem 20`, CART chooses line-2, which has 20 idle machines. Once b1 is overdue, it chooses line-1, behind 900 pieces on one machine, to save a 5-minute setup. A wait runs on while the node is stopped, so whatever is left overnight is routed this way. Should an overdue bundle go where it would be sewn soonest?
11. **One large overdue bundle can stop every line that could take it.** After `ADD b1 polo hem 80` has become overdue, both lines send `REPORT 0 100 polo polo:hem:0:4:15 polo:cuff:30:1:15`. After `ADD b2 polo hem 10`, CART gives `OK none`, with eight hem machines idle and 70 pieces of room at each line. Both save their room, though only one can get b1. That lasts as long as work from elsewhere keeps their cuff queues above 20. BOTTLENECKS calls both `full`, and doesn't name b1. Should just one line save room, or only for a while?
12. **A bundle that nobody can take still pulls its queue ahead.** line-1 sends `REPORT 0 200 tee polo:hem:100:4:15 tee:hem:0:4:15`. After `ADD b1 polo hem 10` and `ADD b2 tee hem 80`, CART would send the tees. After a mistyped `ADD b3 polo hem 2000` too, it sends the 10 polos, which changes the line's style and holds the tees for a minimum run. Until then BOTTLENECKS gave `OK 0`, since it looks only at a queue's oldest bundle.
13. **A second bundle under a known ticket gets `OK`, and is never sent.** `ADD b1 polo hem 20` gives `OK queued` again, even from another caller, or `OK handed_over 1 line-1` once b1 has left. Bundles of one cut share their style, operation and size, so a ticket that's mistyped as its neighbor's looks just like a repeat. The real bundle is then in no queue, and no report shows it.
14. **Starting with the wrong data folder reuses offer numbers.** The node logs a warning, and starts empty. A late `ACCEPT 1` for the old offer of b1 then recorded the handoff of a new offer 1, for b2. `DATA` defaults to a relative path, so starting from another folder is enough. `DATA_THERE=1` makes it refuse to start, but README.md doesn't mention that, or backups.
15. **A minimum run can be over before the setup is.** It counts from the handoff, and takes no account of setup or of the work ahead. A line with a 45-minute setup for polo was offered tee as soon as `--min-run` had passed, with none of its polos sewn. So the default of 30 minutes can't protect such a line.
16. **`unfed` isn't always "what to cut", as README.md says.** `unfed line-1 polo` was listed with 80 polos queued for its machines, because a lost cart kept its room. `unfed line-1 tee` was the only line listed with 500 tees queued for another operation, which line-2 does. Cutting more helps in neither case.
