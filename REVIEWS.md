# Reviews

## 2027-01-08, of 879b303
**No bug found.** There are some gaps below for the owner to decide.

### What I tried
All on the built server over TCP, except the clock, which I set back in a test that isn't committed.
- **Input:** the edges of names, numbers, plans, reports and flags; tabs, CR LF, Bengali, a blank line, a line that's cut off or too long; no token, a wrong one, and HTTP; the wrong line's ACCEPT, REFUSE and RETURN.
- **Rules that meet:** corrections with two carts, plans, minimum runs, lost carts, returns and refusals; room saved for an overdue bundle; a report that takes room away.
- **Races and restarts:** 48 lines and 4 supervisor connections for 200 s, repeating whatever got no reply, through 32 kills and stops. Each of 109,705 confirmed handoffs was listed once with the right values, all 300 bundles came back, and no room was seen below 0.
- **The data folder:** each file cut short, emptied, corrupted or removed; the folder replaced while in use, reached through a link, and opened twice. Nothing was lost without a warning. A log that's cut short after a kill loses its tail, and the node says so and starts.
- **The limits:** 256 stations with 64 queues and a plan each, 50,000 bundles and 999 offers. With 40-letter names and every bundle overdue, CART and BOTTLENECKS took up to 0.3 s, about twice README.md's figure. With 250 of either sent at once, another caller's write waited 0.13 s at most.

### Gaps for the owner to decide
NOTES.md or README.md allows each of these, but each could hurt a user. The worst come first, and callers are as in TICKET.md's cases.

1. **Correcting the first of two carts can take a line off its plan.** line-1 sends `REPORT 0 200 tee polo:hem:0:4:15 tee:hem:5:4:15`. Then `PLAN line-1 0 tee:40 polo:100`, `ADD b1 tee hem 20`, `ADD b2 tee hem 40`, `ADD b3 tee hem 40`, `CART c1` and `CART c2`. `CORRECT b1 tee:hem:20 polo:hem:20` gives `OK offered 1 line-1`, since the later cart is counted as if it had come first. Accepted in order, the busy, fed line gets polo ahead of its planned tee, and changes straight back, inside polo's minimum run. Polo, now its planned style, is then held up by `changeover`. Should NOTES.md's rule 12 count the carts in the order that they left?
2. **So can a smaller size.** With a capacity of 500 and the plan `tee:100 polo:100`, c1 leaves with 200 tees and c2 with 20 polos. Correcting the 200 to 20 leaves both offers standing. Once they're accepted, the line is in a 30-minute run of polo, and the 80 tees that its plan still wants wait on `changeover`.
3. **Some offered bundles can't be corrected without a penalty** (NOTES.md's open question). A bundle that had been refused once got `ERR unable` on its next cart, and the REFUSE that README.md advises cost it its turn and made its line doubted. And if two polo bundles that were both keyed as tee are on their way to a busy polo line, correcting either to polo gives `ERR changeover`, though that would spare the line a change. Refusing both makes it doubted.
4. **A late repeat of CORRECT can undo a RETURN's operation.** `ADD b1 polo cuff 20`, `CORRECT b1 polo:cuff:20 polo:hem:20`, `CART c1`, `ACCEPT 1` and `RETURN 1 cuff`. The same CORRECT now gives `OK queued`, and queues the hemmed bundle for hemming again. It also undoes a later correction back to `old`. That follows the ticket, but README.md says that a write with no reply is safe to send again.
5. **A mistyped ticket can't be removed.** Its bundle was offered again after a refusal, ahead of the real one, and the second refusal made the line doubted. Correcting it to a job that nobody does stops that, but leaves it in BOTTLENECKS until a repair station accepts it.
6. **Any caller can tie up another line's room.** line-2's `CART nosuch` reserved all of line-1's room for a cart that doesn't exist, and line-1's own cart got `OK none`. line-2 can't take it back (`ERR not_yours`), and the offer doesn't say who asked for it.
7. **A plan counts handoffs, and not garments.** One bundle of 20 that went to line-1 for `hem`, and again for `cuff`, finished the step `polo:40`. A bundle that's accepted by mistake and returned at once stays counted too.
8. **A plan can hold an overdue bundle for as long as its line stays busy,** even when nothing of the planned style is queued. A busy line that has a plan, isn't fed and has only ever reported the style `-` gets nothing, not even more of what it's sewing. BOTTLENECKS shows both as `planned`.
9. **Setting the clock back an hour** ended a minimum run that had just begun, and made a new bundle overdue, so the busy line was chosen for another style at once.
