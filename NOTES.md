# Notes

## Open questions
None.

## Rules that must always hold
1. A bundle goes only to a station that can do its next operation.
2. A bundle goes only to a station that has room for it, counting what's already on its way there.
3. No bundle is lost, doubled or split. Each is queued here, offered or handed over, and only one of those.
4. An offer stays exactly as it was made, and keeps its room, until its station or the supervisor accepts or refuses it.
5. An outcome is final, and a confirmed one survives a crash or a power cut.
6. A bundle's place agrees with its offer's outcome, and only RETURN or the supervisor's CORRECT changes its operation.
7. A station's record is its last report plus what it has accepted since, and a busy one never loses its style. A stale report never replaces it.
8. After a change of style, a busy station is offered no other until its setup and `--min-run` together have passed, unless that style is already on its way to it.
9. A free cart gets a bundle whenever one can go, even if only to a doubted line. An unanswered offer costs its station only that offer's room.
10. A doubted line never gets a cart that could have taken a bundle to a line that isn't doubted. Apart from that, an overdue bundle goes first, wherever plans let it go.
11. Nobody but its holder or the supervisor takes a bundle back from a line.
12. A fed line is offered no style but its planned one, and a busy line that has a planned style is offered no change to any other.
13. A plan never leaves a cart empty while a believed line stands idle that could take a queued bundle.
14. Only the supervisor's PLAN or a handoff to that line changes its plan, and each handoff counts exactly once.
15. Only the supervisor's CORRECT changes a bundle's style or size, and only from the values that it quotes.
16. A correction touches no other bundle, and never costs this one its turn or its wait.
17. A line's weight counts each queued bundle that it could hold just once, and no other.

## Other rules
- A cart carries one bundle, and any caller that has signed in may call for one, by any name. A larger cart can use a name for each of its slots.
- Backlog and room are counted in pieces.
- A report that takes away room or machines is believed, even with an offer on its way. The station can't accept that offer until a later report allows it, and can always refuse it.
- A cart is presumed lost after `--max-silence`, but only its station or the supervisor settles its offer. If it does arrive, it can cost a change of style.
- An overdue bundle doesn't break a minimum run. The run limits offers, and carts that arrive out of order may still be accepted.
- A refusal doesn't raise a station's revision, so a report that was already on its way counts as its next one.
- A refused bundle keeps its turn once. After every second refusal it goes to the back and its wait starts again, so that it can't block its queue.
- A refused bundle can be offered again at once, so send REFUSE when the cart has brought it back.
- The two refusals that make a station doubted may be of different bundles. The supervisor's REFUSE counts like the station's own, and a repeated answer doesn't count again. A restart doesn't end a doubt, and once one has run out, a single refusal brings it back.
- Refusals that were saved by a build that didn't count them count neither against a station nor against a bundle.
- A RETURN from anyone but that offer's station or the supervisor gets `ERR not_yours`, even as a repeat. `missing` is checked before that, and `exists` and `limit` after it.
- A tie goes to the older bundle, and then to the first station by name. Weights, and the formula for where an overdue bundle goes, are rounded down to thousandths.
- Of two stuck queues that are equally long, BOTTLENECKS lists first the one with the older bundle.
- A change of style that a station reports starts a minimum run too. Its first report doesn't.
- A report that shows a longer setup can bring back a run that had ended, since the run still counts from its change of style.
- A cart that's on its way with another style doesn't end a station's run until it's accepted. The run of its own style then takes over, even if that ends sooner.
- A station has no style if it has never had one, or has reported `-` while idle. It's then in no minimum run, and every bundle costs it a setup.
- A busy station that has a planned style, isn't fed and has no style of its own is offered nothing.
- A handoff counts against the plan that its station has at the ACCEPT, even if the offer was made before that plan. A RETURN gives no pieces back to a plan.
- A station can be fed by a bundle that other stations are planned for too, or that it isn't offered yet because its own queue is as long as this node's. It isn't fed by one that needs the room of an unanswered offer, or of pieces that it has no machines for.
- A bundle doesn't count in a station's weight if it needs the room of an unanswered offer, or of pieces that the station has no machines for.
- A bundle that a station's plan keeps out can still make that station `full`.
- A station may report more than its capacity. Its room is then negative, and it gets nothing.
- A ticket names one bundle for ever, and names are case-sensitive. ADD of a known bundle only says where it is.
- No bundle or station can be deleted. To clear a damaged bundle, or one with a mistyped ticket, have a repair station report its style and operation, and accept it.
- Any caller that has signed in may add a bundle and read everything. A station reports only for itself.
- The machine's clock is trusted. A time limit counts as passed while the clock is further than that from its start, in either direction. So setting the clock back can end a limit early, or bring one back. A run that starts afterward still holds in full.
