# Notes

## Rules that must always hold
1. A bundle goes only to a station that can do its next operation and has room for it, counting what's already on its way there.
2. No bundle is lost, doubled or split. Each is queued here, offered or handed over, and only one of those. Its place agrees with its offer's outcome.
3. Only the supervisor's CORRECT changes a bundle's style or size, and only that or a RETURN changes its operation. A correction starts only from the values that it quotes, touches no other bundle, and never costs this one its turn or its wait.
4. Nobody but its holder or the supervisor takes a bundle back from a line.
5. An offer stays exactly as it was made, and keeps its room, until its station or the supervisor accepts or refuses it. That outcome is final, and a confirmed one survives a crash or a power cut.
6. A station's record is its last report plus what it has accepted since, and a busy one never loses its style. A stale report never replaces it.
7. Only the supervisor's PLAN or a handoff to that line changes its plan, and each handoff counts exactly once.
8. A fed line is offered no style but its planned one, and a busy line that has a planned style is offered no change to any other.
9. After a change of style, a busy station is offered no other until its setup and `--min-run` together have passed, unless that style is already on its way to it.
10. A free cart gets a bundle whenever one can go, even if only to a doubted line. No plan leaves it empty while a believed line stands idle that could take a queued bundle, and an unanswered offer costs its station only that offer's room.
11. A doubted line never gets a cart that could have taken a bundle to a line that isn't doubted. Apart from that, an overdue bundle goes first, wherever plans let it go.
12. A line's weight counts each queued bundle that it could hold just once, and no other.

## Other rules
- **Callers.** Any caller that has signed in may add a bundle, call for a cart by any name, and read everything.
- **Carts.** A large cart can use a name for each of its slots. A lost cart that does arrive can cost a change of style.
- **Tickets.** A ticket names one bundle for ever, and names are case-sensitive.
- **Deleting.** No bundle or station can be deleted. To clear a damaged bundle, or one with a mistyped ticket, have a repair station report its style and operation, and accept it.
- **Reports.** A report that takes away room or machines is believed, even with an offer on its way. The station can't accept that offer until a later report allows it, and can always refuse it. A station may report more than its capacity. Its room is then negative, and it gets nothing.
- **Styles.** A station has no style if it has never had one, or has reported `-` while idle. It's then in no minimum run, and every bundle costs it a setup. While it's busy, has a planned style and isn't fed, it's offered nothing.
- **Minimum runs.** An overdue bundle doesn't break a run. A run always counts from its change of style, so a report that shows a longer setup can bring back one that had ended. A cart that's on its way with another style doesn't end a run until it's accepted. The run of its own style then takes over, even if that ends sooner.
- **Bundles that a line couldn't hold.** A bundle neither feeds a station nor counts in its weight if it needs the room of an unanswered offer, or of pieces that the station has no machines for.
- **Feeding.** A station can be fed by a bundle that other stations are planned for too, or that it isn't offered yet because its own queue is as long as this node's.
- **Plans.** A handoff counts against the plan that its station has at the ACCEPT, even if the offer was made before that plan.
- **Refused bundles.** A refused bundle can be offered again at once, so send REFUSE when the cart has brought it back. It keeps its turn once. After every second refusal it goes to the back and its wait starts again, so that it can't block its queue.
- **Stations that refuse.** A report that was already on its way at a refusal counts as the station's next one. The two refusals that make it doubted may be of different bundles. A restart doesn't end a doubt, and once one has run out, a single refusal brings it back. Refusals that were saved by a build that didn't count them count neither against a station nor against a bundle.
- **Returns.** A RETURN from anyone but that offer's station or the supervisor gets `ERR not_yours`, even as a repeat. `missing` is checked before that, and `exists` and `limit` after it.
- **Ties.** A tie goes to the older bundle, and then to the first station by name. Weights, and the formula for where an overdue bundle goes, are rounded down to thousandths. Of two stuck queues that are equally long, BOTTLENECKS lists first the one with the older bundle.
- **The clock.** The machine's clock is trusted. A time limit counts as passed while the clock is further than that from its start, in either direction. So setting the clock back can end a limit early, or bring one back. A run that starts afterward still holds in full.
