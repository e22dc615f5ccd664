# Sewing line backpressure node
A transfer station that routes garment bundles to sewing lines, over a line-based TCP protocol.

## The protocol
A request is one line of words. The reply is `OK …` or `ERR word`, and src/rejection.stet explains each word.

| Request | Reply | |
|-|-|-|
| `ADD ticket style operation pieces` | `OK queued` | Queues a new bundle. |
| `AUTH token` | `OK name` | Signs in. It has to be a connection's first line. |
| `REPORT revision capacity style queue…` | `OK revision` | Replaces the caller's last report. A queue is `style:operation:pieces:machines:setup-minutes`. |
| `STATION name` | `OK revision room style` | Describes a station. |
| `CART name` | `OK slip` or `OK none` | Says that a cart is free. A slip is `offer ticket style operation pieces station cart`. |
| `OFFERS station` | `OK n`, then n slips | Lists a station's open offers. |
| `BUNDLE ticket` | `OK style operation pieces place` | Says where a bundle is. |
| `ACCEPT offer` | `OK revision` | Records the handoff. |
| `REFUSE offer` | `OK` | Puts the bundle back in its queue. |
| `HANDOFFS after` | `OK n`, then n of `number time settled-by slip` | Lists the next 100 handoffs. |
| `RETURN offer operation` | `OK place` | Queues the bundle that left on that offer, for its next operation. |
| `BOTTLENECKS` | `OK n`, then n lines | Lists the queues, stations and offers that are stuck. |
