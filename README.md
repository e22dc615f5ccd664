# Sewing line backpressure node
A transfer station that routes garment bundles to sewing lines, over a line-based TCP protocol.

## The protocol
A request is one line of words. The reply is `OK …` or `ERR word`, and src/rejection.stet explains each word.

| Request | Reply | |
|-|-|-|
| `ADD ticket style operation pieces` | `OK queued` | Queues a new bundle. |
| `AUTH token` | `OK name` | Signs in. It has to be a connection's first line. |
| `REPORT revision capacity style queue…` | `OK revision` | Replaces the caller's last report. A queue is `style:operation:pieces:machines:setup-minutes`. |
| `STATION name` | `OK revision room style` | Describes a station. |
