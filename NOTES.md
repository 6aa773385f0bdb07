# Notes

## Open questions about the spec
- **Two trips with the same price and departure.** The spec doesn't order them. The earlier return comes first.
- **Two fares for the same dates that disagree.** They could be two airlines, where the cheaper should win, or a correction, where the later should. A wrong guess could offer a sold-out trip, so the route is refused. Repeats that agree are accepted.
- **Prices that change.** The spec has no updates, so a route never changes, and the caller builds a new one.

## Rules that must always hold
1. Every trip that I'm shown leaves in my departure window, comes back in my return window, and lasts as long as I asked.
2. I'm never shown a trip that's sold out, or at any price but the one that was given for it.
3. Cheaper trips come first, even by one cent. At the same price, the earlier departure comes first.
4. Asking for more never skips a trip or repeats one, and only runs out when I've seen them all.
5. A search for the best few leaves most prices unread.
