# Notes

## Open questions
- **Who is a curator?** The spec doesn't say. Here it's whoever has a token from the server's
  settings. Anyone who can reach the port may read.
- **Are measurements independent?** The spec speaks of shared sources, but not of measurements that
  are correlated with each other. Here they're independent, so a curator enters a shared effect as
  a measurement of its own, and derives the others from it.
- **What if two curators revise at once?** The first to publish wins. The other is refused and
  starts again from the new edition, since a merge would publish values that nobody had reviewed.

## Rules that must always hold
1. Quantities with different dimensions are never added or subtracted.
2. No constant depends on itself, directly or through others.
3. A quantity minus itself is exactly zero, with no uncertainty.
4. My session's edition never changes when someone else publishes.
5. A published edition is never changed or lost.
6. Nothing is published until its curator has been shown every value that moves.
7. Publishing never undoes another curator's edition unseen.
