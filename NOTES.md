# Notes

## Open questions
- **What is a working link?** SPEC.md doesn't say. Here it's one that answers polls, however weakly. It stops working when its polls have gone unanswered for `lost_after`, and may then be left with no margin and no wait.
- **Which wins, a brief pause or no loss?** If the end marker is late, they conflict. Here the pause ends at `max_pause`, and forwarded packets that come too late to be in order are dropped and counted.
- **How brief, how small and how much better?** SPEC.md gives no numbers, so they're all settings.

## Rules that must always hold
1. A vehicle is served by at most one access point at a time.
2. A vehicle gets its packets in the order that they were sent, and none twice.
3. No packet vanishes at an access point. Each is delivered, forwarded, still waiting, or counted as dropped.
4. An access point never keeps more of a vehicle's packets than its buffer allows.
5. A handover never holds packets back for longer than the set pause, even if the old point is dead.
6. A working link is left only for one that has stayed better by the set margin.
