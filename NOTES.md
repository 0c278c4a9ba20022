# Notes

## Open questions
- **Can a record be corrected?** The spec has no undo, so a reel, a cut and a shipment are final. A defect that was flagged in the wrong place is cleared and flagged again.
- **Does "only they can clear them" mean the inspector who flagged it?** We take it to mean any inspector, so that a hold doesn't wait for one person's shift.
- **What if a defect is found in a roll that has already shipped?** It's accepted. The roll stays shipped and shows as held, so that someone can tell the customer.
- **Which end of a roll does a second cut start from?** Rewinding turns a roll end for end, and the spec doesn't speak of that. Every cut is listed in the parent reel's own directions, and turning the winder's order round is left to the planner.

## Rules that must always hold
1. The rolls and trim of a cut add up exactly to what was cut. No paper is lost, and none is in two pieces.
2. An open defect holds every roll that contains it, in every generation, whether the roll was cut before or after it was flagged. It holds no other roll.
3. A held roll doesn't ship until all of its defects are cleared.
4. Paper is used once. Nothing is cut twice or shipped twice, shipped after it was cut, or cut after it was shipped.
5. Only planners record reels and cuts, only inspectors flag and clear defects, and only shipping clerks ship. Without a token, nobody sees or changes the register.
6. What the register has confirmed is never lost or rewritten, even by a crash.
