# Notes

## Open questions
None.

## Rules that must always hold
1. Whichever way a cut is listed, its rolls and trim add up exactly to what was cut, and lie where the planner said. No paper is lost, and none is in two pieces.
2. An open defect holds exactly the rolls that share a position with it, in every generation, whether they were cut before or after it was flagged. The one exception is a release, which lifts just that defect's hold, on just its roll and the rolls cut from that one.
3. A held roll doesn't ship.
4. Paper is used once. Nothing is cut twice or shipped twice, shipped after it was cut, or cut after it was shipped.
5. Only planners record reels, corrections and cuts, only inspectors flag and clear defects and release rolls, and only shipping clerks ship. Without a token, nobody sees or changes the register.
6. What the register has confirmed is never lost or rewritten, even by a crash, so long as the server is stopped before its data is restored.
7. A defect is open when it's flagged. Every defect's reel is in the register, and all of an open defect lies on it.
8. Five seconds after a token leaves the staff file, it doesn't work, whatever else is wrong with the file. One that the file spells out in under 16 bytes never works.
9. While rolls can ship, no flag is refused for lack of memory.
10. A reel is never corrected once it has been cut. Every size that it has had stays on record, with who changed it and when, and no correction changes a defect's record.
11. No write is saved if a field or parameter that was sent with it would be ignored.

## Other rules
- A shipment is final, and so is a reel's id. A defect that was flagged in the wrong place is cleared and flagged again.
- Any planner may correct any uncut reel. Any inspector may clear any defect, or release a roll from it.
- A defect may be flagged in a roll that has shipped. The roll stays shipped and shows as held, so that someone can tell the customer.
- A defect that's wholly in trim is still recorded. A roll that was cut again still shows the defects within its bounds, even those that went to trim.
- A whole reel can't ship. Record it as one roll first.
- A role other than 1, 2 or 3 can only read.
- A slow request whose token stops working while its body is still arriving is dropped with 503, and saves nothing. Sent again, it gets 401.
- A width or a length is at most 1,000 km, and a cut makes at most 2,000 pieces, counting trim.
- Every open defect counts toward its reel's limit, whatever its size, and even if it no longer holds anything.
- A roll's customer has 1 to 100 characters, or is null. A defect's description has at most 1,000.
- Reels are listed by id. Rolls, defects and releases are listed oldest first.
- Reading one reel, cut, roll or defect ignores any parameter in the URL.
