# Notes

## Open questions
None.

## Rules that must always hold
1. Whichever way a cut is listed, its rolls and trim add up exactly to what was cut, and lie where the planner said. No paper is lost, and none is in two pieces.
2. An open defect holds exactly the rolls that share a position with it, in every generation, whether they were cut before or after it was flagged, except a roll that was released from it and the rolls cut from that one.
3. A held roll doesn't ship.
4. Paper is used once. Nothing is cut twice or shipped twice, shipped after it was cut, or cut after it was shipped.
5. Only planners record reels, corrections and cuts, only inspectors flag and clear defects and release rolls, and only shipping clerks ship. Without a token, nobody sees or changes the register.
6. What the register has confirmed, including a release, is never lost or rewritten, even by a crash. The server has to be stopped before its data is restored.
7. A defect is open when it's flagged. Every defect's reel is in the register, and all of an open defect lies on it.
8. Five seconds after a token leaves the staff file, it doesn't work, whatever else is wrong with the file.
9. While rolls can ship, no flag is refused for lack of memory.
10. A release frees no paper outside its roll, and lifts no other defect's hold.
11. A reel is never corrected once it has been cut, and no correction changes any defect's record.
12. Every size that a reel has had stays on record, with who changed it and when.
13. No write is saved if a field or parameter that was sent with it would be ignored.
14. A token that the staff file spells out in under 16 bytes never signs anyone in.

## Other rules
- A cut and a shipment are final, and so is a reel's id. Any planner may correct an uncut reel's size, up to 10 times. A defect that was flagged in the wrong place is cleared and flagged again. A defect doesn't grow with its reel.
- Any inspector may clear any defect, or release a roll from it.
- A defect may be flagged in a roll that has shipped. The roll stays shipped and shows as held, so that someone can tell the customer.
- A held roll may be cut again, to save the good paper around its defect.
- A defect that's wholly in trim is recorded, and holds none of the rolls beside it.
- A roll that was cut again still shows the defects within its bounds, even those that went to trim.
- A whole reel can't ship. Record it as one roll first.
- A token has one role. A role other than 1, 2 or 3 can only read.
- A slow request whose token stops working while its body is still arriving is dropped with 503, and saves nothing. Sent again, it gets 401.
- A width or a length is at most 1,000 km, and a cut makes at most 2,000 pieces, counting trim. A reel has at most 10,000 open defects, whatever their size, counting those that no longer hold anything. A flag that's refused for that holds nothing.
- When memory is nearly full, reels, corrections, cuts and releases are refused first, then shipments, and flags last. A very small cut may still be saved, and a restart, or resending large cuts, can stop shipments and flags too. A description is kept whole whenever it fits. If even a shortened flag doesn't fit along with its reply, as from an inspector with a very long name, it's saved without the reply, and a repeat gets 409 `already_done`. The same goes for a shipment or a clearing whose reply doesn't fit.
- After 100,000 idempotency keys in a day, that person's writes with a new key get 429, even their flags.
- A customer has at most 100 characters, a defect's description 1,000, and a release's reason 200.
- Reels are listed by id. Rolls, defects and releases are listed oldest first, and a cut's rolls in the order of its layout.
