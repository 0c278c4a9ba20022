# Reviews

## 2027-01-06, at a76e9ee
One minor bug. No wrong hold, unbalanced cut, panic or way round a role was found.

### Bug: with memory full, a roll can still be cut if all of it goes to trim
- **Input:** Start with `STET_MEMORY=128M`. Register and cut a reel that gives a roll 1 by 10. Then register reels and cut each into 200 rolls with 100-character customers, until `POST /reels` keeps getting 507 (about 2,100 reels). As a planner, send `POST /rolls/ID/cut` for that roll, with `{"sections_from": "start", "strips_from": "front", "sections": [{"length_mm": 10, "strips": [{"kind": "trim", "width_mm": 1}]}]}`.
- **Right answer:** 507, with the roll still in stock. README.md says that the register then "takes no more reels, corrections, cuts or releases", and NOTES.md that cuts are refused first.
- **What it did:** 201, and the roll is `cut`. That happened 100 times in 100, while a new reel just before and after got 507, and so did the same cut with `"kind": "roll"`. A reel's cut that's all trim gets 507.
- **Harm:** Little. The record is right, and after 19,000 such cuts a shipment and a flag still went through. The owner may prefer to allow it, and say so.

### For the owner to decide
Each of these was seen, and none breaks a written rule, except perhaps the last.
1. **Shipping can stop as soon as reels do, at the 128 MB that README.md allows.** With reels refused and rolls still shipping, a clean restart made shipments get 507, and flags too after 827 more. In a run that had taken 1,000 flags since filling, just 1 of 3,000 got through after the restart. Without a restart, one planner resending a refused 2,000-roll cut stopped shipping, and it was still stopped 3 s after they quit. At 512 MB shipping survived the restart, and came back after the cuts. Raising the limit mends it, and flags never stopped before shipments did. Should README.md ask for more memory, or warn of this?
2. **A mistaken flag limits a reel's size for good** (the open question in NOTES.md). On a reel 8,000 long, flag a point at 7,990 along and clear it. Correcting the length to 7,950 gets 409 `defect_off_reel`, which the ticket doesn't list. So does any shortening of a reel with a streak flagged to its planned end. The reel then stays on record with a size that it doesn't have, and the missing paper as trim.
3. **A streak flagged to a reel's end doesn't grow with the reel.** Flag all of a reel that's 8,000 long, correct it to 8,100, and cut it at 8,000. The last 100 mm can ship, and nothing tells the inspector.
4. **At 10,000 open defects, a bad roll can't be held.** The next flag on that reel gets 409 `too_many_defects`, and the roll that it was meant for ships, even if all 10,000 are in another roll.
5. **A write can be confirmed just after the data folder is replaced.** Move data/ aside and put a copy in its place while the server runs. A reel sent at once got 201, and was 404 after a restart. One sent 3 s later got 503, and the log said why. Rule 6 says that nothing confirmed is lost. Should README.md say to stop the server before a restore?

### What else was tried, on the built server
- **Rules:** 13,500 random steps on 150 reels against a separate model, with corrections, cuts from each end and edge, flags, releases, clearing and shipping, and small pages of the lists. README.md's curl examples on the register work.
- **Input:** Each limit of a correction and a flag, fractions, nulls, repeated and unknown fields, odd text, paths, filters and cursors, and the largest cut.
- **Callers:** No token, the wrong role, repeated and reused keys, and 200 races of 13 corrections with a cut and a flag. Staff files that were empty, linked, a pipe, or had CRLF or a BOM, and a token removed during a slow request.
- **Storage:** Killing it under load and retrying by key, a second server on one folder, a journal that was cut short, damaged or missing (it refuses to start), and both older registers in test/, through a link.
- **Size:** A million rolls with 100,000 defects, five reels with 10,000 defects on each of 2,000 rolls, and 10,000 generations. No request by itself took over 1.2 s.
- **Not tried:** A full disk, and a clock that's set back.

## 2027-01-06, at 5e254ba
This looked where the review above didn't. The code is the same, so its findings still stand. There's one more minor bug, and no lost data, panic or way round a role was found.

### Bug: a shipment with an `Idempotency-Key` is refused for memory as early as a reel is
- **Input:** Start with `STET_MEMORY=512M`. Cut reel `R-1042` into 100 rolls, each 1,200 by 8,000,000 and for `Acme`. Then register reels and cut each into 200 rolls with 100-character customers, until `POST /reels` gets 507 fifty times in a row (about 8,500 reels). As a clerk, send `POST /rolls/ID/ship` for each Acme roll, with a new UUID as its key.
- **Right answer:** 200. NOTES.md says that reels are "refused first, then shipments", and README.md says to send a key so as to retry safely.
- **What it did:** 507, 100 times in 100. Each roll then shipped with 200 when it was sent without the key. At 128 MB it went the same way, even with a key of two characters.
- **Harm:** A mill whose clients use keys gets no time in which reels have stopped but rolls still ship, and nothing says that dropping the key would help. A refused roll stays in stock, and flags with keys still got 201.

### For the owner to decide
Each of these was seen, and none breaks a written rule.
1. **A release that's sent to the wrong route clears the whole defect.** Flag a streak over two rolls, and send `{"roll": "FIRST", "reason": "sound"}`, with the first one's id, to `POST /defects/ID/clear`. It gets 200, the body is ignored, and the second roll ships. Shipping ignores its body too, so `{"dry_run": true}` ships the roll. Should they refuse unknown fields, as a cut does?
2. **A direction in a cut's URL is ignored, and the wrong roll is held.** On a reel 100 long with a hole at 99 along, send two sections of 50 to `POST /reels/ID/cut?sections_from=end`. It gets 201 and is laid out from the start, so the first roll, which has the hole, ships. README.md does put the direction in the body. Should writes refuse unknown parameters, as lists do?
3. **A staff line in the wrong order makes the name a token.** With `TOKEN 2 x`, `Bearer x` can flag defects, and the log shows TOKEN. Should a token that short make the file invalid?
4. **With memory full, a defect may not clear if the request has a key.** With a description of 1,000 `x`, 19 clearings in 20 got 507. All that had no key got 200. Neither README.md nor NOTES.md says when clearing stops.
5. **After 100,000 keys in a day, an inspector's next flag with a key gets 429, and its roll ships.** Only a scanner would send that many. The message is just `too_many`, and README.md gives neither the limit nor 429. A flag without a key still gets 201.

### What else was tried, on the built server
- **Clock:** The server's clock set back an hour, 400 days and to 1970, and forward ten years, with and without a kill. Defects, corrections and releases kept their order, and a removed token still stopped working.
- **Disk:** "No space" injected into its writes and syncs, and I/O errors into its syncs. Writes got 507 or 503 while `/healthz` stayed 200. Once the fault ended, retries by key were saved once, and outlasted a kill.
- **Backups:** 180 copies of data/ made with `cp -a` during writes, 20 of them while the store was rewriting its files. Each opened, and had the last cut that was confirmed before it. `DATA_THERE=1` refuses a missing or empty folder.
- **Going back:** Builds of 2aa68e9 and fd03a1e refuse a register with a correction, and the second also one with a streak or a release. They open the others, and today's build then shows the same reels, rolls and defects. A key from before an upgrade still gets its first reply.
- **HTTP:** Chunked, pipelined and cut-off requests, doubled headers, wrong methods, odd queries, misplaced fields in a layout, keys of up to 20,000 bytes, and a cursor across a restart.
- **Staff:** Hashed tokens, a hash sent as the token, shared tokens and names, 20,000 wrong guesses, and removing a token while nobody reads the log.
- **Load:** Flags and shipments took under 0.1 s while 64 callers searched 6,000 rolls with 10,000 holds each. Correcting a reel with 50,000 cleared defects, and cutting a roll with 10,000 releases into 2,000, each took under 0.2 s.
- **Not tried:** A disk that really fills, where a small write might fit after a larger one didn't.
