# Parent Reel Slitting Register

A paper mill slits each wide parent reel into narrower rolls for its customers, and the waste is called trim. This register is an HTTP service that records those cuts, and holds exactly the rolls that contain a flagged defect, so that a bad roll can't ship and its neighbors can.

Planners register reels, correct their sizes and record cuts. Inspectors flag and clear defects, and release the rolls that prove sound. Shipping clerks ship the rolls that are free.

Begin with the first run below. Before you keep real records in it, read [Operating the server](#operating-the-server). The last section says [what's proved and what's tested](#whats-proved-and-whats-tested).

## A first run
Run this page's examples in order, in one bash shell, from the project's folder. These lines give a token to Pat the planner, Ida the inspector and Cleo the clerk, and start the server. They replace any staff.txt that's there.

    PAT=$(openssl rand -hex 16) IDA=$(openssl rand -hex 16) CLEO=$(openssl rand -hex 16)
    (umask 077; printf 'pat 1 %s\nida 2 %s\ncleo 3 %s\n' $PAT $IDA $CLEO > staff.txt)
    stet build
    tmp/main &
    curl -s --retry 5 --retry-connrefused 127.0.0.1:8080/healthz

The examples use two helpers. `as` sends a request with someone's token, and `ids` picks the ids out of a reply.

    as() { curl -s -H "Authorization: Bearer $1" -H 'Content-Type: application/json' "127.0.0.1:8080$2" "${@:3}"; echo; }
    ids() { grep -o '"id":"[^"]*' | cut -c7- | xargs; }

Pat registers a reel that's 2.5 m wide and 8 km long, and slits it into two rolls, with trim at each edge:

    as $PAT /reels -d '{"id": "R-1042", "width_mm": 2500, "length_mm": 8000000}'
    read -r ROLL NEIGHBOR <<< "$(as $PAT /reels/R-1042/cut -d '{"sections": [{"length_mm": 8000000, "strips": [
      {"kind": "trim", "width_mm": 50},
      {"kind": "roll", "width_mm": 1200, "customer": "Acme"},
      {"kind": "roll", "width_mm": 1200},
      {"kind": "trim", "width_mm": 50}]}]}' | ids)"

Ida flags a hole by its position on the reel, which puts it in the first roll:

    as $IDA /reels/R-1042/defects -d '{"across_mm": 700, "along_mm": 3500000, "description": "hole"}'

Cleo lists the rolls that are free to go, and finds only the neighbor. The first roll is refused with the error `held`, and the neighbor comes back with the status `shipped`:

    as $CLEO '/rolls?can_ship=true'
    as $CLEO /rolls/$ROLL/ship -X POST
    as $CLEO /rolls/$NEIGHBOR/ship -X POST

When you've finished with the examples, stop the server with `kill %1`. Their records stay in data/, so remove that folder before you run them again.

## Measurements
Everything is in whole millimeters. A position is measured on the parent reel, `across` from its front edge and `along` from its start, even for a roll that was cut from another.

A cut divides a reel or a roll into **sections** along its length, and each section into **strips** across its width. The sections have to add up to the length, and each section's strips to the width. Record waste as trim, and paper that's left for later as a roll, which can be cut again.

A cut says which way it's listed, in two fields beside `sections`. Both speak of the parent reel, in every generation.

| Field | Value | Meaning |
|-|-|-|
| `sections_from` | `"start"` or `"end"` | The first section lies nearest that end of the reel, and the others follow |
| `strips_from` | `"front"` or `"back"` | Each section's first strip lies nearest that edge of the reel, and the others follow |

A roll's cut has to give both. A reel's cut may leave either out, which means `"start"` or `"front"`. The rolls and trim come back in the order that they were entered, and `widths_mismatch` counts sections in that order, from 0.

A rewinder takes off a roll's outer end first, which on a roll from the winder is the reel's end. A held roll can be cut again to save its good paper, and this cuts the one from the first run in the rewinder's order. The first 4 km lie from 4,000,000 to 8,000,000 along and are free, and the rest has the hole:

    as $PAT /rolls/$ROLL/cut -d '{"sections_from": "end", "strips_from": "front", "sections": [
      {"length_mm": 4000000, "strips": [{"kind": "roll", "width_mm": 1200, "customer": "Acme"}]},
      {"length_mm": 4000000, "strips": [{"kind": "roll", "width_mm": 1200}]}]}'

**The register can't detect a wrongly stated direction.** The layout adds up either way, so it would hold the wrong roll and let the bad one ship, and a cut is final. Each rewinding turns a roll end for end again, so check the direction before you send it.

A piece includes its `from` and not its `to`, however it was listed. So **a defect right on a cut belongs to the piece that starts there**, and positions across a 2,500 mm reel go from 0 to 2,499.

A defect runs from where it begins toward the reel's back edge and end, and all of it has to be on the reel while it's open. It too includes where it begins and not where it ends. It holds every roll that shares a position with it, and none that only borders it. A reel has at most 10,000 open defects, and a flag that's refused for `too_many_defects` holds nothing.

## Correcting a reel
Until a reel is cut, a planner can correct its size, up to 10 times. Send both measurements, even if just one has changed:

    as $PAT /reels -d '{"id": "R-1044", "width_mm": 2500, "length_mm": 8000000}'
    as $PAT /reels/R-1044/corrections -d '{"width_mm": 2480, "length_mm": 7950000}'

The reply is the reel. Its `corrections` has each size that was replaced, oldest first:

    {"id": "R-1044", "width_mm": 2480, "length_mm": 7950000, "is_cut": false,
     "registered": {"by": "pat", "at": "2027-01-06T08:00:00.000Z"},
     "corrections": [{"was_width_mm": 2500, "was_length_mm": 8000000,
                      "corrected": {"by": "pat", "at": "2027-01-06T09:30:00.000Z"}}]}

Its cut then has to add up to the new size. Positions still count from its front edge and start, so its defects stay where they were flagged. A defect doesn't grow with its reel, so have the added paper inspected.

A correction is refused for the first of these that applies: 404 if the reel is unknown, `already_cut`, `unchanged`, `too_many_corrections`, and `defect_off_reel` if any part of one of its open defects would be off the reel. That last one says how small the reel can be. To go further, have an inspector flag the part that's really there, and clear the old defect. A cleared defect stays listed as it was flagged, even where it's now off the reel.

## Streaks, bands and releases
This flags a streak that's 20 mm wide and 3 km long, and slits its reel right through it, so that both rolls are held:

    as $PAT /reels -d '{"id": "R-1043", "width_mm": 2000, "length_mm": 8000000}'
    STREAK=$(as $IDA /reels/R-1043/defects -d '{"across_mm": 995, "along_mm": 5000000,
      "width_mm": 20, "length_mm": 3000000, "description": "streak"}' | ids)
    read -r FRONT BACK <<< "$(as $PAT /reels/R-1043/cut -d '{"sections": [{"length_mm": 8000000, "strips": [
      {"kind": "roll", "width_mm": 1000},
      {"kind": "roll", "width_mm": 1000}]}]}' | ids)"

The inspector finds the front roll sound and releases it, and it ships:

    as $IDA /defects/$STREAK/releases -d '{"roll": "'$FRONT'", "reason": "faint, within grade"}'
    as $CLEO /rolls/$FRONT/ship -X POST

The planner asks what holds the back roll. The `overlap` is from 1,000 to 1,015 across and 5,000,000 to 8,000,000 along, so this cut sends just that to trim, and both new rolls are free:

    as $PAT /rolls/$BACK/defects
    as $PAT /rolls/$BACK/cut -d '{"sections_from": "end", "strips_from": "front", "sections": [
      {"length_mm": 3000000, "strips": [{"kind": "trim", "width_mm": 15}, {"kind": "roll", "width_mm": 985}]},
      {"length_mm": 5000000, "strips": [{"kind": "roll", "width_mm": 1000}]}]}'

A release lifts one defect's hold on one roll, and on every roll that's later cut from it. Other defects still hold the roll, the rolls that it came from still show the defect, and the defect stays open until someone clears it. A shipped roll can be released too. **A release is final,** so to hold the roll again, flag a new defect.

A release is refused for the first of these that applies: 404 if the defect or the roll is unknown, `already_cleared`, `already_cut` (release its pieces instead), and `not_held` if that defect doesn't hold that roll now.

## Routes
| Route | Who | What it does |
|-|-|-|
| `POST /reels` | Planner | Registers a reel. Its `id` has up to 40 capital letters, digits and hyphens |
| `POST /reels/:id/corrections` | Planner | Gives an uncut reel a new `width_mm` and `length_mm` |
| `POST /reels/:id/cut`, `POST /rolls/:id/cut` | Planner | Records a cut, and returns its `rolls` and `trim` |
| `POST /reels/:id/defects` | Inspector | Flags a defect that begins at `across_mm` and `along_mm`. Its `width_mm` and `length_mm` are 1 if left out |
| `POST /defects/:id/clear` | Inspector | Clears it |
| `POST /defects/:id/releases` | Inspector | Releases a `roll` from it, for a `reason` of 1 to 200 characters |
| `POST /rolls/:id/ship` | Clerk | Marks a roll shipped |
| `GET /rolls` | All staff | Lists rolls, by any of `reel`, `status`, `is_held`, `held_by` (a defect's id) and `can_ship` |
| `GET /reels`, `GET /reels/:id/defects` | All staff | Lists reels, or a reel's defects |
| `GET /rolls/:id/defects` | All staff | Lists the defects that hold a roll. Each has an `overlap`, which is the part of it inside the roll |
| `GET /defects/:id/releases` | All staff | Lists a defect's releases, even after it's cleared |
| `GET /reels/:id`, `GET /rolls/:id`, `GET /defects/:id` | All staff | Shows one |
| `GET /reels/:id/cut`, `GET /rolls/:id/cut` | All staff | Shows how it was cut |
| `GET /healthz` | Anyone | Says whether the server is up, and staff can sign in |

A roll's `status` is `in_stock`, `cut` or `shipped`. Its `hold_count` counts the defects that hold it, and `held_by` lists the 20 oldest. `can_ship` is true if it's in stock and there are none. The filters go by all of them.

A list returns `items` and `next`. Pass `next` as `from` for the following page, and set a page's size with `limit`, up to 200. A page of large items may be shorter, so go on until `next` is null. A list refuses any parameter that it doesn't have.

A write refuses any field that it doesn't have, and any parameter in its URL, with 400 `unknown_name`, which names it in `field`. Clearing and shipping take no body, or `{}`.

To retry a write safely, send it with an `Idempotency-Key` header. For a day, a repeat gets the first reply, with the holds as they were then, or 409 `already_done` if there was no room to keep that reply. After 100,000 keys in a day, that person's writes with a new key get 429, even their flags.

A refusal has a code in `error`, and a `message`:

| Status | Why |
|-|-|
| 400 | A field or a parameter is bad, or is an `unknown_name` |
| 401 | The request has no valid token |
| 403 | It's another role's job (`wrong_role`) |
| 404 | There's nothing there, or the cut that was asked for hasn't been made (`not_cut`) |
| 409 | The records don't allow it: `held`, `not_held`, `already_cut`, `already_shipped`, `already_cleared`, `reel_exists`, `too_many_defects`, `unchanged`, `too_many_corrections` or `defect_off_reel` |
| 409 | Its `Idempotency-Key` was used for a different request (`key_reused`), or for this one, whose reply wasn't kept (`already_done`) |
| 422 | The measurements don't fit: `widths_mismatch`, `lengths_mismatch` or `off_reel` |
| 429 | One person has sent `too_many` keys in a day |
| 507 | The memory or the disk is full |

## Operating the server
### Settings
The server listens on 127.0.0.1:8080, reads its staff from staff.txt and saves the register in data/. To change that, set `HOST`, `PORT`, `HOSTS` (the names that it's called by), `STAFF_FILE` or `DATA`. It speaks plain HTTP, so put it behind a proxy with TLS before you open it to a network.

### The staff file
Each line has a name, a role and a token. Role 1 is a planner, 2 an inspector and 3 a shipping clerk. A token needs at least 16 bytes, and can be written as `sha256:` and its hash in hex.

An edit takes effect within five seconds, with no signal or restart. **While the file is invalid, missing or empty, or lists nobody, every token gets 401** and `/healthz` gets 503. The log says why, on a line that has `staff file:`, and never shows a token. It all works again within five seconds of the file being right. The server doesn't start on a file that's invalid, missing or empty, but it does on one that has only comments.

So that a half-written file is never read, edit a copy in the same folder, and rename it over the original. Then check the server, and mend the file if that says 503:

    cp -p staff.txt staff.txt.new
    $EDITOR staff.txt.new
    mv staff.txt.new staff.txt
    sleep 5; curl -i 127.0.0.1:8080/healthz

Each line needs all three of its parts, and no two may share a token. A line that starts with `#` is a comment. Keep it an ordinary file, and not a pipe, on a local disk, since requests wait if reading it hangs.

A token of under 16 bytes makes the file invalid. **Replace any such token before you upgrade,** since older builds took them and this one won't start. That limit also catches a line with its name and token swapped, but only if the name is that short. A longer swapped name can't be detected, and nor can the hash of a short token.

### Backups, restores and upgrades
After the first write, set `DATA_THERE=1`, or a wrong folder starts an empty register. Back that folder up, since it's the only copy. **Stop the server before restoring its data,** or a write that it confirms may be lost.

A register from an older build opens as it is, but that build refuses it once it has something new to it, such as a correction.

### Memory
The whole register is also kept in memory, at about 130 MB for a million rolls. The limit is the machine's memory, or `STET_MEMORY` if you set it. As it fills, writes stop in this order:

1. Reels, corrections, cuts and releases are refused at three quarters of the limit, though a very small cut may still be saved.
2. Rolls can still ship for a while and defects be cleared, with or without an `Idempotency-Key`. A shipment that's then refused gets 507, and its roll stays in stock.
3. Defects can be flagged for as long as rolls can ship. If there's no room for a flag's whole description, its first 30 characters are kept, and the reply shows that.

Once reels are refused, a restart, or resending large cuts, can stop shipments and flags too, so **raise the limit as soon as reels are refused.**

**A clean 507 needs a memory limit of at least eight times the size of the program's file,** so give it 128 MB or more. With much less, the log warns at startup, and once the memory is full any request may get 503, no reply, or 500 `unsure`. The last two may have been saved, so look before you send one again.

## What's proved and what's tested
`stet prove` shows that what's proved holds for every input, within the limits under "Where the proofs stop". `stet test --scripts` tries the rest on chosen and generated inputs.

**These are proved for every route,** including any that's added later:
- Each cut adds up: its saved rolls and trim fill what was cut, with no gap or overlap. No roll comes from something that wasn't cut.
- No paper is lost or used twice. However many generations there are, each position on a reel that has been cut is in stock, shipped or trim, exactly once.
- A held roll doesn't ship.
- A new defect is open. Every defect's reel is in the register, and all of an open defect lies on it, however that reel is corrected.
- A roll is released only if it's uncut, and only from a defect that holds it.
- A reel's size changes only before it's cut. Each change saves a correction, with the old size, who changed it and when.
- No record is ever removed. Apart from a reel's size, the only changes to one are that a reel is cut, a roll is cut or shipped, or a defect is cleared, each just once.
- Only `GET /healthz` is open to someone who hasn't signed in.

**This is proved of each step:**

| Step | It's accepted exactly when | It then saves |
|-|-|-|
| Registering | The id is new | An uncut reel of that width and length |
| Correcting | The reel is uncut, has another size and fewer than 10 corrections, and all of its open defects fit the new size | The new size and one correction, and nothing else |
| Cutting | The reel is uncut or the roll is in stock, and the lengths and widths add up exactly | Just the layout's rolls and trim, each where the layout lists it, counting from the end and the edge that it states, with its size, kind and customer, and it changes no defect, release or other roll |
| Flagging | All of it is on the reel, which has fewer than 10,000 open defects | An open defect of that position and size, which holds every roll that shares a position with it. No other defect changes |
| Releasing | The defect holds the roll, which hasn't been cut | The release, with its reason and its inspector, and nothing else |
| Clearing | The defect is open | That it's cleared, so that it holds nothing. No other defect changes |
| Shipping | The roll is in stock, and nothing holds it | That it has shipped. No other roll changes |

Each of those routes gives its step the ids, the measurements, the directions and the reason that it read from the request. A flag's description is shortened only after the whole one has been refused with 507.

**These are proved of holds and lists:**
- A roll is held by exactly the open defects of its reel that share a position with it, unless it was released from them, or came from a roll that was. `hold_count` counts them, and `held_by` has the first 20 by id. `is_held`, `can_ship` and shipping go by all of them.
- A release lifts its own defect's hold on its roll and on the rolls that come from that one, and no other hold. So it frees no paper outside its roll.
- The arithmetic for an `overlap` gives just the positions that two areas share. That `GET /rolls/:id/defects` lists the right defects, each with its own overlap, is only tested.
- The filters on `GET /rolls` accept a roll exactly when it meets all of them, and narrowing the search to one reel or status loses no match. That the pages then show every match is only tested.

**Where the proofs stop:**
- They're about what was recorded, and not the paper itself. A wrong measurement or direction holds the wrong roll, and a flag that was refused holds nothing.
- They take the store's tables and the HTTP library on trust, and say nothing of a request that panics or runs out of time, memory or disk.
- They start from an empty register, and show that every change keeps it sound. Nothing confirms that a data folder is still sound when it's opened. If it was edited by hand, its cuts may not add up, an open defect may be off its reel, and holds and releases may be wrong.
- They're about what a step accepts and saves. Reading the request, the limits and defaults of its fields, which refusal it gets, committing the change and the rest of the reply are only tested.

**These are checked at every change,** and a change that fails a check isn't saved:
- Only planners register, correct and cut, only inspectors flag, clear and release, and only clerks ship. This isn't proved.
- As a second defense, the proved rules on cuts adding up, shipping, defects, releases, corrections and changing a record are checked too.

**These are only tested:**
- A token signs in the right person, a short one is refused, and edits to the staff file are followed.
- Ids sort by age, lists and their pages are in order, and a reel shows all of its corrections in order.
- Unknown fields and parameters are refused.
- Staff can act at once, and the register survives crashes and disk faults.
- A register from an older build opens.
- When memory is full, flags are accepted for as long as rolls can ship, and a key doesn't stop a shipment or a clearing.

src/model.tests gives generated work to the server and to a model that cuts up grids of paper squares, and compares their answers, including every combination of filters, page by page. test/largest.stet runs the largest input through the built server, test/most_holds.stet has 10,000 defects hold each of 2,000 rolls, and test/full_flags.stet and test/full_keys.stet fill its memory.
