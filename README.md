# Parent Reel Slitting Register

An HTTP service that records how paper reels are cut into customer rolls, and holds exactly the rolls that contain a flagged defect. Planners record cuts, inspectors flag and clear defects, and shipping clerks ship the rolls that are free.

## Running it
Each line of staff.txt has a name, a role and a token. Role 1 is a planner, 2 an inspector and 3 a shipping clerk. A token can be written as `sha256:` and its hash in hex.

    PAT=$(openssl rand -hex 16) IDA=$(openssl rand -hex 16) CLEO=$(openssl rand -hex 16)
    (umask 077; printf 'pat 1 %s\nida 2 %s\ncleo 3 %s\n' $PAT $IDA $CLEO > staff.txt)
    stet build
    tmp/main &

It listens on 127.0.0.1:8080 and saves the register in data/. To change that, set `HOST`, `PORT`, `HOSTS` (the names that it's called by), `DATA` or `STAFF_FILE`. It speaks plain HTTP, so put it behind a proxy with TLS before you open it to a network.

This slits a reel into two rolls, flags a hole in the first, and lists the one that's still free:

    as() { curl -s -H "Authorization: Bearer $1" -H 'Content-Type: application/json' "127.0.0.1:8080$2" "${@:3}"; echo; }
    as $PAT /reels -d '{"id": "R-1042", "width_mm": 2500, "length_mm": 8000000}'
    as $PAT /reels/R-1042/cut -d '{"sections": [{"length_mm": 8000000, "strips": [
      {"kind": "trim", "width_mm": 50},
      {"kind": "roll", "width_mm": 1200, "customer": "Acme"},
      {"kind": "roll", "width_mm": 1200},
      {"kind": "trim", "width_mm": 50}]}]}'
    as $IDA /reels/R-1042/defects -d '{"across_mm": 700, "along_mm": 3500000, "description": "hole"}'
    as $CLEO '/rolls?can_ship=true'

## Measurements
Everything is in whole millimeters. A position is measured on the parent reel, `across` from its front edge and `along` from its start, even for a roll that was cut from another.

A cut divides a reel or a roll into **sections** along its length, and each section into **strips** across its width. The sections have to add up to the length, and each section's strips to the width. Record waste as trim, and paper that's left for later as a roll, which can be cut again.

A piece includes its `from` and not its `to`. So **a defect right on a cut belongs to the piece that starts there**, and positions across a 2,500 mm reel go from 0 to 2,499.

## Routes
| Route | Who | What it does |
|-|-|-|
| `POST /reels` | Planner | Registers a reel. Its `id` has up to 40 capital letters, digits and hyphens |
| `POST /reels/:id/cut`, `POST /rolls/:id/cut` | Planner | Records a cut, and returns its `rolls` and `trim` |
| `POST /reels/:id/defects` | Inspector | Flags a defect |
| `POST /defects/:id/clear` | Inspector | Clears it |
| `POST /rolls/:id/ship` | Clerk | Marks a roll shipped |
| `GET /rolls` | All staff | Lists rolls, by any of `reel`, `status`, `is_held`, `held_by` (a defect's id) and `can_ship` |
| `GET /reels`, `GET /reels/:id/defects` | All staff | Lists reels, or a reel's defects |
| `GET /reels/:id`, `GET /rolls/:id`, `GET /defects/:id` | All staff | Shows one |
| `GET /reels/:id/cut`, `GET /rolls/:id/cut` | All staff | Shows how it was cut |
| `GET /healthz` | Anyone | Says whether the server is up |

A roll's `status` is `in_stock`, `cut` or `shipped`. Its `held_by` lists the open defects in it, and `can_ship` is true if it's in stock and there are none.

A list returns `items` and `next`. Pass `next` as `from` for the following page, and set a page's size with `limit`, up to 200. To retry a write safely, send it with an `Idempotency-Key` header.

A refusal has a code in `error`, and a `message`:

| Status | Why |
|-|-|
| 400, 401, 404 | A bad field, no valid token, or nothing there |
| 403 | `wrong_role` |
| 409 | `held`, `already_cut`, `already_shipped`, `already_cleared`, `reel_exists` or `too_many_defects` |
| 422 | `widths_mismatch`, `lengths_mismatch` or `off_reel` |

## What's proved and what's tested
**Proved,** taking the store's tables on trust:
- A layout fits if its lengths and widths add up exactly, and never otherwise. Each position in what was cut then lies in exactly one of its pieces, and no piece reaches outside.
- A roll's `held_by` has exactly the open defects of its reel that lie within its recorded bounds, whatever its generation and whenever it was cut. `is_held` and `can_ship` agree with that.
- No route ships a held roll, and the step that ships never refuses a free roll that's in stock.
- No route removes a record or rewrites one. A reel can only be cut, a roll cut or shipped, and a defect cleared, each just once.

**Checked at every change,** which isn't saved if it fails:
- The rolls and trim that are saved fill what was cut, with no gap or overlap.
- The change is made by someone whose job it is.

**Only tested:** signing in, that pieces and defects are saved where the request put them, the lists and their filters, staff acting at once, and surviving crashes and disk faults. One test compares the server with a model that cuts up grids of paper squares, and test/largest.stet runs the largest input through the built server.
