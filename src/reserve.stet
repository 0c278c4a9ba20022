// Saves flags, shipments and clearings when memory is too full for anything else.
//
// The store refuses reels at 75% of the memory limit, and keeps a reserve above that for small
// changes. Flags use it until the store refuses them too, at 77%. Shipments and clearings stop at
// 76%, so an inspector can hold a bad roll for as long as a clerk can ship it.
import error
import serving
import server/config
import server/http { Request, Response, SignedIn }
import server/marks
import server/saved_state { Tx }
import ./state { database, State }

// This is where the store stops a shipment that has no key. It would take one that calls
// `allow_when_full` even after flags had stopped, so we have to stop that ourselves.
const shipping_stops_at_percent = 76

const short_description_chars = 30

// The ways to try a write, each with the smaller one that follows if it's refused. A stamp is a
// shipment or a clearing. A reply is only ever saved with an idempotency key, to answer a repeat.
pub table Attempt          | saves_reply: Bool | next: Attempt? {
  stamp                    | true              | :stamp_without_reply
  stamp_without_reply      | false             | none
  flag                     | true              | :short_flag
  short_flag               | true              | :short_flag_without_reply
  short_flag_without_reply | false             | none
}

fn Attempt.may_use_reserve(self) -> Bool {
  match self {
    :stamp => false
    :stamp_without_reply => is_memory_short() and not has_shipping_stopped()
    :flag | :short_flag | :short_flag_without_reply => true
  }
}

// A full disk gets 507 too, but a stamp leaves the disk's reserve to flags.
fn is_memory_short() -> Bool { not config.has_memory_for_growth() }

fn has_shipping_stopped() -> Bool { serving.lasts_past(shipping_stops_at_percent, 0) }

// What's saved of a flag's description. The hold matters more than the words.
pub fn Attempt.kept_of(self, description: Str) -> Str {
  if self is :flag { description } else { description.first_chars(short_description_chars) }
}

pub type Change =
  pure fn(edit State, edit Tx, Attempt) -> Response fails error.Error allowing marks.InTx

// Like `database.write`. Only the store knows whether it has room, so this begins with `first`, and
// goes on to the next attempt each time that it's refused.
pub inline fn write(
  request: Request,
  caller: SignedIn<Text>,
  first: Attempt,
  change: Change,
) -> Response {
  var attempt = first
  while attempt.next is some(smaller) {
    return write_once(request, caller, attempt, change) catch error.Error { status: 507, .. } {
      attempt = smaller
      continue
    }
  }

  write_once(request, caller, attempt, change)
}

inline fn write_once(
  request: Request,
  caller: SignedIn<Text>,
  attempt: Attempt,
  change: Change,
) -> Response {
  may_use_reserve = attempt.may_use_reserve()
  database.write(request, caller, (state, tx) => {
    // The reply isn't secret, but this is how to keep the store from saving it.
    if not attempt.saves_reply { tx.mark_response_secret() }
    if may_use_reserve { tx.allow_when_full() }
    change(edit state, edit tx, attempt)
  })
}
