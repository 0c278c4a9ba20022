// Lets rolls ship and defects be cleared when memory is too full for new reels.
import error
import serving
import server/config
import server/http { Request, Response, SignedIn }
import server/saved_state
import ./state { database, State }

// The store refuses reels at 75% of the memory limit, a shipment with no key at 76%, and flags at
// 77%. It would take a shipment that calls `allow_when_full` even after that, so we stop it here.
const shipping_stops_at_percent = 76

// Like `database.write`, for a change that only stamps a row. An idempotency key is saved with its
// reply, which a nearly full store may refuse, so this then tries again without the reply.
pub inline fn write(
  request: Request,
  caller: SignedIn<Text>,
  change: saved_state.Edit<State, Response>,
) -> Response {
  database.write(request, caller, change) catch error.Error { status: 507, .. } {
    may_use_reserve = is_open()
    database.write(request, caller, (state, tx) => {
      tx.mark_response_secret()  // It isn't secret, but this keeps the store from saving it.
      if may_use_reserve { tx.allow_when_full() }
      change(edit state, edit tx)
    })
  }
}

// Whether it's memory that's short, and not just the disk, but there's still room for flags.
fn is_open() -> Bool {
  not config.has_memory_for_growth() and not serving.lasts_past(shipping_stops_at_percent, 0)
}
