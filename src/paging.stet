// How lists are asked for, and sent in pages.
import json { Json }
import server/http
import server/store

pub type PageSize = Int where 1 <= it <= 200

// `from` is the `next` of the page before.
pub data PageQuery is http.Query { from: Text = "", limit: PageSize = 50 }

// It's the store's page as we send it, with a `next` that's null on the last one.
pub data Page<T> { items: List<T>, next: Text? }
pub Page<T: Json> is Json { writes_null = true }

pub fn Page.new<T: Owned>(take found: store.Page<T>) -> Page<T> {
  Page { items: found.items, next: found.next }
}
