// How a long list is asked for and sent, a page at a time.
import json { Json }
import server/http
import server/store

pub type PageSize = Int where 1 <= it <= 200

// `from` is the `next` of the page before.
pub data Wanted is http.Query { from: Text = "", limit: PageSize = 50 }

pub data Page<T: Json + Owned> { items: List<T>, next: Text? }
pub Page<T> is Json { writes_null = true }

pub fn reply<T: Json + Owned>(take page: store.Page<T>) -> Page<T> {
  Page { items: page.items, next: page.next }
}
