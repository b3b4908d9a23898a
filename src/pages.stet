// Lists that are sent a page at a time.
import json { Json }
import server/http
import server/store

type PageSize = Int where 1 <= it <= 200
pub data Wanted { from: Text = "", limit: PageSize = 50 }
pub Wanted is http.Query

// `next` is the following page's `from`, or null on the last page.
pub data Page<Item> { items: List<Item>, next: Text? }
pub Page<Item: Json> is Json { writes_null = true }

pub fn of<Item: Owned>(take page: store.Page<Item>) -> Page<Item> {
  Page { items: page.items, next: page.next }
}
