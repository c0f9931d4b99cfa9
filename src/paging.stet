// Lists that are sent a page at a time.
import json { Json }
import server/http

pub type PageSize = Int where 1 <= it <= 1000

// `from` is the `next` of the page before.
pub data PageWanted is http.Query { from: Text = "", limit: PageSize = 200 }

pub data Listing<T> { items: List<T>, next: Text? }
pub Listing<T: Json> is Json { writes_null = true }
