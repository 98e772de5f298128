// What every list reads from the query, and what it replies.
import json { Json }
import server/http

pub type PageSize = Int where 1 <= it <= 200

pub data Paging { from: Text = "", limit: PageSize = 50 }
pub Paging is http.Query

// `next` is the `from` of the following page, and is left out of the last one.
pub data Listing<T: Owned> { items: List<T>, next: Text? }
pub Listing<T: Json + Owned> is Json
