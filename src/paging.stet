// The query and the reply that every list shares.
import json { Json }
import server/http

pub type PageSize = Int where 1 <= it <= 1000

pub data Wanted is http.Query { cursor: Text = "", limit: PageSize = 100 }

// `next` is the following page's cursor, or null on the last page.
pub data Page<T> { items: List<T>, next: Text? }
pub Page<T: Json> is Json { writes_null = true }
