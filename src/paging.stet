// What every list's request and reply have in common. A list is sent a batch at a time, which the
// store calls a page.
import json { Json }
import server/http

type BatchSize = Int where 1 <= it <= 200

// `from` is the `next` of the batch before.
pub data Wanted is http.Query { from: Text = "", limit: BatchSize = 50 }

pub data Listing<Item> { items: List<Item>, next: Text? }
pub Listing<Item: Json> is Json { writes_null = true }
