// Types that several kinds of request have in common.
import server/owned

pub type Title = Text where 1 <= it.char_count() <= 200

// Reads a list's `after` and `limit` from the query string.
pub type Paging = owned.Wanted<100>
