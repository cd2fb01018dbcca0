// The queries that ask for one page of a list.
import server/http

type PageSize = Int where 1 <= it <= 100

// `from` is the `next` of the page before.
pub data PageQuery { from: Text = "", limit: PageSize = 50 }
pub PageQuery is http.Query

// A page of kinds ends by its size alone.
pub data KindQuery { from: Text = "" }
pub KindQuery is http.Query
