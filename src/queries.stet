// The queries that routes read: one page of a list, or what a delete is based on.
import time { Date }
import server/http
import ./basis { Basis }

type PageSize = Int where 1 <= it <= 100

// `from` is the `next` of the page before.
pub data PageQuery { from: Text = "", limit: PageSize = 50 }
pub PageQuery is http.Query

// A page of kinds ends by its size alone.
pub data KindQuery { from: Text = "" }
pub KindQuery is http.Query

// A revision in a query, which may end in ".0" as one in an edit may.
data QueryRevision { number: Int }

QueryRevision is Shown, FromText {
  misfit = "must be an integer"
  fn text(self) -> Text { "{@number}" }
  fn read(text: Str) -> QueryRevision? {
    QueryRevision { number: try text.trim_suffix(".0").to_int() }
  }
}

// An empty value is refused, since a delete that was meant to name something would go unchecked.
pub data DeleteQuery { version: Date?, revision: QueryRevision? }
pub DeleteQuery is http.Query { null_is_none = false }

pub fn DeleteQuery.basis(self) -> Basis {
  claim result.version == @version and result.revision == @revision?.number

  Basis { version: @version, revision: @revision?.number }
}
