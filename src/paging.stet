// The query and the reply of a list that comes in pages.
import json { Json }
import server/http
import server/store

pub type PageSize = Int where 1 <= it <= 1000
pub const usual_size = 100

// `from` is the `next` of the page before.
pub data Wanted { from: Text = "", limit: PageSize = usual_size }
pub Wanted is http.Query

pub fn respond<T: Json + Owned>(page: store.Page<T>) -> http.Response {
  http.json(200, json.object().put("items", page.items).put("next", page.next).finish())
}
