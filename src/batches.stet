// How much one change removes. It takes memory for each row that it edits, and new posts wait for
// it, so a backlog is taken a batch at a time.
import ./state { Leftover, State }

// A post can have thousands of rows, and they all go together. So a batch ends at the item that
// brings it to this many.
pub const max_rows = 1_000

// A removal edits the article, its body, its pin and the list of removed IDs.
const rows_besides_numbers = 4

// This many posts fill a batch if they're each in one group.
pub const max_posts = max_rows / (1 + rows_besides_numbers)

// Removing the items edits no more than this many rows.
pub data Batch<T> { items: List<T>, rows: Int }

// How many rows `State.remove` would edit.
pub fn rows_of(state: State, id: Str) -> Int {
  state.articles.read(id, article => article.places.size + rows_besides_numbers) else 0
}

// The first batch of these posts.
pub fn of_posts(state: State, ids: [Text]) -> Batch<Text> {
  claim min(1, ids.size) <= result.items.size <= ids.size

  fill(ids, id => (id, rows_of(state, id)))
}

// The first batch of what deleted groups have left over. It's only empty if nothing is.
pub fn of_leftovers(state: State) -> Batch<Leftover> {
  fill(state.find_leftovers(max_posts), ((group, number)) => {
    id = state.numbers.get((group, number)) else panic("it was found in this State")
    if state.has_article(id) {
      (Leftover.number(group, number), 1)
    } else {
      (Leftover.article(id), rows_of(state, id))
    }
  })
}

// `plan` gives the item for a candidate, and its rows.
inline fn fill<C, T: Owned>(candidates: [C], plan: fn(C) -> (T, Int)) -> Batch<T> {
  var batch = Batch<T> { items: [], rows: 0 }
  for done, candidate in candidates {
    invariant batch.items.size == done and (done > 0 or batch.rows == 0)

    if batch.rows >= max_rows { break }
    (item, rows) = plan(candidate)
    batch.items.push(item)
    batch.rows += rows
  }

  batch
}
