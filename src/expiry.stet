// Keeps the server's time, and removes old articles and what deleted groups left, in the
// background.
import tasks
import server/rules
import ./batches
import ./room
import ./state { database, State }
import ./timekeeping

const sweep_interval = 1m

// Each search goes past the old posts that are being kept, so it finds many batches at once. Their
// IDs still fit in the memory that posting leaves spare.
const search_size = 50 * batches.max_posts

// Neither a teacher's answer nor the next sweep waits longer than this for leftovers to be cleared.
const clearing_time = 10s

// Sweeps at startup and then at each interval, until it's canceled.
pub fn run(expires_posts: Bool) {
  loop {
    if expires_posts {
      sweep() catch e {
        if not tasks.is_canceled() {
          Log.line("can't remove expired posts, but will try again: {e}")
        }
      }
    }

    clear_deleted_groups()
    if tasks.sleep(sweep_interval) is not :woke { return }
    timekeeping.tick()
  }
}

// Frees the room that deleted groups took. No command can see this, and the next call goes on with
// whatever it leaves.
pub fn clear_deleted_groups() {
  end = Clock.monotonic() + clearing_time
  while Clock.monotonic() < end {
    batch = room.glance(state => batches.of_leftovers(state))
    if batch.items.is_empty() { return }
    _turn = room.wait_for_turn(batch.rows, end - Clock.monotonic()) else return
    database.change(rules.no_caller(), (state, tx) => {
      tx.allow_when_full()
      state.clear_leftovers(batch.items, state.time_at(timekeeping.clock(tx)))
    }) catch e {
      if not tasks.is_canceled() {
        Log.line("can't free a deleted group's room, but will try again: {e}")
      }

      return
    }
  }
}

fn sweep() {
  // It only stops once it has seen that nothing more is due.
  claim if succeeds {
    last find_due(seen, clock, _) returned _
      and every id: Text { not seen.is_due(id, seen.time_at(clock)) }
  }

  start = Clock.monotonic()
  loop {
    found = room.with_snapshot(state => find_due(state, Clock.now(), search_size))
    if found.is_empty() { return }
    var rest = found[..], urgency = room.Urgency(start)
    while not rest.is_empty() {
      batch = room.glance(state => batches.of_posts(state, rest))
      _turn = urgency.demand_turn(batch.rows)
      database.change(rules.no_caller(), (state, tx) => {
        tx.allow_when_full()
        state.expire(timekeeping.clock(tx), batch.items)
      })

      rest = rest[batch.items.size..]
    }
  }
}

// Returns the IDs of the oldest articles that are due, up to a limit. It takes turns with students.
pub fn find_due(state: State, clock: Moment, limit: Size) -> List<Text> {
  claim if succeeds {
    every id in result { state.is_due(id, state.time_at(clock)) }
  }

  // It only leaves one out if it has reached the limit.
  claim every id: Text {
    if succeeds and state.is_due(id, state.time_at(clock)) {
      result.has(id) or result.size == limit
    }
  }

  now = state.time_at(clock)
  var found = List<Text>()
  for row in state.old_articles(now) {
    invariant every id: Text {
      if state.is_due(id, now) { found.has(id) or _rest.rows_left().get(id) is not none }
    }

    if found.size == limit { break }
    if not tasks.yield_now() { fail NoAnswer {} }
    id = row.key()
    if state.may_expire(id, now) { found.push(id) }
  }

  found
}
