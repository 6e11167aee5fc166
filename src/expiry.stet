// Keeps the server's time, and removes old articles, in the background.
import tasks
import server/rules
import ./state { database, State }
import ./timekeeping

const sweep_interval = 1m

// Posts wait while a batch is removed, so a large backlog is taken a little at a time.
const batch_size = 200

// Sweeps at startup and then at each interval, until it's canceled.
pub fn run() {
  loop {
    sweep() catch e {
      if not tasks.is_canceled() {
        Log.line("can't remove expired posts, but will try again: {e}")
      }
    }

    if tasks.sleep(sweep_interval) is not :woke { return }
    timekeeping.tick()
  }
}

fn sweep() {
  // It only stops once it has seen that nothing more is due.
  claim if succeeds {
    last State.has_expired_posts(seen, clock) returned _
      and every id: Text { not seen.is_due(id, seen.time_at(clock)) }
  }

  while database.state().has_expired_posts(Clock.now()) {
    database.change(rules.no_caller(), (state, tx) => {
      tx.allow_when_full()
      state.expire(timekeeping.clock(tx), batch_size)
    })
  }
}
