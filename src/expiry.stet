// Removes old articles in the background.
import tasks
import server/rules
import ./state { database }

const sweep_interval = 1m

// Posts wait while a batch is removed, so a large backlog is taken a little at a time.
const batch_size = 200

// Sweeps at startup and then at each interval, until it's canceled.
pub fn run() {
  loop {
    sweep() catch e {
      if not tasks.is_canceled() {
        Log.line("can't remove expired posts, but will try again: {e}")
      }
    }

    if tasks.sleep(sweep_interval) is not :woke { return }
  }
}

fn sweep() {
  while not database.state().expired_ids(Clock.now(), 1).is_empty() {
    database.change(rules.no_caller(), (state, tx) => {
      tx.allow_when_full()
      state.expire(tx.now, batch_size)
    })
  }
}
