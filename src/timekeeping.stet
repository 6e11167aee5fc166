// Keeps the server's own time, which State has the rules for, up to date and on disk.
import tasks
import time
import server/rules
import server/saved_state { Tx }
import ./state { database }

// The server's time. It may not be on disk yet.
pub fn now() -> Moment { database.state().time_at(Clock.now()) }

// What the clock shows as a change gets its turn. `tx.now` alone hides a step back of up to a
// minute.
pub fn clock(tx: Tx) -> Moment { min(tx.now, Clock.now()) }

// If this can't be saved, the saved time just lags. It doesn't use the store's reserve for a full
// disk, which it would soon spend, and which teachers need.
pub fn tick() {
  database.change(rules.no_caller(), (state, tx) => {
    claim state.keeps_all_of(old state)

    // DATE gives whole seconds, so however often it's asked, there's one write a second at most.
    _ = state.follow_clock(clock(tx).round_down(1s))
  }) catch e {
    if not tasks.is_canceled() {
      Log.line("can't save the server's time, but will try again: {e}")
    }
  }
}

// How a time is shown to a teacher, as in 2027-03-01T09:00:00Z.
pub fn format(moment: Moment) -> Text { time.Timestamp.of(moment).format_fixed(0) }
