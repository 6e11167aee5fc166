// Keeps the server's own time, which State has the rules for, up to date and on disk.
import json { Json }
import tasks
import time
import server/rules
import server/saved_state { Tx }
import ./room
import ./state { database, State }

const max_quiet_drift = 1h

// The server's time. It may not be on disk yet.
pub fn now() -> Moment { room.glance(state => state.time_at(Clock.now())) }

// What the clock shows as a change gets its turn. `tx.now` alone hides a step back of up to a
// minute.
pub fn clock(tx: Tx) -> Moment { min(tx.now, Clock.now()) }

// If this can't be saved, the saved time just lags. It doesn't use the store's reserve for a full
// disk, which it would soon spend, and which teachers need.
pub fn tick() {
  database.change(rules.no_caller(), (state, tx) => {
    claim state.keeps_all_of(old state)

    // DATE gives whole seconds, so however often it's asked, there's one write a second at most.
    reading = clock(tx)
    _ = state.follow_clock(reading.round_down(1s))

    drift = drift_at(state, reading)
    if drift is some(found) and not state.is_drift_logged { tx.log_after_commit(found.text()) }
    state.is_drift_logged = drift is not none
  }) catch e {
    if not tasks.is_canceled() {
      Log.line("can't save the server's time, but will try again: {e}")
    }
  }
}

// The two times, when they're far enough apart for a teacher to be told.
pub data Drift { time: Moment, clock: Moment }

pub Drift is Json

pub Drift is Shown {
  fn text(self) -> LogLine {
    "the server's time is {format(@time)}, but the clock says {format(@clock)}. If the clock is right, run trust-clock"
  }
}

pub fn drift_at(state: State, reading: Moment) -> Drift? {
  own = state.time_at(reading)
  if (own - reading).abs() > max_quiet_drift { Drift { time: own, clock: reading } } else { none }
}

// How a time is shown to a teacher, as in 2027-03-01T09:00:00Z.
pub fn format(moment: Moment) -> Text { time.Timestamp.of(moment).format_fixed(0) }
