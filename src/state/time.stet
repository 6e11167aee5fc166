// The server's own time, which follows the clock unless that jumps.
part of state

// A clock that's further ahead than this is taken to be wrong.
const max_jump = 24h * 14

// The server's time when the clock shows this. It stands still unless it can follow the clock.
pub fn State.time_at(self, clock: Moment) -> Moment {
  time = @time else return clock
  if time <= clock <= time + max_jump { clock } else { time }
}

// Brings the server's time up to date, and returns it.
pub fn State.follow_clock(edit self, clock: Moment) -> Moment {
  now = @time_at(clock)
  @time = now
  now
}

// A teacher vouches for the clock, however far it is from the server's time.
pub fn State.trust_clock(edit self, clock: Moment) {
  claim @time == some(clock) and @keeps_all_of(old self)

  @time = clock
  @times_trusted += 1
}

// The time to give a new post or group. Either the server's time or the clock may be behind, and
// with the later of them a post can't expire early.
fn State.stamp(edit self, clock: Moment) -> Moment { max(@follow_clock(clock), clock) }
