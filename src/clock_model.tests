// Compares the server with a plain model of its time, while the clock jumps either way by anything
// from seconds to years, students post and ask what's new, a teacher trusts the clock, and the
// server stops or loses power.
import random
import server/scenarios { day, move_clock, power_loss, send_sigterm, wait }
import ./dates
import ./school { block, post, restart, server_time, teach, with_school }

with scenarios

const keep_days = 10
const longest_jumps: List<Duration> = [1m, 2h, day * 14, day * 28, day * 800]

type Model {
  time: Moment,
  arrivals: Map<Text, Moment> = Map(),  // Only the posts that are still there.
  last_date: Text,
  unseen: Set<Text> = Set(),  // The posts that were accepted since that DATE.
}

fn Model.read_clock(edit self) {
  clock = Clock.now()
  if clock > @time and clock - @time <= day * 14 { @time = clock }
}

// Lets the server notice the clock, and sweep.
fn Model.pass_a_minute(edit self) {
  wait(61s)
  @read_clock()
  @arrivals.retain((_, arrived) => @time - arrived < day * keep_days)
}

// Asks what's new since the last visit, and notes the time for the next.
fn Model.visit(edit self) {
  listed = block("ann", "NEWNEWS * {@last_date}", "230")
  expect @unseen.keys().filter(id => @arrivals.has(id) and not listed.has(id)).is_empty()
  @unseen = Set()

  date = server_time("ann")
  expect date >= @last_date
  @last_date = date

  // DATE gives whole seconds, and the model reads the clock a moment after the server.
  @read_clock()
  expect dates.format(@time - 2s) <= date.replace(" ", "") <= dates.format(@time)
}

fn draw_jump(edit rng: random.Rng) -> Duration {
  longest_jumps[rng.below(longest_jumps.size)] * (rng.below(2_001) - 1_000) / 1_000
}

fn take_a_step(edit model: Model, edit rng: random.Rng, turn: Int) {
  match rng.below(6) {
    0..=1 => move_clock(draw_jump(edit rng))
    2 => move_clock(model.time + 5m - Clock.now())  // The clock is put right.
    3 => {
      lost = model.arrivals.count((_, arrived) => Clock.now() - arrived >= day * keep_days)
      if lost > 0 {
        expect teach("trust-clock").contains(": {lost.with_noun("post", "posts")} would expire")
      }

      command = if lost > 0 { "trust-clock --yes" } else { "trust-clock" }
      expect teach(command).starts_with("the server's time is now ")

      // NEWNEWS may miss posts.
      if Clock.now() < model.time { model.last_date = "19000101 000000" }
      model.time = Clock.now()
    }
    else => {
      if rng.below(2) == 0 { power_loss() } else { send_sigterm() }
      move_clock(draw_jump(edit rng))
      restart()
    }
  }

  // The server may not have noticed the jump yet.
  if rng.below(2) == 0 {
    post("ann", "<{turn}@x>", "art")
    model.arrivals["<{turn}@x>"] = max(model.time, Clock.now())
    model.unseen.add("<{turn}@x>")
  }
}

test "whatever the clock does, a post is kept for just its days, and the next visit finds it" {
  var rng = random.new(each(0..4))
  with_school(() => {
    _ = teach("keep {keep_days}")
    var model = Model { time: Clock.now(), last_date: server_time("ann") }
    for turn in 0..60 {
      take_a_step(edit model, edit rng, turn)
      model.pass_a_minute()
      expect block("ann", "NEWNEWS * 19000101 000000", "230").sorted()
        == model.arrivals.keys().sorted()
      model.visit()
    }
  })
}
