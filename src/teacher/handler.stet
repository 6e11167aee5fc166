// The server's end of the teacher's socket. Its permissions are all that decides who is a teacher.
import error
import json
import server/listener
import server/rules
import ../batches
import ../expiry
import ../room
import ../state { database, State }
import ../timekeeping
import ./changes { apply_or_refuse, id_of, Objection }
import ./listings
import ./orders { Answer, max_line_size, Order, PostName, Reply, Request }

pub const options: listener.Options = listener.Options { max_connections: 32, shutdown_timeout: 4s }

pub fn handle_connection(edit connection: listener.Connection) {
  connection.mark_idle()
  line = connection.read_line(max_line_size).utf8_lossy()
  match json.try_decode<Order>(line) {
    some(:change(request, is_confirmed)) =>
      connection.send("{reply_with(carry_out(request, is_confirmed))}\n")
    some(:list(listing)) => {
      reply = reply_with(:listed)
      room.with_snapshot(state => listings.send(edit connection, state, listing, reply))
    }
    none => connection.send("{reply_with(:failed("the server didn't understand the request"))}\n")
  }
}

// Returns the line that carries the answer, with any warning about the clock.
fn reply_with(answer: Answer) -> Text {
  // This is a change of its own, so that a command which saves nothing works on a full disk.
  timekeeping.tick()
  drift = room.glance(state => timekeeping.drift_at(state, Clock.now()))
  json.encode(Reply { answer, drift })
}

// Saves the request's change, with whatever that needs before or after it to make room.
fn carry_out(request: Request, is_confirmed: Bool) -> Answer {
  match request {
    // Its rows go in the change itself, so it takes its turn among removals.
    :remove(name) => {
      var urgency = room.Urgency(Clock.monotonic())
      _turn = urgency.demand_turn(room.glance(state => rows_of(state, name)))
      save(request, is_confirmed)
    }
    // Its change only hides its rows. A teacher who wants the room needn't wait for the next sweep.
    :delete_group(_) => {
      answer = save(request, is_confirmed)
      if answer is :done(_) { expiry.clear_deleted_groups() }
      answer
    }
    else => save(request, is_confirmed)
  }
}

fn rows_of(state: State, name: PostName) -> Int {
  id_of(state, name).map(id => batches.rows_of(state, id)) else 0
}

fn save(request: Request, is_confirmed: Bool) -> Answer {
  database.change(rules.no_caller(), (state, tx) => {
    tx.allow_when_full()  // A teacher has to be able to make room.
    Answer.done(apply_or_refuse(edit state, request, is_confirmed, timekeeping.clock(tx)))
  }) catch e {
    match e {
      Objection(objection) => :failed(objection.message())
      error.Error(failure) => {
        outcome = if failure.had_no_effect() { "wasn't" } else { "may not have been" }
        :failed("the change {outcome} saved: {failure}")
      }
    }
  }
}
