// The server's end of the teacher's socket. Its permissions are all that decides who is a teacher.
import error
import json
import server/listener
import server/rules
import ../batches
import ../expiry
import ../room
import ../state { database }
import ../timekeeping
import ./changes { apply_or_refuse, id_of, Objection }
import ./listings
import ./orders { Answer, max_line_size, Order, Reply, Request }

pub const options: listener.Options = listener.Options { max_connections: 32, shutdown_timeout: 4s }

pub fn handle_connection(edit connection: listener.Connection) {
  connection.mark_idle()
  line = connection.read_line(max_line_size).utf8_lossy()
  order = json.try_decode<Order>(line)
  answer: Answer = match order {
    some(:change(request, is_confirmed)) => carry_out(request, is_confirmed)
    some(:list(_)) => :listed
    none => :failed("the server didn't understand the request")
  }

  // A teacher who deletes a group to make room needn't wait for the next sweep.
  if order is some(:change(:delete_group(_), _)) and answer is :done(_) {
    expiry.clear_deleted_groups()
  }

  // This is a change of its own, so that a command which saves nothing works on a full disk.
  timekeeping.tick()
  reply = Reply { answer, drift: room.glance(state => timekeeping.drift_at(state, Clock.now())) }
  if order is some(:list(listing)) {
    room.with_snapshot(state => listings.send(edit connection, state, listing, json.encode(reply)))
  } else {
    connection.send("{json.encode(reply)}\n")
  }
}

fn carry_out(request: Request, is_confirmed: Bool) -> Answer {
  :remove(name) = request else return save(request, is_confirmed)
  rows = room.glance(state => id_of(state, name).map(id => batches.rows_of(state, id)) else 0)
  var urgency = room.Urgency(Clock.monotonic())
  _turn = urgency.demand_turn(rows)
  save(request, is_confirmed)
}

fn save(request: Request, is_confirmed: Bool) -> Answer {
  database.change(rules.no_caller(), (state, tx) => {
    tx.allow_when_full()  // A teacher has to be able to make room.
    Answer.done(apply_or_refuse(edit state, request, is_confirmed, timekeeping.clock(tx)))
  }) catch e {
    match e {
      Objection(objection) => :failed(objection.message())
      error.Error(failure) => {
        outcome = if failure.had_no_effect() { "wasn't" } else { "may not have been" }
        :failed("the change {outcome} saved: {failure}")
      }
    }
  }
}
