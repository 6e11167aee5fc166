// Both ends of the teacher's commands. Only the running server can open the store, so a command
// sends it one line of JSON through a Unix socket, and gets one line back, and then any list as a
// block. The socket's permissions are all that decides who is a teacher.
import error
import json { Json }
import net
import system
import server/listener
import server/rules
import ./batches
import ./expiry
import ./teacher/listings { Listing }
import ./names { ArticleNumber, Days, Description, GroupName, MessageId, SkipCount }
import ./room
import ./state { database, State }
import ./timekeeping { Drift }
import ./wire

const max_line_size = 4_096
const answer_timeout = 60s
const no_such_post = "there's no such post, though it may have been removed or have expired"

pub type Request =
  | set_group(GroupName, Description)
  | delete_group(GroupName)
  | remove(PostName)
  | pin(PostName)
  | unpin(PostName)
  | keep(Days?)
  | keep_group(GroupName, GroupDays)
  | skip(SkipCount)
  | trust_clock

// Only a confirmed request, which is one with --yes, may make a post due or delete a group that has
// posts.
pub type Order = change(request: Request, is_confirmed: Bool) | list(Listing)

pub type GroupDays = show | own(Days) | follow_school
pub type PostName = by_id(MessageId) | by_number(GroupName, ArticleNumber)
pub type Answer = done(Text) | listed | failed(Text)
pub data Reply { answer: Answer, drift: Drift? = none }

Order is Json
Reply is Json

pub const options: listener.Options = listener.Options { max_connections: 32, shutdown_timeout: 4s }

// ## The command's end

// Reads `<id@host>` or `group:number`, which is how a post's Xref header names it.
pub fn parse_post_name(text: Str) -> PostName? {
  if MessageId.of(text) is some(id) { return :by_id(id) }
  (group, digits) = text.cut(':')
  number = try (try digits).parse_digits(10)
  :by_number(try GroupName.of(group), try ArticleNumber.of(number))
}

// Returns the reply, and the lines of any list. They're all read before any is printed, so that the
// server never waits for a teacher's pager.
pub fn send_order(server: net.Host, order: Order) -> (Reply, List<Text>) {
  socket = net.connect(server, 0) catch e {
    return unanswered("can't reach the server ({e}). Is it running, with the same --socket?")
  }

  var connection = listener.wrap_outgoing(socket.id(), answer_timeout)
  {
    connection.send("{json.encode(order)}\n")
    reply = json.decode<Reply>(connection.read_line(max_line_size).utf8_lossy())
    (reply, if reply.answer is :listed { read_list(edit connection) } else { [] })
  } catch _ {
    unanswered("the server didn't answer, so this may or may not have been done")
  }
}

fn unanswered(message: Str) -> (Reply, List<Text>) { (Reply { answer: :failed(message) }, []) }

fn read_list(edit connection: listener.Connection) -> List<Text> {
  var lines = List<Text>()
  while wire.unstuffed(connection.read_line(system.no_limit)) is some(line) {
    lines.push(line.utf8_lossy())
  }

  lines
}

// ## The server's end

pub fn handle_connection(edit connection: listener.Connection) {
  connection.mark_idle()
  line = connection.read_line(max_line_size).utf8_lossy()
  order = json.try_decode<Order>(line)
  answer: Answer = match order {
    some(:change(request, is_confirmed)) => carry_out(request, is_confirmed)
    some(:list(_)) => :listed
    none => :failed("the server didn't understand the request")
  }

  // A teacher who deletes a group to make room needn't wait for the next sweep.
  if order is some(:change(:delete_group(_), _)) and answer is :done(_) {
    expiry.clear_deleted_groups()
  }

  // This is a change of its own, so that a command which saves nothing works on a full disk.
  timekeeping.tick()
  reply = Reply { answer, drift: room.glance(state => timekeeping.drift_at(state, Clock.now())) }
  if order is some(:list(listing)) {
    room.with_snapshot(state => listings.send(edit connection, state, listing, json.encode(reply)))
  } else {
    connection.send("{json.encode(reply)}\n")
  }
}

type WouldExpire { count: Int }

fn carry_out(request: Request, is_confirmed: Bool) -> Answer {
  :remove(name) = request else return save(request, is_confirmed)
  rows = room.glance(state => id_of(state, name).map(id => batches.rows_of(state, id)) else 0)
  var urgency = room.Urgency(Clock.monotonic())
  _turn = urgency.demand_turn(rows)
  save(request, is_confirmed)
}

fn save(request: Request, is_confirmed: Bool) -> Answer {
  database.change(rules.no_caller(), (state, tx) => {
    tx.allow_when_full()  // A teacher has to be able to make room.
    apply_or_refuse(edit state, request, is_confirmed, timekeeping.clock(tx))
  }) catch e {
    match e {
      WouldExpire(loss) => needs_yes("{posts(loss.count)} would expire")
      error.Error(failure) => {
        outcome = if failure.had_no_effect() { "wasn't" } else { "may not have been" }
        :failed("the change {outcome} saved: {failure}")
      }
    }
  }
}

// The posts are counted in the change itself, so no other command can come between. If this fails,
// discard the State.
fn apply_or_refuse(edit state: State, request: Request, is_confirmed: Bool, clock: Moment) -> Answer
    fails WouldExpire {
  // Without --yes, no command makes a post due.
  claim every id: Text {
    if succeeds and not is_confirmed { not state.is_newly_due(old state, id, clock) }
  }

  // Only a command that would is refused.
  claim if fails {
    not is_confirmed and any id: Text { state.is_newly_due(old state, id, clock) }
  }

  // Without --yes, deleting a group takes no post out of any group.
  claim every group: Text, number: Int {
    if request is :delete_group(_) and not is_confirmed and (old state).is_valid() {
      state.visible_id(group, number) == (old state).visible_id(group, number)
    }
  }

  earlier = copy state
  answer = apply(edit state, request, is_confirmed, clock)
  count = match request {
    :keep(some(_)) | :keep_group(_, :own(_) | :follow_school) | :delete_group(_) | :trust_clock =>
      state.count_made_due(earlier, clock)
    :unpin(name) => if id_of(state, name) is some(id) and state.has_made_due(earlier, id, clock) {
      1
    } else {
      0
    }
    else => 0
  }

  if count == 0 { return answer }
  if not is_confirmed { fail WouldExpire { count } }
  :done(message) = answer else return answer
  :done("{message}\n{posts(count)} will expire")
}

fn posts(count: Int) -> Text { count.with_noun("post", "posts") }

fn needs_yes(reason: Str) -> Answer {
  :failed("{reason}, so nothing was changed. To go ahead, add --yes")
}

fn no_such_group(name: Str) -> Answer { :failed("there's no group named {name}") }

fn apply(edit state: State, request: Request, is_confirmed: Bool, clock: Moment) -> Answer {
  match request {
    :set_group(name, description) => {
      is_new = state.set_group(name, description, clock)
      :done(if is_new { "added {name}" } else { "changed the description of {name}" })
    }
    :delete_group(name) => {
      count = state.count_in(name)
      if count > 0 and not is_confirmed { return needs_yes("{name} has {posts(count)}") }
      if not state.delete_group(name) { return no_such_group(name) }
      :done("deleted {name}")
    }
    :remove(name) => {
      if id_of(state, name) is some(id) and state.remove(id, state.time_at(clock)) {
        return :done("removed {id}")
      }

      :failed(no_such_post)
    }
    :pin(name) => {
      if id_of(state, name) is some(id) and state.set_pinned(id, true) {
        return :done("pinned {id}")
      }

      :failed(no_such_post)
    }
    :unpin(name) => {
      if id_of(state, name) is some(id) and state.set_pinned(id, false) {
        return :done("unpinned {id}")
      }

      :failed(no_such_post)
    }
    :keep(days) => {
      if days is some(new_days) { state.keep_days = new_days }
      :done("posts are kept for {state.keep_days.with_noun("day", "days")}")
    }
    :keep_group(name, days) => {
      if not state.groups.has(name) { return no_such_group(name) }
      match days {
        :show => {}
        :own(new_days) => state.set_own_days(name, new_days)
        :follow_school => state.set_own_days(name, none)
      }

      ending = if state.own_days.has(name) { "" } else { " (default)" }
      :done("posts in {name} are kept for {state.days_in(name).with_noun("day", "days")}{ending}")
    }
    :skip(count) => {
      if not state.skip(count) {
        return :failed("nothing was skipped, as a group would have no article number left")
      }

      :done("skipped ahead in {state.groups.size().with_noun("group", "groups")}")
    }
    :trust_clock => {
      state.trust_clock(clock)
      :done("the server's time is now {timekeeping.format(clock)}")
    }
  }
}

fn id_of(state: State, name: PostName) -> Text? {
  match name {
    :by_id(id) => if state.has_article(id) { id } else { none }
    :by_number(group, number) => state.visible_id(group, number)
  }
}
