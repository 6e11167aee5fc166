// Handles one newsreader's connection: it reads each command, and sends the response.
import net
import server/listener { Connection }
import server/saved_state
import ./commands { Command }
import ./cursor { Cursor, is_beyond }
import ./group_lists
import ./overview
import ./reading
import ./post_command
import ./refusal { Refusal }
import ./room { glance, with_snapshot }
import ./timekeeping
import ./whats_new
import ./wire { send_block, send_line }

// RFC 3977 allows a command 512 bytes, including its CRLF.
const max_command_size = 510

const greeting = "200 classnews is ready, and posting is allowed"

const capabilities: List<Text> = [
  "VERSION 2",
  "IMPLEMENTATION classnews",
  "READER",
  "POST",
  "NEWNEWS",
  "OVER MSGID",
  "HDR",
  "LIST ACTIVE ACTIVE.TIMES NEWSGROUPS OVERVIEW.FMT HEADERS",
]

pub const options: listener.Options = listener.Options {
  idle_timeout: 10m,
  request_read_timeout: 10m,
  shutdown_timeout: 4s,
  memory_per_connection: 128 << 10,
}

type Outcome = stay_open | close

pub fn handle_connection(edit connection: Connection) {
  // A newsreader can only make these two changes, and each claims that it keeps every article.
  claim never uses saved_state.Database.change except [post_command.save, timekeeping.tick]

  // No snapshot outlasts its command. main.stet's claim lets off any call of `with_snapshot`, so
  // it's this one that refuses a snapshot while the next command is awaited.
  claim never uses saved_state.Database.state except [respond, timekeeping.now]

  send_line(edit connection, greeting)
  var cursor = Cursor()
  loop {
    connection.mark_idle()  // A shutdown doesn't wait for a connection that is between commands.
    outcome = respond(
      edit connection,
      edit cursor,
      read_command(edit connection),
    ) catch Refusal(refusal) {
      send_line(edit connection, refusal.line)
      continue
    }

    if outcome is :close { return }
  }
}

fn read_command(edit connection: Connection) -> Command {
  line = connection.read_line(max_command_size) catch :too_long {
    connection.skip_line()
    fail Refusal.line_too_long
  }

  commands.parse(line, timekeeping.now())
}

fn respond(edit connection: Connection, edit cursor: Cursor, command: Command) -> Outcome {
  // A command that's refused leaves the reader's place alone, and so do most that aren't.
  claim if fails Refusal(_) { cursor == old cursor }
  claim if succeeds { is_right_move(command, old cursor, cursor) }

  // A snapshot keeps removed posts in memory, so none is held while waiting for a student's input.
  claim before Connection.read_line(_, _) { saved_state.Database.state never called }

  match command {
    // A response of one line is built in a glance, and sent once that's over. So however slow the
    // student is, it keeps nothing in memory, and it never waits for a removal or is ended by one.
    :group(name) =>
      send_line(edit connection, glance(state => reading.group(edit cursor, state, name)))
    :step(direction) =>
      send_line(edit connection, glance(state => reading.step(edit cursor, state, direction)))
    :stat(target) =>
      send_line(edit connection, glance(state => reading.stat(edit cursor, state, target)))

    // A block may be too large to build first. So it's sent from one snapshot, which is held for as
    // long as that takes, and which removals have to know of.
    :list_group(name, range) =>
      with_snapshot(state => reading.list_group(edit connection, edit cursor, state, name, range))
    :fetch(part, target) =>
      with_snapshot(state => reading.fetch(edit connection, edit cursor, state, part, target))
    :list_groups(kind, pattern) =>
      with_snapshot(state => group_lists.groups(edit connection, state, kind, pattern))
    :over(selection) =>
      with_snapshot(state => overview.over(edit connection, cursor, state, selection))
    :xover(selection) =>
      with_snapshot(state => overview.xover(edit connection, cursor, state, selection))
    :hdr(field, selection) =>
      with_snapshot(state => overview.hdr(edit connection, cursor, state, field, selection))
    :xhdr(field, selection) =>
      with_snapshot(state => overview.xhdr(edit connection, cursor, state, field, selection))
    :new_groups(since) => with_snapshot(state => whats_new.groups(edit connection, state, since))
    :new_articles(pattern, since) =>
      with_snapshot(state => whats_new.articles(edit connection, state, pattern, since))

    // The rest hold no State.
    :capabilities => send_block(edit connection, "101 Capabilities follow", capabilities)
    :mode_reader => send_line(edit connection, greeting)
    :help => send_block(edit connection, "100 Help follows", commands.usages)
    :list_overview_format => send_block(edit connection, "215 Fields follow", overview.format)
    :list_hdr_fields => send_block(edit connection, "215 Fields follow", overview.hdr_fields)
    :date => whats_new.date(edit connection)
    :post => post_command.post(edit connection)
    :quit => {
      send_line(edit connection, "205 Goodbye")
      return :close
    }
  }

  :stay_open
}

// Where each command may leave a reader (RFC 3977, section 6). Cursor's claims say which article a
// selection or a step goes to.
spec fn is_right_move(command: Command, from: Cursor, to: Cursor) -> Bool {
  match command {
    :group(name) | :list_group(some(name), _) => to.group == some(name)
    :list_group(none, _) => to.group == from.group
    :step(direction) => to.group == from.group
      and from.number is some(start)
      and to.number is some(end)
      and is_beyond(direction, start, end)
    :stat(:number(wanted)) | :fetch(_, :number(wanted)) =>
      to.group == from.group and to.number == some(wanted)
    else => to == from
  }
}

// RFC 3977 asks for no response when an idle connection is closed.
pub fn send_goodbye(socket: net.Conn, reason: listener.EndReason) {
  match reason {
    :full => _ = Net.write(socket, "400 The server is busy, so try again later\r\n")
    :draining => _ = Net.write(socket, "400 The server is shutting down\r\n")
    :idle | :too_long | :stopped(_) | :closed | :aborted => {}
  }
}
