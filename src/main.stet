// The command line, which either runs the server or sends it one of the teacher's commands.
import cli
import net
import system
import tasks
import unix
import server/listener
import server/saved_state
import ./expiry
import ./names { Days, Description, GroupName, SkipCount }
import ./room
import ./state { database, State }
import ./talk
import ./teacher/changes
import ./teacher/client
import ./teacher/orders { Order, PostName, Request }
import ./teacher/handler
import ./timekeeping

// A news server for an evening school. The commands after `serve` need it to be running.
data Options {
  socket: cli.File?,  // where the server takes the teacher's commands (teacher.sock by default)
  action: Action,
}

Options is cli.Cli { action as "COMMAND" }

type Action =
  | serve(Serve)  // run the server
  | group(name: GroupName, description: Description)  // add a course's group, or describe it anew
  | delete_group(name: GroupName, Delete)  // delete a course's group, which can't be undone
  | remove(post: Text)  // remove a post, given as <MESSAGE-ID> or GROUP:NUMBER
  | pin(post: Text)  // keep a post from expiring, named as for remove
  | unpin(post: Text, Confirm)  // let a post expire again
  | keep(days: Days?, Keep)  // show or set how many days posts are kept for
  | courses  // list each course's posts, pins and days
  | pins  // list the pinned posts
  | skip(count: SkipCount)  // raise every group's next number, after a backup is restored
  | trust_clock(Confirm)  // set the server's time to this machine's clock

data Serve {
  listen: net.Address,  // where newsreaders connect
  data: cli.File?,      // the folder that holds the posts (data by default)
  no_expiry: Bool,      // let no post expire during this run, as when restoring a backup
}

data Delete {
  yes: Bool,  // go ahead even if it has posts
}

data Keep {
  group: GroupName?,  // the course to show or set them for, in place of the whole school
  default: Bool,      // have that course follow the school's days again
  yes: Bool,          // go ahead even if posts will expire
}

data Confirm {
  yes: Bool,  // go ahead even if posts will expire
}

// An article only goes at a command on the teacher's socket, by expiring, or after its last group.
claim never uses State.remove except [serve_teachers, State.expire, State.clear_leftovers]
claim never uses State.expire except [expiry.sweep]

// Only a command on that socket can delete a group, change a pin or a group's days, or overrule the
// server's time.
claim never uses State.delete_group except [serve_teachers]
claim never uses State.set_pinned except [serve_teachers]
claim never uses State.set_own_days except [serve_teachers]
claim never uses State.trust_clock except [serve_teachers]

// No snapshot is held across a wait unless removals know of it. talk.stet claims that none outlasts
// its command.
claim never uses saved_state.Database.state except [room.glance, room.with_snapshot]

// No command can get past the test for posts that it would make due.
claim never uses changes.apply except [changes.apply_or_refuse]

// The exit code is 2 for a bad option, 3 if the data is in use, 4 if it's damaged, and 1 for any
// other failure.
fn main() -> u8 {
  system.private_file_modes()  // This keeps other users from reading the posts.
  options = cli.read<Options>("classnews")
  socket = net.socket_at(options.socket?.path() else "teacher.sock")
  order: Order = match options.action {
    :serve(serving) => {
      serve(serving, socket)
      return 0
    }
    :group(name, description) => change(:set_group(name, description))
    :delete_group(name, delete) => change(:delete_group(name), is_confirmed: delete.yes)
    :remove(post) => change(:remove(post_name(post)))
    :pin(post) => change(:pin(post_name(post)))
    :unpin(post, confirm) => change(:unpin(post_name(post)), is_confirmed: confirm.yes)
    :keep(days, keep) => change(keep_request(days, keep), is_confirmed: keep.yes)
    :courses => :list(:courses)
    :pins => :list(:pins)
    :skip(count) => change(:skip(count))
    :trust_clock(confirm) => change(:trust_clock, is_confirmed: confirm.yes)
  }

  (reply, lines) = client.send_order(socket, order)
  if reply.drift is some(drift) { Log.line("classnews: warning: {drift}") }
  match reply.answer {
    :done(message) => {
      Console.print(message)
      0
    }
    :listed => {
      for line in lines { Console.print(line) }
      0
    }
    :failed(message) => {
      Log.line("classnews: {system.unquoted_line(message)}")
      1
    }
  }
}

// A command that takes no --yes is never confirmed.
fn change(take request: Request, is_confirmed: Bool = false) -> Order {
  :change(request, is_confirmed)
}

fn post_name(post: Str) -> PostName {
  orders.parse_post_name(post)
    else fail cli.invalid("classnews", "name the post as <MESSAGE-ID> or GROUP:NUMBER")
}

fn keep_request(days: Days?, keep: Keep) -> Request {
  match (keep.group, days, keep.default) {
    (none, _, false) => :keep(days)
    (some(name), none, false) => :keep_group(name, :show)
    (some(name), some(own), false) => :keep_group(name, :own(own))
    (some(name), none, true) => :keep_group(name, :follow_school)
    else => fail cli.invalid("classnews", "--default needs --group, and takes no DAYS")
  }
}

// The newsreaders' port opens second, so that "listening on" means that the whole server is ready.
shared port Startup = Progress { admit_teachers, admits_teachers }

type Progress { is_socket_open: Bool = false }

const progressed = tasks.Notify.new()

fn Progress.admit_teachers(edit self) {
  @is_socket_open = true
  progressed.wake_all()
}

fn Progress.admits_teachers(self) -> Bool { @is_socket_open }

fn serve(serving: Serve, socket: net.Host) {
  // No post expires during a run with --no-expiry.
  claim if serving.no_expiry { State.expire never called }

  if serving.no_expiry { Log.line("--no-expiry: no post will expire during this run") }
  data: Path = serving.data?.path() else "data"
  with saved_state.Store = database.open_in(data, saved_state.Options {}) {
    database.upkeep().run(() => {
      timekeeping.tick()
      with Startup = Progress {} {
        _ = tasks.all(() => serve_teachers(socket), () => serve_newsreaders(serving))
      }

      timekeeping.tick()  // The next start goes on from the time of this stop.
    })
  }
}

fn serve_teachers(socket: net.Host) {
  // `private_file_modes` doesn't cover a socket, and whoever can write to this one is a teacher.
  _ = ProcessControl.umask(0o077)
  has_listened = listener.serve(
    socket,
    0,
    handler.options,
    _ => Startup.admit_teachers(),
    connection => handler.handle_connection(edit connection),
    (_, _) => {},
  )
  if not has_listened { tasks.quit(1) }
}

fn serve_newsreaders(serving: Serve) {
  address = serving.listen
  if not progressed.wait_until(forever, () => Startup.admits_teachers()) { return }
  has_listened = listener.serve(
    address.host,
    address.port,
    talk.options,
    port => Console.line("listening on {address.line_with_port(port)}"),
    connection => talk.handle_connection(edit connection),
    talk.send_goodbye,
    background: () => expiry.run(expires_posts: not serving.no_expiry),
  )
  if not has_listened { tasks.quit(1) }
}
