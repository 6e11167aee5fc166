// Checks that each way of making room in the built server's full memory leaves everyone answered,
// while students have stopped reading each kind of long response. It takes about three minutes.
import io
import tasks
import server/listener { Connection }
import /src/names { GroupName }
import /test/old_posts { add_groups, write_posts }
import /test/school { accepts, as_student, ask, fill_memory, read_until, teach, with_school }

const posts = 6_000
const wide_posts = 40

const downloads: List<Text> = [
  "OVER 1-",
  "XOVER 1-",
  "HDR Message-ID 1-",
  "XHDR Message-ID 1-",
  "LISTGROUP",
  "LIST",
  "NEWNEWS * 20000101 000000",
  "NEWGROUPS 20000101 000000",
  "ARTICLE 2",
  "STAT",
]

type Cause = deletion | expiry | removal | wide_removal

fn main() {
  for cause in Cause.all {
    Log.line("trying {cause.name}")
    write_old_posts(cause)
    with_school(memory: "48M", () => {
      next_sweep = Clock.monotonic() + 1m
      fill_memory()

      // Any sooner, and the downloads would be disconnected for their silence.
      if cause is :expiry { _ = tasks.sleep(next_sweep - 10s - Clock.monotonic()) }
      tasks.cancel_when(
        () => make_room(cause),
        () => {
          _ = tasks.all(
            () => tasks.map(downloads, download => stall(download)),
            keep_posting,
          ) catch _ {
            if not tasks.is_canceled() { panic("a student lost their connection") }
            return
          }
        },
      )
    })
  }
}

// The IDs are long, and those that go alternate in the tables with those that stay.
fn write_old_posts(cause: Cause) {
  io.remove_tree("data")
  start = Clock.now() - 24h * 10
  add_groups(["art", "french"], start)
  if cause is :wide_removal {
    names = List.filled_by(1_500, i => GroupName("g{i}"))
    add_groups(names, start)
    write_posts("x".repeat(240), wide_posts, "art,{names.join(",")}", start)
  } else {
    for group in ["art", "french"] { write_posts(group.pad_end(240, 'x'), posts, group, start) }
  }
}

fn make_room(cause: Cause) {
  _ = tasks.sleep(3s)
  match cause {
    :deletion => teach(["delete-group", "art", "--yes"])
    :expiry => {
      teach(["keep", "5", "--group", "art", "--yes"])
      read_until("art", "211 0 {posts + 1} {posts} art", 1m)
    }
    :removal => for number in 1..posts by 2 { teach(["remove", "art:{number}"]) }
    :wide_removal => for number in 1..wide_posts by 2 { teach(["remove", "art:{number}"]) }
  }
}

// Asks for more than a socket holds, and reads none of it.
fn stall(download: Str) {
  as_student(connection => {
    _ = ask(edit connection, "GROUP art", "211")
    request_for_ever(edit connection, download) catch _ {}  // The server may end it.
  })
}

fn request_for_ever(edit connection: Connection, download: Str) {
  loop { connection.send("{download}\r\n".repeat(1_000)) }
}

fn keep_posting() {
  as_student(
    connection => while tasks.sleep(50ms) is :woke {
      for size in [2, 1_000_000] { _ = accepts(edit connection, "french", size) }
      _ = ask(edit connection, "GROUP french", "211")
    }
  )
}
