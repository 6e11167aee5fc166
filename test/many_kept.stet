// Checks that the built server expires posts from behind 100,000 older ones that are kept, without
// holding up a student, and that the teacher's commands work at that size.
import tasks
import uuid
import server/listener { Connection }
import server/rules
import server/saved_state
import /src/posting
import /src/state { database }
import ./school { as_student, ask, output_of, required_headers, teach }

const kept = 100_000
const due = 25_000  // This takes several searches.

fn main() {
  write_old_posts()
  school.with_school(memory: "2G", () => {
    as_student(connection => read_during_sweep(edit connection))

    half = kept / 2
    if output_of(["courses"]) != "art\t{half}\t0\t365\town\nfrench\t{kept}\t{half}\t1\tdefault\n" {
      panic("courses is wrong")
    }

    if output_of(["pins"]).lines().size != half { panic("pins is wrong") }
    if not output_of(["keep", "5", "--group", "art", "--yes"])
        .ends_with("\n50,000 posts will expire\n") {
      panic("keep miscounted")
    }

    teach(["delete-group", "french", "--yes"])
    if output_of(["pins"]) != "" { panic("a pinned post outlasted its group") }
  })
}

// The built server's clock can't be moved, so this saves posts that arrived ten days ago. The
// school keeps them for a day, and `art` for a year. The oldest are pinned or cross-posted.
fn write_old_posts() {
  start = Clock.now() - 24h * 10
  with saved_state.Store = database.open_in("data", saved_state.Options {}) {
    database.upkeep().run(() => {
      for name in ["art", "french"] {
        database.change(rules.no_caller(), (state, tx) => {
          _ = state.set_group(name, "A course", min(start, tx.now))
        })
      }

      database.change(rules.no_caller(), (state, _) => {
        state.keep_days = 1
        state.set_own_days("art", 365)
      })

      write_posts("pinned", kept / 2, "french", start, is_pinned: true)
      write_posts("shared", kept / 2, "french,art", start + 1h)
      write_posts("due", due, "french", start + 2h)
    })
  }
}

fn write_posts(host: Str, count: Size, groups: Str, arrived: Moment, is_pinned: Bool = false) {
  head = required_headers.replace("art", groups)
  _ = tasks.map_index(count, max_tasks: 500, i => {
    post = posting.parse("{head}Message-ID: <{i}@{host}>\r\n\r\nHi\r\n", arrived, uuid.nil)
    database.change(rules.no_caller(), (state, tx) => state.add(post, min(arrived, tx.now)))
    if is_pinned {
      _ = database.change(rules.no_caller(), (state, _) => state.set_pinned(post.id, true))
    }
  })
}

// A student asks again and again until the due posts have gone. DATE waits its turn among changes,
// as a post does.
fn read_during_sweep(edit connection: Connection) {
  start = Clock.monotonic()
  loop {
    asked = Clock.monotonic()
    _ = ask(edit connection, "DATE", "111")
    response = ask(edit connection, "GROUP french", "211")
    if Clock.monotonic() - asked > 5s { panic("expiry held up a student") }
    if response == "211 {kept} 1 {kept} french" { return }
    if Clock.monotonic() - start > 60s { panic("the due posts didn't expire within a minute") }
  }
}
