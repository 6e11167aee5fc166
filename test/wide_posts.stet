// Checks that posts which are each in very many groups expire from the built server, while a
// student is answered.
import server/saved_state
import /src/names { GroupName }
import /src/state { database }
import ./old_posts { add_groups, write_posts }
import ./school { as_student, ask, output_of, read_until, with_school }

fn main() {
  start = Clock.now() - 24h * 10
  courses = List.filled_by(599, i => GroupName("evening.course-{i}"))
  with saved_state.Store = database.open_in("data", saved_state.Options {}) {
    database.upkeep().run(() => {
      add_groups(courses + ["art", "french"], start)
      write_posts("wide", 200, "art,{courses.join(",")}", start)
      write_posts("ordinary", 1, "french", start + 1h)
    })
  }

  with_school(memory: "48M", () => {
    if not output_of(["keep", "5", "--yes"]).ends_with("\n201 posts will expire\n") {
      panic("keep miscounted")
    }
  })

  // A restart saves waiting a minute for the next sweep.
  with_school(memory: "48M", () => {
    read_until("french", "211 0 2 1 french", 30s)
    as_student(connection => { _ = ask(edit connection, "GROUP art", "211 0 201 200 art") })
  })
}
