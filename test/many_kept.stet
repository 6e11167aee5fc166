// Checks that the built server expires posts from behind 100,000 older ones that are kept, without
// holding up a student, and that the teacher's commands work at that size.
import ./old_posts { add_groups, change_data, write_posts }
import ./school { output_of, read_until, teach }

const kept = 100_000
const due = 25_000  // This takes several searches.

fn main() {
  write_old_posts()
  school.with_school(memory: "2G", () => {
    read_until("french", "211 {kept} 1 {kept} french", 1m)

    half = kept / 2
    if output_of(["courses"]) != "art\t{half}\t0\t365\town\nfrench\t{kept}\t{half}\t1\tdefault\n" {
      panic("courses is wrong")
    }

    if output_of(["pins"]).lines().size != half { panic("pins is wrong") }
    if not output_of(["keep", "5", "--group", "art", "--yes"])
        .ends_with("\n50,000 posts will expire\n") {
      panic("keep miscounted")
    }

    teach(["delete-group", "french", "--yes"])
    if output_of(["pins"]) != "" { panic("a pinned post outlasted its group") }
  })
}

// The posts arrived ten days ago. The school keeps them for a day, and `art` for a year. The oldest
// are pinned or cross-posted.
fn write_old_posts() {
  start = Clock.now() - 24h * 10
  add_groups(["art", "french"], start)
  change_data((state, _) => {
    state.keep_days = 1
    state.set_own_days("art", 365)
  })

  write_posts("pinned", kept / 2, "french", start, is_pinned: true)
  write_posts("shared", kept / 2, "french,art", start + 1h)
  write_posts("due", due, "french", start + 2h)
}
