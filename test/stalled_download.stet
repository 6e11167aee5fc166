// Checks that the built server answers everyone when a group that fills its memory is deleted, and
// a student has stopped reading a download of it.
import tasks
import ./school { accepts, as_student, ask, fill_with_long_ids, output_of, teach }

fn main() {
  school.with_school(memory: "96M", () => {
    teach(["group", "french", "Conversation"])
    fill_with_long_ids()
    as_student(bo => {
      as_student(ann => {
        _ = ask(edit ann, "GROUP art", "211")
        _ = ask(edit ann, "OVER 1-", "224")
        if output_of(["delete-group", "art", "--yes"]) != "deleted art\n" { panic("no deletion") }
        _ = accepts(edit bo, "french")
        _ = ask(edit bo, "GROUP french", "211")
      })

      end = Clock.monotonic() + 2m
      while not accepts(edit bo, "french") {
        if Clock.monotonic() > end { panic("the deletion made no room") }
        _ = tasks.sleep(200ms)
      }
    })
  })
}
