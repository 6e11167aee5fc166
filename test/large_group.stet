// Checks that the built server can delete a group whose short posts have filled its memory, which
// is far more rows than one change has room for.
import ./school { as_student, fill_memory, output_of, post, required_headers, teach }

fn main() {
  school.with_school(memory: "48M", () => {
    fill_memory(students: 32, size: 200)
    teach(["delete-group", "filler", "--yes"])
    as_student(connection => {
      post(edit connection, "{required_headers}\r\n{"x".repeat(1_000_000)}\r\n", "240")
    })

    if output_of(["courses"]) != "art\t1\t0\t180\tdefault\n" { panic("courses is wrong") }
  })
}
