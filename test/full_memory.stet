// Checks that reading goes on once posts have filled the built server's memory.
import ./school { as_student, ask, fill_memory, post, read_block, required_headers }

fn main() {
  school.with_school(memory: "48M", () => {
    body = "{"x".repeat(70)}\r\n".repeat(14_000)
    as_student(connection => post(edit connection, "{required_headers}\r\n{body}", "240"))
    as_student(connection => fill_memory(edit connection))
    as_student(connection => {
      _ = ask(edit connection, "GROUP art", "211")
      _ = ask(edit connection, "ARTICLE 1", "220")
      if not read_block(edit connection).ends_with(body) { panic("the article came back changed") }
    })
  })
}
