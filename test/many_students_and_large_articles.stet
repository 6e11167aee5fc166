// Tries the built server with the largest articles, and with a whole school posting at once.
import tasks
import server/listener { Connection }
import ./school { as_student, ask, max_article_size, post, read_block, required_headers }

const students = 100
const posts_each = 20

fn main() {
  school.with_school(memory: "1G", () => {
    _ = tasks.map_index(students, _ => as_student(connection => {
      for _ in 0..posts_each { post(edit connection, "{required_headers}\r\nHi\r\n", "240") }
    }))

    as_student(connection => check_numbers(edit connection))
    as_student(connection => check_largest_articles(edit connection))
  })
}

fn check_numbers(edit connection: Connection) {
  _ = ask(edit connection, "GROUP art", "211")
  _ = ask(edit connection, "OVER 1-", "224")
  numbers = read_block(edit connection).lines().map(line => line.cut('\t').0.to_int())
  if numbers != List.filled_by(students * posts_each, i => some(i + 1)) { panic("wrong numbers") }

  _ = ask(edit connection, "LISTGROUP art", "211")
  listed = read_block(edit connection).lines().map(line => line.to_int())
  if listed != numbers { panic("LISTGROUP doesn't list the numbers that OVER does") }

  _ = ask(edit connection, "NEWNEWS art 20000101 000000", "230")
  ids = Set.of(read_block(edit connection).lines().map(line => copy line))
  if ids.size != numbers.size { panic("NEWNEWS doesn't list every post") }
}

fn check_largest_articles(edit connection: Connection) {
  head = "{required_headers}{"X: y\r\n".repeat(10_000)}\r\n"
  room = max_article_size - head.size
  for body in ["{"x".repeat(room - 2)}\r\n", "\r\n".repeat(room / 2)] {
    post(edit connection, "{head}{body}\r\n", "441")
    _ = ask(edit connection, "POST", "340")
    id = copy ask(edit connection, "{head}{body}.", "240").words().list()[1]
    _ = ask(edit connection, "BODY {id}", "222")
    if read_block(edit connection) != body { panic("the body came back changed") }
  }
}
