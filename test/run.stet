// Tries the built server with the largest articles, and with a whole school posting at once.
import exec
import net
import settings
import tasks
import server/listener { Connection }

const students = 100
const posts_each = 20
const max_article_size = 1 << 20
const required_headers = "From: ann@example.org\r\nSubject: Homework\r\nNewsgroups: art\r\n"

fn main() {
  program = Env.get("PROGRAM") else panic("PROGRAM isn't set")
  port = settings.port("PORT") else panic("PORT isn't set")
  command = exec.any_program(program, ["serve", "--listen", "127.0.0.1:{port}"])
  :started(server) = exec.start(command, exec.Start { output: :pipe, error: :inherit })
    else panic("the server didn't start")
  if Exec.stream(server, :output)?.next() is none { panic("the server didn't start") }
  _ = exec.output(exec.any_program(program, ["group", "art", "Drawing"]))

  _ = tasks.map_index(students, _ => as_student(port, connection => {
    for _ in 0..posts_each { post(edit connection, "{required_headers}\r\nHi\r\n", "240") }
  }))

  as_student(port, connection => check_numbers(edit connection))
  as_student(port, connection => check_largest_articles(edit connection))

  if exec.stop(server, :term, 10s) is not :exited(0) { panic("the server didn't stop cleanly") }
}

fn check_numbers(edit connection: Connection) {
  _ = ask(edit connection, "GROUP art", "211")
  _ = ask(edit connection, "OVER 1-", "224")
  numbers = read_block(edit connection).lines().map(line => line.cut('\t').0.to_int())
  if numbers != List.filled_by(students * posts_each, i => some(i + 1)) { panic("wrong numbers") }

  _ = ask(edit connection, "LISTGROUP art", "211")
  listed = read_block(edit connection).lines().map(line => line.to_int())
  if listed != numbers { panic("LISTGROUP doesn't list the numbers that OVER does") }

  _ = ask(edit connection, "NEWNEWS art 20000101 000000", "230")
  ids = Set.of(read_block(edit connection).lines().map(line => copy line))
  if ids.size != numbers.size { panic("NEWNEWS doesn't list every post") }
}

fn check_largest_articles(edit connection: Connection) {
  head = "{required_headers}{"X: y\r\n".repeat(10_000)}\r\n"
  room = max_article_size - head.size
  for body in ["{"x".repeat(room - 2)}\r\n", "\r\n".repeat(room / 2)] {
    post(edit connection, "{head}{body}\r\n", "441")
    _ = ask(edit connection, "POST", "340")
    id = copy ask(edit connection, "{head}{body}.", "240").words().list()[1]
    _ = ask(edit connection, "BODY {id}", "222")
    if read_block(edit connection) != body { panic("the body came back changed") }
  }
}

fn as_student(port: net.Port, visit: fn(edit Connection) fails listener.EndReason) {
  socket = net.connect("127.0.0.1", port)
  var connection = listener.wrap_outgoing(socket.id(), 60s)
  if not connection.read_line(512).starts_with("200 ") { panic("no greeting") }
  visit(edit connection)
}

fn post(edit connection: Connection, text: Str, code: Str) {
  _ = ask(edit connection, "POST", "340")
  _ = ask(edit connection, "{text}.", code)
}

fn ask(edit connection: Connection, line: Str, code: Str) -> Text {
  connection.send("{line}\r\n")
  response = connection.read_line(512).utf8_lossy()
  if not response.starts_with(code) { panic("expected {code}, but got {response}") }
  response
}

fn read_block(edit connection: Connection) -> Text {
  var text = ""
  loop {
    line = connection.read_line(max_article_size).utf8_lossy()
    if line == "." { return text }
    text.add("{line}\r\n")
  }
}
