// Helpers for the scripts, which run the built server.
import codec
import exec
import net
import settings
import tasks
import server/listener { Connection }

pub const max_article_size = 1 << 20
pub const required_headers = "From: ann@example.org\r\nSubject: Homework\r\nNewsgroups: art\r\n"
const filler_size = 30_000

// Runs the checks against a server that has the group `art`, and may use this much memory.
pub fn with_school<E>(memory: Literal, checks: fn() fails E) {
  command = classnews(["serve", "--listen", "127.0.0.1:{port()}"])
  limit = exec.EnvVar { name: "STET_MEMORY", value: "{memory}" }
  options = exec.Start { output: :pipe, error: :inherit, settings: [limit] }
  :started(server) = exec.start(command, options) else panic("the server didn't start")
  if Exec.stream(server, :output)?.next() is none { panic("the server didn't start") }
  teach(["group", "art", "Drawing"])
  checks()
  if exec.stop(server, :term, 10s) is not :exited(0) { panic("the server didn't stop cleanly") }
}

fn classnews(arguments: [Text]) -> exec.Command {
  exec.any_program(Env.get("PROGRAM") else panic("PROGRAM isn't set"), arguments)
}

fn port() -> net.Port { settings.port("PORT") else panic("PORT isn't set") }

pub fn teach(arguments: [Text]) { _ = output_of(arguments) }

pub fn output_of(arguments: [Text]) -> Text { exec.output(classnews(arguments)) }

pub fn as_student<E>(visit: fn(edit Connection) fails E) {
  socket = net.connect("127.0.0.1", port())
  var connection = listener.wrap_outgoing(socket.id(), 60s)
  if not connection.read_line(512).starts_with("200 ") { panic("no greeting") }
  visit(edit connection)
}

pub fn post(edit connection: Connection, text: Str, code: Str) {
  _ = ask(edit connection, "POST", "340")
  _ = ask(edit connection, "{text}.", code)
}

pub fn ask(edit connection: Connection, line: Str, code: Str) -> Text {
  connection.send("{line}\r\n")
  response = connection.read_line(512).utf8_lossy()
  if not response.starts_with(code) { panic("expected {code}, but got {response}") }
  response
}

pub fn read_block(edit connection: Connection) -> Text {
  var text = ""
  loop {
    line = connection.read_line(max_article_size).utf8_lossy()
    if line == "." { return text }
    text.add("{line}\r\n")
  }
}

// A student asks about a group again and again until they get this response. DATE waits its turn
// among changes, as a post does.
pub fn read_until(group: Str, expected: Str, time_limit: Duration) {
  start = Clock.monotonic()
  as_student(
    connection => loop {
      asked = Clock.monotonic()
      _ = ask(edit connection, "DATE", "111")
      response = ask(edit connection, "GROUP {group}", "211")
      if Clock.monotonic() - asked > 5s { panic("expiry held up a student") }
      if response == expected { return }
      if Clock.monotonic() - start > time_limit { panic("the due posts didn't expire in time") }
    }
  )
}

// Adds the group `filler`, and posts to it until there's no room.
pub fn fill_memory(students: Size = 1, size: Size = filler_size) {
  teach(["group", "filler", "Padding"])
  post_until_full(students, connection => accepts_filler(edit connection, size))
}

// Fills `art` with short posts whose IDs are about 200 bytes, and aren't in the order of arrival.
pub fn fill_with_long_ids() {
  post_until_full(32, connection => {
    accepts(edit connection, "art", headers: "Message-ID: <{codec.hex(Random.bytes(98))}@x>\r\n")
  })
}

// The students post at the same time, each until a post isn't accepted.
fn post_until_full<E>(students: Size, try_post: concurrent fn(edit Connection) -> Bool fails E) {
  _ = tasks.map_index(students, _ => as_student(connection => {
    while try_post(edit connection) {}
  }))
}

pub fn accepts_filler(edit connection: Connection, size: Size = filler_size) -> Bool {
  accepts(edit connection, "filler", size)
}

// Posts a body of this size, and returns false if there's no room for it.
pub fn accepts(edit connection: Connection, group: Str, size: Size = 2, headers: Str = "") -> Bool {
  _ = ask(edit connection, "POST", "340")
  head = required_headers.replace("art", group) + headers
  response = ask(edit connection, "{head}\r\n{"x".repeat(size)}\r\n.", "")
  if response.starts_with("441 The article can't be saved now") { return false }
  if not response.starts_with("240 ") { panic("a post got {response}") }
  true
}
