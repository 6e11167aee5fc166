// Helpers for scenes, which run the real main on a simulated network, disk and clock.
import server/scenarios {
  connect_to, current_failure, day, move_clock, power_loss, run_command, send_sigterm, start, wait,
  write_bytes, write_bytes_until,
}
import ./main

const serve: List<Text> = ["serve", "--listen", "127.0.0.1:8090"]

// Runs the scene against a server that has the groups `art` and `french`, once Ann has connected.
pub fn with_school(scene: fn()) {
  scenarios.run(main.main, settings: serve.map(word => word[..]), () => {
    expect teach("group art Drawing") == "added art"
    expect teach("group french Conversation") == "added french"
    connect("ann")
    scene()
  })
}

// Runs one of the teacher's commands, and returns what it prints.
pub fn teach(arguments: Str) -> Text {
  result = run_command(arguments)
  "{result.stdout}{result.stderr}".trim_end()
}

// Checks that the command is refused for this reason, and prints nothing else but any warning about
// the clock that's expected.
pub fn expect_needs_yes(command: Str, reason: Str, warns: Bool = false) {
  result = run_command(command)
  expect (result.exit_code, result.stdout) == (1, "")
  message = if warns { result.stderr.cut('\n').1 else "" } else { result.stderr[..] }
  expect message == "classnews: {reason}, so nothing was changed. To go ahead, add --yes\n"
}

// Opens a new connection for this student, and reads the greeting.
pub fn connect(student: Str) {
  connect_to(student, 8090)
  expect write_bytes(student, "", 10s).bytes().starts_with("200 ")
}

// Sends a line, and returns the lines of the response.
pub fn ask(student: Str, line: Str) -> List<Text> {
  response = write_bytes(student, "{line}\r\n", 10s).bytes().utf8_lossy()
  expect response.count("\n") == response.count("\r\n")
  response.lines().map(each_line => copy each_line)
}

// Returns the response's first line, or "" if there was none.
pub fn status(student: Str, line: Str) -> Text { ask(student, line).first() else "" }

pub fn code(student: Str, line: Str) -> Text { status(student, line).first_bytes(3) }

// Returns the lines between the status and the final dot of a response that must have this code.
pub fn block(student: Str, line: Str, expected_code: Str) -> List<Text> {
  lines = ask(student, line)
  expect lines[0].first_bytes(3) == expected_code
  expect lines[lines.size - 1] == "."
  copy lines[1..lines.size - 1]
}

// Asks for the server's time, and returns it as NEWNEWS takes it.
pub fn server_time(student: Str) -> Text {
  response = status(student, "DATE")
  expect response.starts_with("111 ") and response.size == 18
  "{response[4..12]} {response[12..]}"
}

// The text of a short article.
pub fn article(id: Str, groups: Str) -> Text {
  "From: ann@example.org\r\nSubject: Homework\r\nNewsgroups: {groups}\r\nMessage-ID: {id}\r\n\r\nHi\r\n"
}

// Posts a text that's already dot-stuffed, and returns the response.
pub fn post_text(student: Str, text: Str) -> Text {
  expect code(student, "POST") == "340"
  status(student, "{text}.")
}

pub fn post(student: Str, id: Str, groups: Str) {
  expect post_text(student, article(id, groups)).starts_with("240 ")
}

// Runs the scene once Ann has posted `<1@art>`, `<2@art>` and so on.
pub fn with_posts(count: Int, scene: fn()) {
  with_school(() => {
    for number in 1..=count { post("ann", "<{number}@art>", "art") }
    scene()
  })
}

// Has Ann post `<1@many>`, `<2@many>` and so on, without waiting for each response. Returns the
// IDs.
pub fn post_many(count: Size, groups: Str, host: Str = "many") -> List<Text> {
  ids = List.filled_by(count, i => "<{i + 1}@{host}>")
  for batch in ids.chunks(100) {
    requests = batch.map(id => "POST\r\n{article(id, groups)}.\r\n").join("")
    last_response = "240 {batch[batch.size - 1]} Article received\r\n"
    responses =
      write_bytes_until("ann", requests, 10s, reply => reply.bytes().ends_with(last_response))
    expect responses.bytes().utf8_lossy().count("\r\n240 ") == batch.size
  }

  ids
}

// Lets this much time pass, and then a sweep. It goes in jumps that the server believes, and Ann
// connects again.
pub fn pass(time: Duration) {
  sweep_interval = 1m
  longest = day * 13
  var left = time
  while left > longest {
    move_clock(longest - sweep_interval)
    wait(sweep_interval)
    left -= longest
  }

  move_clock(left)
  wait(sweep_interval)
  connect("ann")
}

// ## Restarts

// Stops the server if it's running, and starts it with these flags. Ann connects again.
pub fn restart(flags: List<Text> = []) {
  start(serve + flags)
  connect("ann")
}

// Restarts the server after a clean stop, during which the clock moves this far.
pub fn restart_after(time: Duration, flags: List<Text> = []) {
  send_sigterm()
  move_clock(time)
  restart(flags)
}

// Restarts the server after a power failure.
pub fn lose_power() {
  power_loss()
  restart()
}

// `simulate` follows a process crash with a power cut, and then doesn't run the server again.
pub fn has_simulation_cut_power() -> Bool { current_failure() is some(:process_crash(_)) }
