// Scenes in which the machine's clock is wrong.
import time
import server/scenarios {
  checkpoint, day, move_clock, power_loss, run_command, send_sigterm, set_disk_fault, wait,
}
import ./dates
import ./school {
  block, connect, lose_power, post, restart, restart_after, server_time, status, teach, with_posts,
  with_school,
}

with scenarios

const year = day * 365

test "posts outlast a clock that's a year ahead, and a restart then" {
  with_posts(3, () => {
    move_clock(year)
    wait(5m)
    expect status("ann", "GROUP art") == "211 3 1 3 art"
    restart()
    expect status("ann", "GROUP art") == "211 3 1 3 art"
    kept = run_command("keep")
    expect (kept.exit_code, kept.stdout) == (0, "posts are kept for 180 days\n")
    expect kept.stderr.contains("trust-clock")

    move_clock(-year)
    wait(2m)
    expect status("ann", "GROUP art") == "211 3 1 3 art"
    expect date_follows_clock()
    expect run_command("keep").stderr == ""
  })
}

test "a post that's made while the clock is a year behind is still there once it's put right" {
  with_school(() => {
    move_clock(-year)
    post("ann", "<1@art>", "art")
    move_clock(year)
    wait(2m)
    expect status("ann", "GROUP art") == "211 1 1 1 art"
  })
}

test "a server that was off for 13 days expires posts at startup, but not after 200" {
  (days_off, expected, warns) = each((13, "211 0 2 1 art", false), (200, "211 1 1 1 art", true))
  with_posts(1, () => {
    since = checkpoint()
    _ = teach("keep 7")
    restart_after(day * days_off)
    expect status("ann", "GROUP art") == expected
    expect since.was_logged("trust-clock") == warns
    expect teach("keep").contains("trust-clock") == warns
  })
}

test "what arrives after DATE is new, however far the clock is set back and even after a crash" {
  step = each(30s, 1h, year)
  with_school(() => {
    wait(40s)
    since = server_time("ann")
    if each(false, true) {
      power_loss()
      move_clock(-step)
      restart()
    } else {
      move_clock(-step)
    }

    post("ann", "<late@x>", "art")
    _ = teach("group maths Algebra")
    expect block("ann", "NEWNEWS * {since}", "230") == ["<late@x>"]
    expect block("ann", "NEWGROUPS {since}", "231") == ["maths 0 1 y"]
    expect server_time("ann") >= since

    move_clock(step)
    wait(2m)
    expect status("ann", "GROUP art") == "211 1 1 1 art"
  })
}

test "DATE gives no time that a full disk kept it from saving" {
  with_school(() => {
    set_disk_fault(:full)
    wait(40s)
    since = server_time("ann")
    power_loss()
    set_disk_fault(:ok)
    move_clock(-1h)
    restart()
    post("ann", "<late@x>", "art")
    expect block("ann", "NEWNEWS * {since}", "230") == ["<late@x>"]
  })
}

test "DATE follows the clock through a quiet month, and stands at the time of a stop" {
  with_school(() => {
    wait(day * 30)
    stop = time.parse("2027-04-01T00:00:01.500Z") else panic("it's a valid time")
    move_clock(stop - Clock.now())
    restart_after(day * 200)
    expect server_time("ann") == "20270401 000001"
  })
}

test "a year of two digits means what DATE said, even if the clock is a century out" {
  with_posts(1, () => {
    wait(2s)
    since = server_time("ann")
    post("ann", "<2@art>", "art")
    move_clock(year * each(101, -2))
    expect block("ann", "NEWNEWS * {since[2..]}", "230") == ["<2@art>"]
  })
}

// DATE gives whole seconds, and its response takes a moment.
fn date_follows_clock() -> Bool {
  date = server_time("ann").replace(" ", "")
  dates.format(Clock.now() - 2s) <= date <= dates.format(Clock.now())
}

// Checks that the command prints the clock's time and then these lines, and no warning.
fn trust_clock(options: Str = "", more_lines: Str = "") {
  result = run_command("trust-clock{options}")
  expect (result.exit_code, result.stderr) == (0, "")
  (first, rest) = result.stdout.cut('\n')
  expect rest == some(more_lines)
  expect first.strip_prefix("the server's time is now ") is some(printed)
    and time.parse(printed) is some(moment)
    and moment.is_within_last(2s, Clock.now())
}

test "after 200 days off, trusting the clock expires the old post and keeps the new one" {
  with_posts(1, () => {
    _ = teach("keep 7")
    restart_after(day * 200)
    expect server_time("ann").starts_with("20270301 ")
    post("ann", "<2@art>", "art")
    expect status("ann", "GROUP art") == "211 2 1 2 art"

    trust_clock(" --yes", "1 post will expire\n")
    wait(1m)
    expect status("ann", "GROUP art") == "211 1 2 2 art"
    expect date_follows_clock()
  })
}

test "trusting a clock that's behind moves the server's time back, for good" {
  with_school(() => {
    wait(40s)
    _ = server_time("ann")
    move_clock(-each(30s, year))
    trust_clock()
    if each(false, true) { lose_power() }

    expect date_follows_clock()
  })
}

test "while the times differ, each command warns with both, and its result is the same" {
  (jump, clock) = each((year, "2028-02-29T09:00:00Z"), (-61m, "2027-03-01T07:59:00Z"))
  with_posts(1, () => {
    move_clock(jump)
    warning = "classnews: warning: the server's time is 2027-03-01T09:00:00Z, but the clock says "
      + "{clock}. If the clock is right, run trust-clock"
    for (command, exit_code, output) in [
      ("group maths Algebra", 0, "added maths\n"),
      ("keep 9", 0, "posts are kept for 9 days\n"),
      ("skip 1", 0, "skipped ahead in 3 groups\n"),
      ("remove art:1", 0, "removed <1@art>\n"),
      ("remove art:1", 1, ""),
    ] {
      result = run_command(command)
      expect (result.exit_code, result.stdout) == (exit_code, output)
      expect result.stderr.lines()[0] == warning
    }
  })
}

test "a clock that's an hour behind, or that was believed, gets no warning" {
  with_posts(1, () => {
    since = checkpoint()
    move_clock(each(-1h, day * 13))
    expect run_command("keep").stderr == ""
    wait(2m)
    expect not since.was_logged("trust-clock")
  })
}

test "the server logs it once each time that the two come to differ" {
  jump = each(year, -2h)
  with_school(() => {
    for ending in ["put right", "trusted", "left"] {
      since = checkpoint()
      move_clock(jump)
      wait(1m)
      expect since.was_logged("trust-clock")

      _ = server_time("ann")
      restart()
      wait(3m)
      expect since.log_lines().count(line => line.contains("trust-clock")) == 1
      if ending == "trusted" { trust_clock() }
      if ending == "put right" {
        move_clock(-jump)
        wait(1m)
      }
    }
  })
}

test "a command that saves nothing works and warns while the disk is full" {
  with_school(() => {
    set_disk_fault(:full)
    wait(2s)
    expect teach("keep") == "posts are kept for 180 days"
    move_clock(year)
    result = run_command("keep")
    expect result.exit_code == 0 and result.stderr.contains("trust-clock")
  })
}

test "whatever fails as DATE is answered, the next visit finds a post made with the clock set back" {
  with_school(() => {
    wait(40s)
    response = simulate(() => status("ann", "DATE"))
    power_loss()
    move_clock(-1h)
    restart()
    connect("bo")
    post("bo", "<late@x>", "art")
    if response.strip_prefix("111 ") is some(date) {
      expect block("bo", "NEWNEWS * {date[..8]} {date[8..]}", "230") == ["<late@x>"]
    }
  })
}

test "reading goes on while the disk keeps the server's time from being saved" {
  with_posts(1, () => {
    set_disk_fault(each(:full, :error))
    wait(3m)
    expect status("ann", "GROUP art") == "211 1 1 1 art"
    expect server_time("ann") == "20270301 090000"
  })
}

test "a stop while the server's time is being saved is clean" {
  with_school(() => {
    since = checkpoint()
    set_disk_fault(:slow(1s))
    wait(60s)
    send_sigterm()
    expect since.exit_codes() == [0]
  })
}

test "posts still expire by the clock after a few days in which the disk was full" {
  with_posts(1, () => {
    _ = teach("keep 3")
    set_disk_fault(:full)
    wait(day * 4)
    set_disk_fault(:ok)
    wait(1m)
    connect("ann")
    expect status("ann", "GROUP art") == "211 0 2 1 art"
  })
}
