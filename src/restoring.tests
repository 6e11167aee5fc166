// Scenes in which a backup is restored, or the server runs with --no-expiry.
import server/scenarios {
  checkpoint, day, main_host, move_clock, run_command, send_sigterm, start, wait, write_file,
}
import ./school { block, connect, pass, post, server_time, status, teach, with_posts, with_school }

with scenarios

// Starts the server again with these flags, and gives it time for two sweeps.
fn restart(flags: List<Text>) {
  start(["serve", "--listen", "127.0.0.1:8090"] + flags)
  wait(2m)
  connect("ann")
}

// Copies the data to the folder `backup` while the server is stopped.
fn take_backup() {
  send_sigterm()
  for path, contents in main_host().edit_disk(disk => copy disk.files) {
    if path.strip_prefix("data/") is some(name) { write_file("backup/{name}", contents) }
  }

  restart([])
}

test "a restore by README.md's steps loses no pinned post, and hides no course" {
  with_posts(2, () => {
    _ = teach("keep 5")
    take_backup()
    _ = teach("pin art:1")
    pass(day)
    last_visit = server_time("ann")
    pass(day)
    _ = teach("group maths M")
    pass(day * 5)

    restart(["--data", "backup", "--no-expiry"])
    expect status("ann", "GROUP art") == "211 2 1 2 art"
    expect teach("group maths M") == "added maths"
    _ = teach("skip 1000")
    expect teach("pin art:1") == "pinned <1@art>"

    restart(["--data", "backup"])
    expect status("ann", "GROUP art") == "211 1 1 1 art"
    expect block("ann", "NEWGROUPS {last_visit}", "231") == ["maths 1000 1001 y"]
    post("ann", "<3@art>", "art")
    expect status("ann", "NEXT") == "223 1003 <3@art>"
  })
}

test "with --no-expiry, posts still come due and can be removed, and the next run expires them" {
  with_posts(2, () => {
    _ = teach("keep 5")
    send_sigterm()
    move_clock(day * 30)
    restart(["--no-expiry"])

    refused = run_command("trust-clock")
    expect refused.exit_code == 1 and refused.stderr.contains("2 posts would expire")
    expect teach("trust-clock --yes").ends_with("\n2 posts will expire")
    wait(2m)
    expect status("ann", "GROUP art") == "211 2 1 2 art"
    expect teach("remove art:1") == "removed <1@art>"

    restart([])
    expect status("ann", "GROUP art") == "211 0 3 2 art"
  })
}

test "however a post comes to be due, it outlasts a run with --no-expiry, and no other" {
  with_school(() => {
    post("ann", "<1@x>", "art,french")
    for command in ["keep 5", "keep 10 --group french"] { _ = teach(command) }
    pass(day * 7)
    restart(["--no-expiry"])
    match each("time", "unpin", "keep 6 --group french", "delete-group french") {
      "time" => pass(day * 30)
      "unpin" => {
        _ = teach("pin art:1")
        pass(day * 5)
        expect teach("unpin art:1 --yes").ends_with("\n1 post will expire")
      }
      command => {
        expect teach(command).ends_with("To go ahead, add --yes")
        expect teach("{command} --yes").ends_with("\n1 post will expire")
      }
    }

    wait(2m)
    expect status("ann", "GROUP art") == "211 1 1 1 art"
    restart([])
    expect status("ann", "GROUP art") == "211 0 2 1 art"
  })
}

test "the log says at startup that nothing will expire, and only in that run" {
  with_school(() => {
    paused = checkpoint()
    restart(["--no-expiry"])
    expect paused.was_logged("--no-expiry: no post will expire during this run")
    usual = checkpoint()
    restart([])
    expect not usual.was_logged("no post will expire")
  })
}
