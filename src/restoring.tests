// Scenes in which a backup is restored, or the server runs with --no-expiry.
import server/scenarios { checkpoint, day, main_host, run_command, send_sigterm, wait, write_file }
import ./school {
  block, pass, post, restart, restart_after, server_time, status, teach, with_posts, with_school,
}

with scenarios

const two_sweeps = 2m

// Copies the data to the folder `backup` while the server is stopped.
fn take_backup() {
  send_sigterm()
  for path, contents in main_host().edit_disk(disk => copy disk.files) {
    if path.strip_prefix("data/") is some(name) { write_file("backup/{name}", contents) }
  }

  restart()
  wait(two_sweeps)
}

test "a restore by README.md's steps loses no pinned post, and hides no course" {
  with_posts(2, () => {
    _ = teach("keep 5")
    take_backup()
    _ = teach("pin art:1")
    pass(day)
    last_visit = server_time("ann")
    pass(day)
    _ = teach("group maths M")
    pass(day * 5)

    restart(["--data", "backup", "--no-expiry"])
    wait(two_sweeps)
    expect status("ann", "GROUP art") == "211 2 1 2 art"
    expect teach("group maths M") == "added maths"
    _ = teach("skip 1000")
    expect teach("pin art:1") == "pinned <1@art>"

    restart(["--data", "backup"])
    wait(two_sweeps)
    expect status("ann", "GROUP art") == "211 1 1 1 art"
    expect block("ann", "NEWGROUPS {last_visit}", "231") == ["maths 1000 1001 y"]
    post("ann", "<3@art>", "art")
    expect status("ann", "NEXT") == "223 1003 <3@art>"
  })
}

test "with --no-expiry, posts still come due and can be removed, and the next run expires them" {
  with_posts(2, () => {
    _ = teach("keep 5")
    restart_after(day * 30, ["--no-expiry"])
    wait(two_sweeps)

    refused = run_command("trust-clock")
    expect refused.exit_code == 1 and refused.stderr.contains("2 posts would expire")
    expect teach("trust-clock --yes").ends_with("\n2 posts will expire")
    wait(two_sweeps)
    expect status("ann", "GROUP art") == "211 2 1 2 art"
    expect teach("remove art:1") == "removed <1@art>"

    restart()
    wait(two_sweeps)
    expect status("ann", "GROUP art") == "211 0 3 2 art"
  })
}

test "however a post comes to be due, it outlasts a run with --no-expiry, and no other" {
  with_school(() => {
    post("ann", "<1@x>", "art,french")
    for command in ["keep 5", "keep 10 --group french"] { _ = teach(command) }
    pass(day * 7)
    restart(["--no-expiry"])
    wait(two_sweeps)
    match each("time", "unpin", "keep 6 --group french", "delete-group french") {
      "time" => pass(day * 30)
      "unpin" => {
        _ = teach("pin art:1")
        pass(day * 5)
        expect teach("unpin art:1 --yes").ends_with("\n1 post will expire")
      }
      command => {
        expect teach(command).ends_with("To go ahead, add --yes")
        expect teach("{command} --yes").ends_with("\n1 post will expire")
      }
    }

    wait(two_sweeps)
    expect status("ann", "GROUP art") == "211 1 1 1 art"
    restart()
    wait(two_sweeps)
    expect status("ann", "GROUP art") == "211 0 2 1 art"
  })
}

test "the log says at startup that nothing will expire, and only in that run" {
  with_school(() => {
    paused = checkpoint()
    restart(["--no-expiry"])
    wait(two_sweeps)
    expect paused.was_logged("--no-expiry: no post will expire during this run")
    usual = checkpoint()
    restart()
    wait(two_sweeps)
    expect not usual.was_logged("no post will expire")
  })
}
