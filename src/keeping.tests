// Scenes in which a teacher chooses what each course keeps.
import server/scenarios { day, move_clock, power_loss, run_command, set_disk_fault, start, wait }
import ./school { ask, block, pass, post, server_time, post_many, status, teach, with_posts }

with scenarios

test "each group keeps posts for its days, and a cross-post stays in all for the longest" {
  with_posts(0, () => {
    _ = teach("keep 30")
    expect teach("keep 365 --group art") == "posts in art are kept for 365 days"
    expect teach("keep --group french") == "posts in french are kept for 30 days (default)"
    post("ann", "<art@x>", "art")
    post("ann", "<french@x>", "french")
    post("ann", "<both@x>", each("art,french", "french,art"))

    pass(day * 31)
    expect status("ann", "GROUP art") == "211 2 1 2 art"
    expect status("ann", "GROUP french") == "211 1 2 2 french"
    pass(day * 335)
    expect status("ann", "GROUP art") == "211 0 3 2 art"
    expect status("ann", "GROUP french") == "211 0 3 2 french"
  })
}

test "a group's days may be shorter than the school's, and apply to existing posts" {
  with_posts(1, () => {
    post("ann", "<both@x>", "art,french")
    expect teach("keep 1 --group art") == "posts in art are kept for 1 day"
    pass(day - 5m)
    expect status("ann", "GROUP art") == "211 2 1 2 art"
    pass(5m)
    expect status("ann", "GROUP art") == "211 1 2 2 art"
  })
}

test "a group's days outlast the school's, a new description and a crash, until --default" {
  with_posts(0, () => {
    _ = teach("keep 180 --group art")
    expect teach("keep 90") == "posts are kept for 90 days"
    _ = teach("group art Painting")
    power_loss()
    start([])
    expect teach("keep --group art") == "posts in art are kept for 180 days"
    expect teach("keep --group french") == "posts in french are kept for 90 days (default)"

    expect teach("keep --default --group art") == "posts in art are kept for 90 days (default)"
    _ = teach("keep 36500")
    power_loss()
    start([])
    expect teach("keep --group art") == "posts in art are kept for 36,500 days (default)"
  })
}

test "due posts expire from behind many older ones that are kept" {
  with_posts(0, () => {
    _ = teach("keep 1")
    _ = teach("keep 365 --group art")
    _ = post_many(1_000, "art")
    post("ann", "<due@x>", "french")
    pass(day * 2)
    expect status("ann", "GROUP art") == "211 1000 1 1000 art"
    expect status("ann", "GROUP french") == "211 0 2 1 french"
  })
}

test "bad days, a misplaced --default and an unknown group change nothing" {
  with_posts(0, () => {
    for bad in [
      "0 --group art",
      "36501 --group art",
      "--default",
      "5 --default --group art",
      "5 --default",
    ] {
      expect run_command("keep {bad}").exit_code == 2
    }

    for days in ["5", "", "--default"] {
      result = run_command("keep {days} --group maths")
      expect (result.exit_code, result.stderr) == (1, "classnews: there's no group named maths\n")
    }

    _ = teach("group maths Algebra")
    for name in ["art", "french", "maths"] {
      expect teach("keep --group {name}") == "posts in {name} are kept for 180 days (default)"
    }
  })
}

test "a pinned post outlasts a crash and its days, but can still be removed" {
  with_posts(0, () => {
    _ = teach("keep 7")
    for number in 1..=3 { post("ann", "<{number}@x>", "art") }
    for name in ["art:1", "'<1@x>'"] { expect teach("pin {name}") == "pinned <1@x>" }
    power_loss()
    start([])

    pass(day * 8)
    post("ann", "<4@x>", "art")
    expect status("ann", "GROUP art") == "211 2 1 4 art"
    expect status("ann", "NEXT") == "223 4 <4@x>"

    expect teach("remove art:1") == "removed <1@x>"
    for command in ["pin art:1", "pin <1@x>", "unpin art:1", "unpin <2@x>"] {
      result = run_command(command)
      expect result.exit_code == 1 and result.stderr.starts_with("classnews: there's no such post")
    }

    expect run_command("{each("pin", "unpin")} art").exit_code == 2
  })
}

test "a pin holds a cross-post in all its groups, and newsreaders see no change in it" {
  with_posts(0, () => {
    post("ann", "<both@x>", "art,french")
    wait(2s)
    since = server_time("ann")
    requests = ["ARTICLE <both@x>", "LISTGROUP art", "LISTGROUP french", "OVER 1"]
    before = requests.map(request => ask("ann", request))
    _ = teach("pin french:1")
    pass(day * 200)
    for i, request in requests { expect ask("ann", request) == before[i] }
    expect block("ann", "NEWNEWS * {since}", "230").is_empty()
  })
}

test "once a post is unpinned, its days count from its arrival" {
  with_posts(1, () => {
    _ = teach("pin art:1")
    pass(day * 179)
    for _ in 0..2 { expect teach("unpin art:1") == "unpinned <1@art>" }
    power_loss()
    start([])
    pass(day - 5m)
    expect status("ann", "GROUP art") == "211 1 1 1 art"
    pass(5m)
    expect status("ann", "GROUP art") == "211 0 2 1 art"
  })
}

test "a post that's due but can still be read can be pinned" {
  with_posts(2, () => {
    _ = teach("keep 1")
    move_clock(day * 2)
    expect teach("pin art:1") == "pinned <1@art>"
    pass(1m)
    expect status("ann", "GROUP art") == "211 1 1 1 art"
  })
}

test "while the disk is full, a new pin fails, and one that's already there is confirmed" {
  with_posts(2, () => {
    _ = teach("pin art:1")
    set_disk_fault(:full)
    expect teach("pin art:1") == "pinned <1@art>"
    expect teach("pin art:2") == "classnews: the change wasn't saved: it can't be saved now"
    expect teach("unpin art:2") == "unpinned <2@art>"
  })
}
