// Scenes in which a teacher chooses what each course keeps.
import tasks
import server/scenarios { day, move_clock, power_loss, run_command, set_disk_fault, wait }
import ./school {
  ask, block, expect_needs_yes, has_simulation_cut_power, lose_power, pass, post, post_many,
  restart, restart_after, server_time, status, teach, with_posts, with_school,
}

with scenarios

test "each group keeps posts for its days, and a cross-post stays in all for the longest" {
  with_school(() => {
    _ = teach("keep 30")
    expect teach("keep 365 --group art") == "posts in art are kept for 365 days"
    expect teach("keep --group french") == "posts in french are kept for 30 days (default)"
    post("ann", "<art@x>", "art")
    post("ann", "<french@x>", "french")
    post("ann", "<both@x>", each("art,french", "french,art"))

    pass(day * 31)
    expect status("ann", "GROUP art") == "211 2 1 2 art"
    expect status("ann", "GROUP french") == "211 1 2 2 french"
    pass(day * 335)
    expect status("ann", "GROUP art") == "211 0 3 2 art"
    expect status("ann", "GROUP french") == "211 0 3 2 french"
  })
}

test "a group's days may be shorter than the school's, and apply to existing posts" {
  with_posts(1, () => {
    post("ann", "<both@x>", "art,french")
    expect teach("keep 1 --group art") == "posts in art are kept for 1 day"
    pass(day - 5m)
    expect status("ann", "GROUP art") == "211 2 1 2 art"
    pass(5m)
    expect status("ann", "GROUP art") == "211 1 2 2 art"
  })
}

test "a group's days outlast the school's, a new description and a crash, until --default" {
  with_school(() => {
    _ = teach("keep 180 --group art")
    expect teach("keep 90") == "posts are kept for 90 days"
    _ = teach("group art Painting")
    lose_power()
    expect teach("keep --group art") == "posts in art are kept for 180 days"
    expect teach("keep --group french") == "posts in french are kept for 90 days (default)"

    expect teach("keep --default --group art") == "posts in art are kept for 90 days (default)"
    _ = teach("keep 36500")
    lose_power()
    expect teach("keep --group art") == "posts in art are kept for 36,500 days (default)"
  })
}

test "due posts expire from behind many older ones that are kept" {
  with_school(() => {
    _ = teach("keep 1")
    _ = teach("keep 365 --group art")
    _ = post_many(1_000, "art")
    _ = post_many(1_000, "french", host: "french")
    for number in 1..=500 { _ = teach("pin french:{number}") }
    pass(day * 2)
    expect status("ann", "GROUP art") == "211 1000 1 1000 art"
    expect status("ann", "GROUP french") == "211 500 1 500 french"
    expect teach("pins").lines().size == 500
  })
}

test "bad days, a misplaced --default and an unknown group change nothing" {
  with_school(() => {
    for bad in [
      "0 --group art",
      "36501 --group art",
      "--default",
      "5 --default --group art",
      "5 --default",
    ] {
      expect run_command("keep {bad}").exit_code == 2
    }

    for days in ["5", "", "--default"] {
      result = run_command("keep {days} --group maths")
      expect (result.exit_code, result.stderr) == (1, "classnews: there's no group named maths\n")
    }

    expect teach("courses") == "art\t0\t0\t180\tdefault\nfrench\t0\t0\t180\tdefault"
    _ = teach("group maths Algebra")
    for name in ["art", "french", "maths"] {
      expect teach("keep --group {name}") == "posts in {name} are kept for 180 days (default)"
    }
  })
}

test "a pinned post outlasts a crash and its days, but can still be removed" {
  with_school(() => {
    _ = teach("keep 7")
    for number in 1..=3 { post("ann", "<{number}@x>", "art") }
    for name in ["art:1", "'<1@x>'"] { expect teach("pin {name}") == "pinned <1@x>" }
    lose_power()

    pass(day * 8)
    post("ann", "<4@x>", "art")
    expect status("ann", "GROUP art") == "211 2 1 4 art"
    expect status("ann", "NEXT") == "223 4 <4@x>"

    expect teach("remove art:1") == "removed <1@x>"
    expect teach("pins") == ""
    for command in ["pin art:1", "pin <1@x>", "unpin art:1", "unpin <2@x>"] {
      result = run_command(command)
      expect result.exit_code == 1 and result.stderr.starts_with("classnews: there's no such post")
    }

    expect run_command("{each("pin", "unpin")} art").exit_code == 2
  })
}

test "a pin holds a cross-post in all its groups, and newsreaders see no change in it" {
  with_school(() => {
    post("ann", "<both@x>", "art,french")
    wait(2s)
    since = server_time("ann")
    requests = ["ARTICLE <both@x>", "LISTGROUP art", "LISTGROUP french", "OVER 1"]
    before = requests.map(request => ask("ann", request))
    _ = teach("pin french:1")
    pass(day * 200)
    for i, request in requests { expect ask("ann", request) == before[i] }
    expect block("ann", "NEWNEWS * {since}", "230").is_empty()
  })
}

test "once a post is unpinned, its days count from its arrival" {
  with_posts(1, () => {
    _ = teach("pin art:1")
    pass(day * 179)
    for _ in 0..2 { expect teach("unpin art:1") == "unpinned <1@art>" }
    lose_power()
    pass(day - 5m)
    expect status("ann", "GROUP art") == "211 1 1 1 art"
    pass(5m)
    expect status("ann", "GROUP art") == "211 0 2 1 art"
  })
}

test "a post that's due but can still be read can be pinned" {
  with_posts(2, () => {
    _ = teach("keep 1")
    move_clock(day * 2)
    expect teach("pin art:1") == "pinned <1@art>"
    pass(1m)
    expect status("ann", "GROUP art") == "211 1 1 1 art"
  })
}

test "while the disk is full, a new pin fails, and one that's already there is confirmed" {
  with_posts(2, () => {
    _ = teach("pin art:1")
    set_disk_fault(:full)
    expect teach("pin art:1") == "pinned <1@art>"
    expect teach("pin art:2") == "classnews: the change wasn't saved: it can't be saved now"
    expect teach("unpin art:2") == "unpinned <2@art>"
  })
}

test "whatever fails, a pin or a group's days that were confirmed go on saving a post" {
  command = each("pin art:1", "keep 365 --group art")
  with_posts(1, () => {
    _ = teach("keep 7")
    was_confirmed = simulate(() => run_command(command).exit_code == 0)

    if not has_simulation_cut_power() { power_loss() }
    restart()
    was_saved = teach("courses").lines()[0] != "art\t1\t0\t7\tdefault"
    expect was_saved or not was_confirmed
    pass(day * 8)
    expect status("ann", "GROUP art") == if was_saved { "211 1 1 1 art" } else { "211 0 2 1 art" }
  })
}

test "a pin that races with a sweep either saves its post or fails" {
  with_school(() => {
    ids = post_many(201, "art")  // The last of these is in the sweep's second batch.
    _ = teach("keep 1")
    move_clock(day * 2)
    set_disk_fault(:slow(1s))
    wait(each(58s, 60s, 61s, 65s))
    was_pinned = run_command("pin art:{ids.size}").exit_code == 0
    wait(2m)
    expect status("ann", "GROUP art")
      == if was_pinned { "211 1 201 201 art" } else { "211 0 202 201 art" }
  })
}

test "a server that's started with the clock set back lets a teacher save posts first" {
  with_posts(2, () => {
    _ = teach("keep 7")
    restart_after(-day)
    wait(2m)
    expect run_command("pin art:1").exit_code == 0
    move_clock(day * 9)
    pass(0s)
    expect status("ann", "GROUP art") == "211 1 1 1 art"
  })
}

// ## No loss by accident

test "a keep that would cost posts is refused until it's given --yes" {
  with_posts(3, () => {
    pass(day * 20)
    post("ann", "<4@art>", "art")
    expect_needs_yes("keep 9", "3 posts would expire")
    expect_needs_yes("keep 9 --group art", "3 posts would expire")
    expect teach("keep") == "posts are kept for 180 days"
    wait(2m)
    expect status("ann", "GROUP art") == "211 4 1 4 art"

    expect teach(each("keep 90", "keep 90 --yes")) == "posts are kept for 90 days"
    expect teach("keep 9 --yes") == "posts are kept for 9 days\n3 posts will expire"
    wait(2m)
    expect status("ann", "GROUP art") == "211 1 4 4 art"
  })
}

test "a refusal counts a cross-post once, and no post that's pinned or already due" {
  with_school(() => {
    _ = teach("keep 10")
    for name in ["art", "french"] { _ = teach("keep 365 --group {name}") }
    post("ann", "<a@x>", "art")
    post("ann", "<both@x>", "art,french")
    pass(day * 20)

    expect_needs_yes("keep --default --group art", "1 post would expire")
    expect teach("keep --default --group art --yes")
      == "posts in art are kept for 10 days (default)\n1 post will expire"
    expect_needs_yes("keep 5 --group french", "1 post would expire")
    expect teach("unpin art:1") == "unpinned <a@x>"
    _ = teach("pin french:1")
    expect teach("keep 5 --group french") == "posts in french are kept for 5 days"
    expect_needs_yes("unpin art:2", "1 post would expire")
    wait(2m)
    expect status("ann", "GROUP art") == "211 1 2 2 art"

    expect teach("unpin art:2 --yes") == "unpinned <both@x>\n1 post will expire"
    wait(2m)
    expect block("ann", "LIST", "215") == ["art 2 3 y", "french 1 2 y"]
  })
}

test "trusting a clock that would cost a post takes --yes, and spares a pinned one" {
  with_posts(2, () => {
    _ = teach("keep 7")
    _ = teach("pin art:1")
    restart_after(day * 200)
    expect_needs_yes("trust-clock", "1 post would expire", warns: true)
    expect server_time("ann").starts_with("20270301 ")

    // The clock is 200 days on, but a command is judged by the server's time.
    expect run_command("keep 6").exit_code == 0
    expect teach("trust-clock --yes").ends_with("Z\n1 post will expire")
    wait(2m)
    expect status("ann", "GROUP art") == "211 1 1 1 art"
  })
}

test "when two teachers each take away one of a post's two protections, one is refused" {
  other = each("unpin art:1", "keep 5 --group french")
  with_school(() => {
    post("ann", "<both@x>", "art,french")
    if other == "unpin art:1" {
      _ = teach("pin art:1")
      _ = teach("keep 5 --group french")
    }

    pass(day * 6)
    commands = ["keep 5 --group art", other]
    codes = simulate(only: [], () => tasks.map(commands, command => run_command(command).exit_code))
    expect codes.sorted() == [0, 1]
    wait(2m)
    expect status("ann", "GROUP art") == "211 1 1 1 art"
  })
}
