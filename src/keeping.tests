// Scenes in which a teacher chooses what each course keeps.
import server/scenarios { day, power_loss, run_command, start }
import ./school { pass, post, post_many, status, teach, with_posts }

with scenarios

test "each group keeps posts for its days, and a cross-post stays in all for the longest" {
  with_posts(0, () => {
    _ = teach("keep 30")
    expect teach("keep 365 --group art") == "posts in art are kept for 365 days"
    expect teach("keep --group french") == "posts in french are kept for 30 days (default)"
    post("ann", "<art@x>", "art")
    post("ann", "<french@x>", "french")
    post("ann", "<both@x>", each("art,french", "french,art"))

    pass(day * 31)
    expect status("ann", "GROUP art") == "211 2 1 2 art"
    expect status("ann", "GROUP french") == "211 1 2 2 french"
    pass(day * 335)
    expect status("ann", "GROUP art") == "211 0 3 2 art"
    expect status("ann", "GROUP french") == "211 0 3 2 french"
  })
}

test "a group's days may be shorter than the school's, and apply to existing posts" {
  with_posts(1, () => {
    post("ann", "<both@x>", "art,french")
    expect teach("keep 1 --group art") == "posts in art are kept for 1 day"
    pass(day - 5m)
    expect status("ann", "GROUP art") == "211 2 1 2 art"
    pass(5m)
    expect status("ann", "GROUP art") == "211 1 2 2 art"
  })
}

test "a group's days outlast the school's, a new description and a crash, until --default" {
  with_posts(0, () => {
    _ = teach("keep 180 --group art")
    expect teach("keep 90") == "posts are kept for 90 days"
    _ = teach("group art Painting")
    power_loss()
    start([])
    expect teach("keep --group art") == "posts in art are kept for 180 days"
    expect teach("keep --group french") == "posts in french are kept for 90 days (default)"

    expect teach("keep --default --group art") == "posts in art are kept for 90 days (default)"
    _ = teach("keep 36500")
    power_loss()
    start([])
    expect teach("keep --group art") == "posts in art are kept for 36,500 days (default)"
  })
}

test "due posts expire from behind many older ones that are kept" {
  with_posts(0, () => {
    _ = teach("keep 1")
    _ = teach("keep 365 --group art")
    _ = post_many(1_000, "art")
    post("ann", "<due@x>", "french")
    pass(day * 2)
    expect status("ann", "GROUP art") == "211 1000 1 1000 art"
    expect status("ann", "GROUP french") == "211 0 2 1 french"
  })
}

test "bad days, a misplaced --default and an unknown group change nothing" {
  with_posts(0, () => {
    for bad in [
      "0 --group art",
      "36501 --group art",
      "--default",
      "5 --default --group art",
      "5 --default",
    ] {
      expect run_command("keep {bad}").exit_code == 2
    }

    for days in ["5", "", "--default"] {
      result = run_command("keep {days} --group maths")
      expect (result.exit_code, result.stderr) == (1, "classnews: there's no group named maths\n")
    }

    _ = teach("group maths Algebra")
    for name in ["art", "french", "maths"] {
      expect teach("keep --group {name}") == "posts in {name} are kept for 180 days (default)"
    }
  })
}
