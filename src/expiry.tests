import server/scenarios { day, run_command, set_disk_fault, wait }
import ./school {
  article, code, pass, post, post_many, post_text, restart_after, status, teach, with_posts,
  with_school,
}

with scenarios

test "a post expires 180 days after it arrived, whatever its Date says" {
  with_school(() => {
    _ = post_text("ann", "Date: 1 Jan 1999 19:00 +0000\r\n{article("<old@ann>", "art,french")}")
    pass(day * 180 - 5m)
    _ = post_text("ann", "Date: 1 Jan 1999 19:00 +0000\r\n{article("<new@ann>", "art")}")
    expect status("ann", "GROUP art") == "211 2 1 2 art"

    pass(5m)
    expect status("ann", "GROUP art") == "211 1 2 2 art"
    expect status("ann", "GROUP french") == "211 0 2 1 french"
    expect code("ann", "ARTICLE <old@ann>") == "430"
  })
}

test "the teacher's setting is saved, and numbers go on after everything expires while it's off" {
  with_posts(2, () => {
    expect teach("keep") == "posts are kept for 180 days"
    expect teach("keep 7") == "posts are kept for 7 days"
    expect run_command("keep 0").exit_code == 2
    restart_after(day * 8)

    expect teach("keep") == "posts are kept for 7 days"
    expect status("ann", "GROUP art") == "211 0 3 2 art"
    post("ann", "<3@art>", "art")
    expect status("ann", "GROUP art") == "211 1 3 3 art"
  })
}

test "a sweep that can't be saved is tried again" {
  with_posts(1, () => {
    pass(day * 179)
    set_disk_fault(:full)
    pass(day * 2)
    set_disk_fault(:ok)
    pass(0s)
    expect status("ann", "GROUP art") == "211 0 2 1 art"
  })
}

test "one sweep clears a backlog of several batches, and leaves a post that isn't due" {
  with_school(() => {
    due = post_many(2 * batches.max_posts + 1, "art,french").size
    pass(day)
    post("ann", "<young@ann>", "art")
    pass(day * 170)
    restart_after(day * 9)

    wait(sweep_interval / 2)
    expect status("ann", "GROUP art") == "211 1 {due + 1} {due + 1} art"
    expect status("ann", "GROUP french") == "211 0 {due + 1} {due} french"
  })
}

test "a shorter keep applies to existing posts within a minute, and a longer one saves them" {
  with_posts(1, () => {
    _ = teach("keep 200")
    pass(day * 199)
    expect status("ann", "GROUP art") == "211 1 1 1 art"
    _ = teach("keep 199 --yes")
    wait(1m)
    expect status("ann", "GROUP art") == "211 0 2 1 art"
    expect post_text("ann", article("<1@art>", "art")).starts_with("441 An article with that")
  })
}

test "a post that's nearly due doesn't go with one that is" {
  with_posts(1, () => {
    _ = teach("keep 1")
    pass(30m)
    post("ann", "<2@art>", "art")
    pass(day - 26m)  // With the two sweeps, it's now 24 hours and 6 minutes after the first post.
    expect status("ann", "GROUP art") == "211 1 2 2 art"
  })
}
