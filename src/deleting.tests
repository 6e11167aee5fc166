// Scenes in which a teacher deletes a group.
import tasks
import server/scenarios {
  becomes_true, checkpoint, day, power_loss, run_command, set_disk_fault, start_command,
  stored_rows, wait,
}
import ./school {
  article, ask, block, code, connect, expect_needs_yes, has_simulation_cut_power, lose_power, pass,
  post, post_many, post_text, restart, server_time, status, teach, with_posts, with_school,
}

with scenarios

test "a deleted group is in no list, and is unknown, even after the power fails" {
  with_school(() => {
    _ = teach("group frnech Conversation")
    expect teach("delete-group frnech {each("", "--yes")}") == "deleted frnech"
    lose_power()

    for list in ["LIST", "LIST ACTIVE", "LIST NEWSGROUPS", "LIST ACTIVE.TIMES"] {
      expect first_words(block("ann", list, "215")) == ["art", "french"]
    }

    expect first_words(block("ann", "NEWGROUPS 20200101 000000", "231")) == ["art", "french"]
    expect teach("courses") == "art\t0\t0\t180\tdefault\nfrench\t0\t0\t180\tdefault"
    for command in ["GROUP", "LISTGROUP"] { expect code("ann", "{command} frnech") == "411" }
    expect post_text("ann", article("<1@x>", "art,frnech")).starts_with("441 ")
    for command in ["keep --group frnech", "delete-group frnech"] {
      result = run_command(command)
      expect (result.exit_code, result.stderr) == (1, "classnews: there's no group named frnech\n")
    }
  })
}

fn first_words(lines: [Text]) -> List<Text> { lines.map(line => copy line.words().list()[0]) }

test "a group that has posts needs --yes, and then they're gone for good, pinned or not" {
  with_school(() => {
    for number in 1..=3 { post("ann", "<{number}@x>", "art") }
    _ = teach("pin art:1")
    expect_needs_yes("delete-group art", "art has 3 posts")
    expect status("ann", "GROUP art") == "211 3 1 3 art"

    expect teach("delete-group art --yes") == "deleted art"
    connect("bo")
    expect code("bo", "STAT <1@x>") == "430"
    expect block("bo", "NEWNEWS * 20200101 000000", "230").is_empty()
    expect teach("pins") == ""
    expect post_text("bo", article("<1@x>", "french")).starts_with("441 ")
  })
}

test "a cross-post stays in its other group, and isn't in a new one of the same name" {
  with_school(() => {
    post("ann", "<f@x>", "french")
    _ = post_text("ann", article("<both@x>", "art,french").replace("Homework", "Term dates"))
    before = block("ann", "ARTICLE <both@x>", "220")
    _ = teach("pin art:1")
    expect teach("delete-group art --yes") == "deleted art"
    expect teach("courses") == "french\t2\t1\t180\tdefault"
    if each(false, true) {
      _ = teach("group art Painting")
      lose_power()
      expect teach("courses") == "art\t0\t0\t180\tdefault\nfrench\t2\t1\t180\tdefault"
    }

    expect status("ann", "GROUP french") == "211 2 1 2 french"
    expect block("ann", "ARTICLE 2", "220") == before
    expect block("ann", "NEWNEWS art 20200101 000000", "230").is_empty()
    expect block("ann", "NEWNEWS * 20200101 000000", "230").sorted() == ["<both@x>", "<f@x>"]
    expect teach("pins") == "<both@x>\tfrench:2\tTerm dates"
    expect run_command("remove art:1").exit_code == 1
    expect teach("remove french:2") == "removed <both@x>"
  })
}

test "a cross-post goes with the last of its groups, even if the first one's name is in use again" {
  with_school(() => {
    post("ann", "<both@x>", "art,french")
    expect_needs_yes("delete-group art", "art has 1 post")
    _ = teach("delete-group art --yes")
    expect code("ann", "STAT <both@x>") == "223"

    is_added_again = each(false, true)
    if is_added_again { _ = teach("group art Painting") }
    _ = teach("delete-group french --yes")
    expect code("ann", "STAT <both@x>") == "430"
    if is_added_again { expect teach("delete-group art") == "deleted art" }
    expect block("ann", "LIST", "215").is_empty()
    expect teach("courses") == ""
  })
}

test "a cross-post is then kept for the days of the groups that it's still in" {
  with_school(() => {
    _ = teach("keep 10")
    _ = teach("keep 365 --group art")
    post("ann", "<both@x>", "art,french")
    pass(day * 20)
    expect teach("delete-group art --yes") == "deleted art\n1 post will expire"
    wait(2m)
    expect status("ann", "GROUP french") == "211 0 2 1 french"
  })
}

test "the school's days don't keep a cross-post for a group that's gone" {
  with_school(() => {
    _ = teach("keep 10 --group french")
    for number in 1..=3 { post("ann", "<{number}@x>", "art,french") }
    _ = teach("pin art:2")
    pass(day * 20)
    expect_needs_yes("delete-group art", "art has 3 posts")
    expect teach("delete-group art --yes") == "deleted art\n2 posts will expire"
    wait(2m)
    expect status("ann", "GROUP french") == "211 1 2 2 french"
  })
}

test "a deleted group's name can be added as a new group" {
  with_school(() => {
    for command in ["group maths Sums", "keep 365 --group maths", "delete-group maths"] {
      expect run_command(command).exit_code == 0
    }

    pass(1h)
    since = server_time("ann")
    expect teach("group maths Algebra") == "added maths"
    expect block("ann", "NEWGROUPS {since}", "231") == ["maths 0 1 y"]
    expect teach("keep --group maths") == "posts in maths are kept for 180 days (default)"
  })
}

test "a name that's used again never gives out a number twice" {
  with_posts(3, () => {
    for next in 4..=5 {
      _ = teach("delete-group art --yes")
      lose_power()
      _ = teach("group art Painting")
      expect status("ann", "GROUP art") == "211 0 {next} {next - 1} art"
      post("ann", "<{next}@art>", "art")
      expect ask("ann", "LISTGROUP art") == ["211 1 {next} {next} art", "{next}", "."]
    }
  })
}

test "a skip raises a deleted name's numbers too, and hides no post of one that's in use again" {
  with_posts(3, () => {
    _ = teach("delete-group art --yes")
    expect teach("skip 1000") == "skipped ahead in 1 group"
    _ = teach("group art Painting")
    post("ann", "<4@art>", "art")
    expect teach("skip 10") == "skipped ahead in 2 groups"
    post("ann", "<5@art>", "art")
    expect block("ann", "LISTGROUP art", "211") == ["1004", "1015"]
  })
}

test "a reader in a deleted group finds nothing there, and keeps their place" {
  with_school(() => {
    for number in 1..=3 { post("ann", "<{number}@x>", "art,french") }
    for line in ["GROUP art", "NEXT"] { _ = ask("ann", line) }
    _ = teach("delete-group art --yes")
    requests = ["ARTICLE", "NEXT", "LAST", "STAT 1", "OVER 1-", "XOVER 1-", "LISTGROUP"]
    expect requests.map(line => code("ann", line))
      == ["420", "421", "422", "423", "423", "420", "411"]

    _ = teach("group art Painting")
    for number in 4..=5 { post("ann", "<{number}@x>", "art") }
    expect code("ann", "STAT") == "420"
    expect status("ann", "NEXT") == "223 4 <4@x>"
  })
}

test "a missing, malformed or unknown name deletes nothing" {
  with_school(() => {
    for bad in ["", "'a b'", "--yes", "art french"] {
      expect run_command("delete-group {bad}").exit_code == 2
    }

    expect run_command("delete-group Art --yes").exit_code == 1
    expect teach("courses") == "art\t0\t0\t180\tdefault\nfrench\t0\t0\t180\tdefault"
  })
}

// ## Races and failures

test "a newsreader can't delete a group" {
  with_school(() => {
    expect code("ann", "delete-group french --yes") == "500"
    expect post_text("ann", "Control: rmgroup french\r\n{article("<1@x>", "french")}")
      .starts_with("441 ")
    expect status("ann", "GROUP french") == "211 0 1 0 french"
  })
}

test "without --yes, either a racing post is accepted or its group is deleted" {
  with_school(() => {
    expect code("ann", "POST") == "340"
    (exit_code, response) = simulate(
      only: [],
      () => tasks.all(
        () => run_command("delete-group art").exit_code,
        () => code("ann", "{article("<1@x>", "art")}."),
      ),
    )
    expect "{exit_code} {response} {code("ann", "STAT <1@x>")}" is "0 441 430" | "1 240 223"
  })
}

test "when two teachers delete a cross-post's two groups at once, it goes" {
  with_school(() => {
    post("ann", "<both@x>", "art,french")
    commands: List<Text> = ["delete-group art --yes", "delete-group french --yes"]
    printed = simulate(only: [], () => tasks.map(commands, command => teach(command)))
    expect printed == ["deleted art", "deleted french"]
    expect code("ann", "STAT <both@x>") == "430"
  })
}

test "whatever fails, a deletion is whole or not at all, and one that was reported is kept" {
  with_posts(1, () => {
    post("ann", "<both@x>", "art,french")
    for command in ["pin art:1", "keep 365 --group art"] { _ = teach(command) }
    was_reported = simulate(() => run_command("delete-group art --yes").exit_code == 0)

    if not has_simulation_cut_power() { power_loss() }
    restart()
    was_deleted = teach("group art Painting") == "added art"
    expect was_deleted or not was_reported
    art = if was_deleted { "0\t0\t180\tdefault" } else { "2\t1\t365\town" }
    expect teach("courses") == "art\t{art}\nfrench\t1\t0\t180\tdefault"
    expect code("ann", "STAT <1@art>") == if was_deleted { "430" } else { "223" }
    expect status("ann", "GROUP art") == if was_deleted { "211 0 3 2 art" } else { "211 2 1 2 art" }
  })
}

// ## Large groups

test "no command shows what's still left over from a large group, and a sweep clears it" {
  with_school(() => {
    _ = post_many(200, "art")  // A slow disk only gives the command time for this one batch.
    post("ann", "<gone@x>", "art")
    post("ann", "<both@x>", "art,french")
    for number in [201, 202] { _ = teach("pin art:{number}") }
    set_disk_fault(:slow(10s))
    expect teach("delete-group art --yes") == "deleted art"
    set_disk_fault(:ok)
    _ = teach("group art Painting")
    expect status("ann", "GROUP art") == "211 0 203 202 art"
    post("ann", "<new@x>", "art")

    // A full disk keeps the sweep from clearing the rest, and its log line shows that there's some.
    set_disk_fault(:full)
    expect complains_of_leftovers()
    expect ask("ann", "LISTGROUP art") == ["211 1 203 203 art", "203", "."]
    requests = ["LAST", "STAT 201", "STAT 202", "OVER 1-202", "STAT <gone@x>", "STAT <both@x>"]
    expect requests.map(line => code("ann", line)) == ["422", "423", "423", "423", "430", "223"]
    expect block("ann", "NEWNEWS art 20200101 000000", "230") == ["<new@x>"]
    expect teach("pins") == "<both@x>\tfrench:1\tHomework"
    expect teach("courses") == "art\t1\t0\t180\tdefault\nfrench\t1\t1\t180\tdefault"
    expect_needs_yes("delete-group art", "art has 1 post")
    for command in ["remove", "pin", "unpin"] {
      for name in ["<gone@x>", "art:201", "art:202"] {
        expect teach("{command} {name}").starts_with("classnews: there's no such post")
      }
    }

    set_disk_fault(:ok)
    lose_power()
    wait(1s)
    set_disk_fault(:full)
    expect not complains_of_leftovers()
    expect block("ann", "LIST", "215") == ["art 203 203 y", "french 1 1 y"]
  })
}

fn complains_of_leftovers() -> Bool {
  since = checkpoint()
  wait(61s)
  since.was_logged("can't free a deleted group's room")
}

test "what a power failure leaves of a deleted group is cleared, even with --no-expiry" {
  with_school(() => {
    _ = post_many(600, "art")
    set_disk_fault(:slow(2s))
    deletion = start_command("delete-group art --yes")
    expect becomes_true(10s, () => 0 < stored_rows("articles").size < 600)
    expect deletion.exit_code() is none
    power_loss()
    set_disk_fault(:ok)
    expect not stored_rows("articles").is_empty()

    restart(["--no-expiry"])
    wait(2m)
    for table in ["articles", "bodies", "numbers"] { expect stored_rows(table).is_empty() }
  })
}
