import tasks
import server/scenarios { run_command, set_disk_fault }
import ../school {
  article, ask, block, code, connect, has_simulation_cut_power, lose_power, post, post_text,
  restart, status, teach, with_posts, with_school,
}

with scenarios

test "stepping skips removed articles, and goes on from a removed current one" {
  with_posts(5, () => {
    _ = ask("ann", "GROUP art")
    expect teach("remove art:2") == "removed <2@art>"
    expect teach("remove <4@art>") == "removed <4@art>"
    expect status("ann", "NEXT") == "223 3 <3@art>"

    _ = teach("remove art:3")
    expect code("ann", "ARTICLE") == "420"
    expect status("ann", "NEXT") == "223 5 <5@art>"
    expect status("ann", "LAST") == "223 1 <1@art>"
    expect ask("ann", "LISTGROUP") == ["211 2 1 5 art", "1", "5", "."]
  })
}

test "a removed post leaves all of its groups, and can't be posted again" {
  with_school(() => {
    post("ann", "<1@ann>", "art,french")
    _ = teach("remove french:1")
    expect code("ann", "ARTICLE <1@ann>") == "430"
    expect post_text("ann", article("<1@ann>", "art")).starts_with("441 ")
    expect block("ann", "LIST", "215") == ["art 1 2 y", "french 1 2 y"]
  })
}

test "a removed post that had no Message-ID is a new one when it's sent again" {
  with_school(() => {
    text = "From: ann@example.org\r\nSubject: Homework\r\nNewsgroups: art\r\n\r\nHi\r\n"
    expect post_text("ann", text).starts_with("240 ")
    expect teach("remove art:1").starts_with("removed ")
    expect post_text("ann", text).starts_with("240 ")
    expect status("ann", "GROUP art") == "211 1 2 2 art"
  })
}

test "no command shows a removed cross-post in any of its groups, even after the power fails" {
  with_school(() => {
    groups: List<Text> = ["art", "french", "latin", "maths"]
    for name in groups { _ = teach("group {name} Course") }
    for id in ["<gone@ann>", "<kept@ann>"] { post("ann", id, groups.join(",")) }
    expect teach("remove {each("<gone@ann>", "art:1", "maths:1")}") == "removed <gone@ann>"
    if each(true, false) { lose_power() }

    expect block("ann", "NEWNEWS * 20000101 000000", "230") == ["<kept@ann>"]
    for name in groups {
      expect ask("ann", "LISTGROUP {name}") == ["211 1 2 2 {name}", "2", "."]
      expect code("ann", "LAST") == "422"
      for command in ["ARTICLE", "HEAD", "BODY", "STAT", "OVER", "HDR Subject", "XHDR Subject"] {
        expect code("ann", "{command} 1") == if command == "XHDR Subject" { "420" } else { "423" }
        expect code("ann", "{command} <gone@ann>") == "430"
      }
    }
  })
}

test "numbers go on rising after a group empties and the power fails" {
  with_posts(2, () => {
    _ = teach("remove art:2")
    expect status("ann", "GROUP art") == "211 1 1 1 art"
    _ = teach("remove art:1")
    lose_power()
    expect status("ann", "GROUP art") == "211 0 3 2 art"
    post("ann", "<3@art>", "art")
    expect status("ann", "GROUP art") == "211 1 3 3 art"
    expect code("ann", "STAT 2") == "423"
  })
}

test "skipping raises each group's next number, and leaves articles and readers where they are" {
  with_posts(3, () => {
    _ = ask("ann", "GROUP art")
    _ = ask("ann", "STAT 3")
    expect teach("skip 1000") == "skipped ahead in 2 groups"
    connect("bo")
    expect status("bo", "GROUP art") == "211 3 1 3 art"
    expect status("bo", "GROUP french") == "211 0 1001 1000 french"

    post("bo", "<both@bo>", "art,french")
    expect block("bo", "HEAD <both@bo>", "221").has("Xref: classnews.invalid art:1004 french:1001")
    expect status("ann", "NEXT") == "223 1004 <both@bo>"

    _ = teach("group maths Algebra")
    post("bo", "<maths@bo>", "maths")
    expect status("bo", "GROUP maths") == "211 1 1 1 maths"
  })
}

test "a count that's out of range skips nothing, and a skip outlasts a crash" {
  (count, next) = each((5, 6), (1_000_000, 1_000_001))
  with_school(() => {
    for bad in ["0", "1000001", "-1", "x", ""] { expect run_command("skip {bad}").exit_code == 2 }
    expect run_command("skip {count}").exit_code == 0
    lose_power()
    post("ann", "<1@art>", "art")
    expect status("ann", "GROUP art") == "211 1 {next} {next} art"
  })
}

test "a skip that would leave one group with no number fails, and changes no group" {
  set_time_limit(120s)
  with_school(() => {
    for _ in 0..2_147 { _ = teach("skip 1000000") }
    post("ann", "<1@french>", "french")
    _ = teach("group maths Algebra")
    before = block("ann", "LIST", "215")
    result = run_command("skip 483646")
    expect result.exit_code == 1 and result.stderr.contains("no article number left")
    expect block("ann", "LIST", "215") == before

    expect teach("skip 483645") == "skipped ahead in 3 groups"
    post("ann", "<2@french>", "french")
    expect status("ann", "GROUP french") == "211 2 2147000001 2147483647 french"
  })
}

test "when two teachers skip as a post arrives, both skips count and the post gets neither's numbers" {
  with_school(() => {
    _ = simulate(
      only: [],
      () => tasks.all(
        () => tasks.map_index(2, _ => teach("skip 10")),
        () => post("ann", "<1@art>", "art"),
      ),
    )
    post("ann", "<2@art>", "art")
    expect block("ann", "LISTGROUP art", "211") is ["1" | "11" | "21", "22"]
  })
}

test "a teacher is told if there's no such post" {
  with_posts(1, () => {
    for name in ["art:2", "french:1", "<2@art>"] {
      result = run_command("remove {name}")
      expect result.exit_code == 1
      expect result.stderr
        == "classnews: there's no such post, though it may have been removed or have expired\n"
    }

    for name in ["art", "art:0", "1@art"] { expect run_command("remove {name}").exit_code == 2 }
    expect status("ann", "GROUP art") == "211 1 1 1 art"
  })
}

test "a command that takes no --yes is malformed with it, and changes nothing" {
  with_posts(1, () => {
    for command in ["remove art:1", "pin art:1", "skip 1", "group maths M", "courses", "pins"] {
      expect run_command("{command} --yes").exit_code == 2
    }

    expect teach("courses") == "art\t1\t0\t180\tdefault\nfrench\t0\t0\t180\tdefault"
    expect status("ann", "GROUP french") == "211 0 1 0 french"
  })
}

test "a newsreader can't remove a post" {
  with_posts(1, () => {
    expect code("ann", json.encode(Order.change(:remove(:by_id("<1@art>")), true))) == "500"
    expect post_text("ann", "Control: cancel <1@art>\r\n{article("<2@art>", "art")}")
      .starts_with("441 ")
    _ = post_text("ann", "Supersedes: <1@art>\r\n{article("<3@art>", "art")}")
    expect code("ann", "STAT <1@art>") == "223"
  })
}

test "when two teachers remove the latest post as another arrives, its number isn't reused" {
  with_posts(1, () => {
    (exit_codes, _) = simulate(
      only: [],
      () => tasks.all(
        () => tasks.map_index(2, _ => run_command("remove art:1").exit_code),
        () => post("ann", "<2@art>", "art"),
      ),
    )
    expect exit_codes.sorted() == [0, 1]
    expect status("ann", "GROUP art") == "211 1 2 2 art"
  })
}

test "a teacher isn't told that a post has gone on the word of a removal that wasn't saved" {
  with_posts(1, () => {
    set_disk_fault(each(:full, :error))
    for printed in tasks.map_index(2, _ => teach("remove art:1")) {
      expect printed.starts_with("classnews: the change ")
    }
  })
}

test "whatever fails, a confirmed removal is kept, and its number isn't reused" {
  with_posts(1, () => {
    was_confirmed = simulate(() => run_command("remove art:1").exit_code == 0)

    if has_simulation_cut_power() { restart() }

    connect("bo")
    post("bo", "<2@art>", "art")
    lose_power()
    connect("bo")
    numbers = block("bo", "LISTGROUP art", "211")
    expect numbers == ["2"] or (numbers == ["1", "2"] and not was_confirmed)
    expect status("bo", "STAT 2") == "223 2 <2@art>"
  })
}
