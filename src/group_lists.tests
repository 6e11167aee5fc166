import server/scenarios
import ./school { block, code, teach, with_posts, with_school }

with scenarios

test "LIST ACTIVE shows the groups that match" {
  with_posts(2, () => {
    expect block("ann", "list active", "215") == ["art 2 1 y", "french 0 1 y"]
    expect block("ann", "LIST ACTIVE *,!a?t", "215") == ["french 0 1 y"]
    expect block("ann", "LIST ACTIVE ART", "215").is_empty()
  })
}

test "a new description changes neither a group's numbers nor when it was created" {
  with_posts(1, () => {
    times = block("ann", "LIST ACTIVE.TIMES art", "215")
    expect times == ["art 1803891600 teacher@classnews.invalid"]
    scenarios.wait(5s)
    _ = teach("group art Études")
    expect block("ann", "LIST NEWSGROUPS", "215") == ["art\tÉtudes", "french\tConversation"]
    expect block("ann", "LIST ACTIVE.TIMES art", "215") == times
    expect block("ann", "LIST ACTIVE art", "215") == ["art 1 1 y"]
  })
}

test "a list that isn't kept is told apart from a mistake" {
  with_school(() => {
    expect code("ann", "LIST DISTRIB.PATS") == "503"
    for line in ["LIST PUPILS", "LIST ACTIVE a b", "LIST ACTIVE [ab]", "LIST DISTRIB.PATS x"] {
      expect code("ann", line) == "501"
    }
  })
}
