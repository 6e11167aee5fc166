import tasks
import server/scenarios { close, set_disk_fault, write_bytes }
import ./school { article, ask, block, code, connect, post_text, status, with_school }

with scenarios

fn groups() -> List<Text> {
  connect("observer")
  block("observer", "LIST", "215")
}

test "a post gets the next number in each of its groups" {
  with_school(() => {
    connect("ann")
    expect post_text("ann", article("<1@ann>", "art")) == "240 <1@ann> Article received"
    expect post_text("ann", article("<2@ann>", "art,french")).starts_with("240 ")
    expect groups() == ["art 2 1 y", "french 1 1 y"]
  })
}

test "a rejected post is stored nowhere, and uses no number" {
  with_school(() => {
    connect("ann")
    expect post_text("ann", article("<1@ann>", "art,frnech")).starts_with("441 Newsgroups")
    expect post_text("ann", "").starts_with("441 From")
    expect groups() == ["art 0 1 y", "french 0 1 y"]
    expect post_text("ann", article("<1@ann>", "art")).starts_with("240 ")
  })
}

test "a post that's cut off is dropped" {
  with_school(() => {
    connect("ann")
    expect code("ann", "POST") == "340"
    expect write_bytes("ann", article("<1@ann>", "art"), 1s).bytes().is_empty()
    close("ann")
    expect groups() == ["art 0 1 y", "french 0 1 y"]
  })
}

test "an article that's too large is read to its end, and none of it runs as a command" {
  with_school(() => {
    connect("ann")
    expect code("ann", "POST") == "340"
    text = article("<1@ann>", "art") + "x".repeat(posting.max_article_size + 2)
    expect ask("ann", "{text}\r\nQUIT\r\n..\r\n.") == ["441 The article is over 1 MiB"]
    expect status("ann", "QUIT") == "205 Goodbye"
  })
}

test "posts that arrive at once get different numbers, and a repeated ID is accepted once" {
  with_school(() => {
    ids = ["<1@x>", "<2@x>", "<2@x>"]
    for i in 0..3 { connect("student-{i}") }
    responses = simulate(only: [], () => {
      tasks.map_index(3, i => post_text("student-{i}", article(ids[i], "art")))
    })

    expect responses.map(response => copy response.first_bytes(3)).sorted() == ["240", "240", "441"]
    expect groups()[0] == "art 2 1 y"
  })
}

test "a post is refused while the disk is full, and can be sent again" {
  with_school(() => {
    connect("ann")
    set_disk_fault(:full)
    expect post_text("ann", article("<1@ann>", "art")).starts_with("441 The article can't be saved")
    expect groups()[0] == "art 0 1 y"
    set_disk_fault(:ok)
    expect post_text("ann", article("<1@ann>", "art")).starts_with("240 ")
  })
}

test "whatever fails, a cross-post is saved whole or not at all, and the response is true" {
  with_school(() => {
    connect("ann")
    expect code("ann", "POST") == "340"
    response = simulate(() => code("ann", article("<1@ann>", "art,french") + "."))

    listed = groups()
    was_saved = listed == ["art 1 1 y", "french 1 1 y"]
    was_dropped = listed == ["art 0 1 y", "french 0 1 y"]
    expect (was_saved and response != "441") or (was_dropped and response != "240")
  })
}
