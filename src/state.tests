import uuid
import ./batches
import ./expiry { find_due }

fn post_to(edit state: State, id: Str, now: Moment = Moment.epoch(), groups: Str = "art") {
  text = "From: ann\r\nSubject: Hi\r\nNewsgroups: {groups}\r\nMessage-ID: {id}\r\n"
  state.add(article_format.parse(text, now, uuid.nil), now)
}

fn State.article(self, id: Str) -> Article { @articles.get(id) else panic("it was posted") }

fn State.body(self, id: Str) -> List<u8> { @bodies.get(id) else panic("it was posted") }

fn State.clear_batch(edit self) {
  @clear_leftovers(batches.of_leftovers(self).items, Moment.epoch())
}

// In its group `art`, the numbers 1 and 2 have been used, and only 3 is left.
fn sample() -> State {
  var state = State {}
  _ = state.set_group("art", "Drawing", Moment.epoch())
  for number in 1..=3 { post_to(edit state, "<{number}@ann>") }
  for id in ["<1@ann>", "<2@ann>"] { expect state.remove(id, Moment.epoch()) }
  state
}

const rules_clock = Moment.epoch() + 24h * 365

// Returns the first rule that the edit breaks, or "" if it breaks none.
fn rule_broken(before: State, make_edit: fn(edit State) fails Rejection) -> Text {
  var after = copy before, tx = saved_state.fake_tx("", rules_clock)
  make_edit(edit after)
  saved_state.run_rules(before, after, edit tx)
  tx.broken_rule?.text() else ""
}

test "the rules refuse any change that could let a number be used twice" {
  before = sample()
  expect rule_broken(before, state => post_to(edit state, "<4@ann>")) == ""
  expect rule_broken(before, state => state.numbers.put(("art", each(2, 3, 4)), "<other@ann>"))
    == "an article only gets a number that was never used"

  forgets = "a group never forgets a number that it has used"
  expect rule_broken(before, state => state.groups.remove("art")) == forgets
  expect rule_broken(before, state => {
    _ = state.groups.update("art", group => { group.numbers_used = 2 })
  }) == forgets
}

test "a group that has used the protocol's last number takes no more posts" {
  var state = sample()
  _ = state.groups.update("art", group => { group.numbers_used = max_article_number - 1 })
  post_to(edit state, "<last@ann>")
  expect state.extent("art") == Extent { count: 2, low: 3, high: 2_147_483_647 }
  expect post_to(edit state, "<more@ann>") fails :out_of_numbers
}

test "the rules refuse a change that edits an article, or could bring one back" {
  before = sample()
  expect rule_broken(before, state => { _ = state.remove("<3@ann>", Moment.epoch()) }) == ""
  expect rule_broken(before, state => state.bodies.put("<3@ann>", "Edited\r\n".bytes))
    == "a stored article is never edited"

  returns = "a removed article never comes back"
  expect rule_broken(before, state => state.articles.remove("<3@ann>")) == returns
  expect rule_broken(before, state => state.articles.put("<2@ann>", state.article("<3@ann>")))
    == returns
  expect rule_broken(before, state => state.removed.remove("<2@ann>")) == returns
}

const cross_posted: List<Text> = ["art", "french", "latin", "maths"]

// It has one article, `<1@ann>`, which is number 1 in each of four groups.
fn with_cross_post() -> State {
  var state = State {}
  for name in cross_posted { _ = state.set_group(name, "A course", Moment.epoch()) }
  post_to(edit state, "<1@ann>", groups: cross_posted.join(","))
  state
}

test "the rules refuse a removal that leaves the body, or any one number" {
  before = with_cross_post()
  expect rule_broken(before, state => { _ = state.remove("<1@ann>", Moment.epoch()) }) == ""
  expect rule_broken(before, state => {
    _ = state.remove("<1@ann>", Moment.epoch())
    match each(0..=cross_posted.size) {
      0 => state.bodies.put("<1@ann>", before.body("<1@ann>"))
      n => state.numbers.put((cross_posted[n - 1], 1), "<1@ann>")
    }
  }) == "an article comes and goes whole"
}

test "the rules refuse a new article that lacks its body, or any one number" {
  expect rule_broken(with_cross_post(), state => {
    post_to(edit state, "<2@ann>", groups: cross_posted.join(","))
    match each(0..=cross_posted.size) {
      0 => state.bodies.remove("<2@ann>")
      n => state.numbers.remove((cross_posted[n - 1], 2))
    }
  }) == "an article comes and goes whole"
}

test "the rules refuse a body or a number that comes or goes without its article" {
  before = with_cross_post()
  for_body = "a body only comes or goes with its article"
  expect rule_broken(before, state => state.bodies.remove("<1@ann>")) == for_body
  expect rule_broken(before, state => state.bodies.put("<2@ann>", [])) == for_body

  for_number = "a number only comes or goes with its article or group"
  expect rule_broken(before, state => state.numbers.remove((each(cross_posted), 1))) == for_number
  expect rule_broken(before, state => { _ = state.give_number("art", each("<1@ann>", "<2@ann>")) })
    == for_number
}

test "the rules refuse a pin without its article" {
  var before = sample()
  expect before.set_pinned("<3@ann>", true)
  expect rule_broken(before, state => { _ = state.remove("<3@ann>", Moment.epoch()) }) == ""
  expect rule_broken(before, state => {
    _ = state.remove("<3@ann>", Moment.epoch())
    state.pins.put(each("<2@ann>", "<3@ann>"), ())
  }) == "only a stored article has a pin"
}

test "a cross-post is filed in every group, once in each, and its Xref says where" {
  var state = with_cross_post()
  post_to(edit state, "<2@ann>", groups: "maths,art,maths,latin")
  expect article_format.content_of(state.article("<2@ann>").headers, "Xref")
    == "classnews.invalid maths:2 art:2 latin:2"
  expect cross_posted.map(name => state.numbers.get((name, 2)) == some("<2@ann>"))
    == [true, false, true, true]
}

test "removal and expiry leave nothing of a cross-post but its ID" {
  var state = with_cross_post()
  state.keep_days = 7
  later = Moment.epoch() + 24h * 7
  if each(true, false) {
    expect state.remove("<1@ann>", later)
  } else {
    state.expire(later, ["<1@ann>"])
  }

  expect (state.articles.size(), state.bodies.size(), state.numbers.size()) == (0, 0, 0)
  expect state.removed.all().keys() == ["<1@ann>"]
}

test "a cross-post outlasts all but the last of its groups, and then only its ID is left" {
  var state = with_cross_post()
  expect state.set_pinned("<1@ann>", true)
  for done, name in cross_posted {
    expect state.places_of(state.article("<1@ann>")).map(place => "{place.group}")
      == cross_posted[done..]
    expect rule_broken(state, after => { _ = after.delete_group(name) }) == ""
    expect state.delete_group(name)
    state.clear_batch()
  }

  expect [state.articles.size(), state.bodies.size(), state.numbers.size(), state.pins.size()]
    == [0; 4]
  expect state.removed.all().keys() == ["<1@ann>"]
}

test "the rules refuse a deletion that leaves part of a group, or forgets its numbers" {
  before = with_cross_post()
  expect rule_broken(before, state => {
    _ = state.delete_group("art")
    match each("days", "group", "number") {
      "days" => state.set_own_days("art", 7)
      "group" => _ = state.set_group("art", "Drawing", Moment.epoch())
      else => _ = state.deletions.update("art", deletion => { deletion.last_number = 0 })
    }
  }) == "a group is deleted whole"

  var deleted = with_cross_post()
  expect deleted.delete_group("art")
  expect rule_broken(deleted, state => state.deletions.remove("art"))
    == "a group never forgets a number that it has used"
}

test "a deleted name that has no numbers left doesn't stop a skip, and takes no more posts" {
  var state = sample()
  _ = state.groups.update("art", group => { group.numbers_used = max_article_number - 1 })
  expect state.delete_group("art")
  expect state.skip(5)
  _ = state.set_group("art", "Painting", Moment.epoch())
  expect post_to(edit state, "<more@ann>") fails :out_of_numbers
}

test "the rules refuse to clear a post's last number and leave the post" {
  var before = sample()
  expect before.delete_group("art")
  expect rule_broken(before, state => state.clear_batch()) == ""
  expect rule_broken(before, state => state.numbers.remove(("art", 3)))
    == "a number only comes or goes with its article or group"
}

test "clearing takes all that deleted groups left, and nothing of a new group" {
  var state = with_cross_post()
  for number in 2..=5 {
    post_to(edit state, "<{number}@ann>", groups: cross_posted[number % 4])
  }

  for name in cross_posted { expect state.delete_group(name) }
  _ = state.set_group("art", "Painting", Moment.epoch())
  post_to(edit state, "<new@ann>")
  not_left_over: List<Leftover> = [:number("art", 3), :article("<new@ann>")]
  for _ in 0..5 {
    found = batches.of_leftovers(state).items.first_items(1) + not_left_over
    state.clear_leftovers(found, Moment.epoch())
  }

  expect state.numbers.all().keys() == [("art", 3)]
  expect state.articles.all().keys() == ["<new@ann>"]
}

test "a batch ends at the post that fills it, and a post that's too wide for any goes alone" {
  (width, fit) = each((1, 3), (batches.max_rows / 2, 2), (batches.max_rows + 1, 1))
  names = List.filled_by(width, i => GroupName("g{i}"))
  ids: List<Text> = ["<1@ann>", "<2@ann>", "<3@ann>"]
  var state = State {}
  for name in names { _ = state.set_group(name, "A course", Moment.epoch()) }
  for id in ids { post_to(edit state, id, groups: names.join(",")) }
  batch = batches.of_posts(state, ids)
  expect (batch.items, batch.rows) == (ids[..fit], fit * (width + 4))

  for name in names { expect state.delete_group(name) }
  state.clear_batch()
  expect state.articles.all().keys() == ids[fit..]
}

test "a batch doesn't grow if a post's last group is deleted while it waits for its turn" {
  var state = with_cross_post()
  expect state.delete_group("art")
  batch = batches.of_leftovers(state)
  expect batch.rows == 1

  for name in cross_posted[1..] { expect state.delete_group(name) }
  state.clear_leftovers(batch.items, Moment.epoch())
  expect state.numbers.size() == cross_posted.size
  state.clear_batch()
  expect (state.articles.size(), state.numbers.size()) == (0, 0)
}

test "a new group's days don't keep a post of the deleted one that had its name" {
  var state = with_cross_post()
  state.keep_days = 7
  expect state.delete_group("art")
  expect state.set_group("art", "Painting", Moment.epoch())
  state.set_own_days("art", 365)
  expect state.extent("art") == Extent { count: 0, low: 2, high: 1 }
  expect find_due(state, Moment.epoch() + 24h * 7, 9) == ["<1@ann>"]
}

test "expiry takes the oldest first, from the very moment that their time is up" {
  var state = State { keep_days: 1 }
  start = Moment.epoch()
  _ = state.set_group("art", "Drawing", start)
  post_to(edit state, "<1@ann>", start + 1h)
  state.trust_clock(start)  // The clock was set back.
  post_to(edit state, "<2@ann>", start)
  post_to(edit state, "<3@ann>", start + 1h)

  expect find_due(state, start + 24h - 1ms, 9).is_empty()
  expect find_due(state, start + 24h, 9) == ["<2@ann>"]
  state.expire(start + 25h, find_due(state, start + 25h, 2))
  expect state.extent("art") == Extent { count: 1, low: 3, high: 3 }
}

test "a post that's saved after a sweep has found it doesn't expire" {
  var state = with_cross_post()
  state.keep_days = 7
  later = Moment.epoch() + 24h * 7
  found = find_due(state, later, 9)
  expect found == ["<1@ann>"]
  match each("keep", "own days", "pin") {
    "keep" => state.keep_days = 8
    "own days" => state.set_own_days("latin", 8)
    else => expect state.set_pinned("<1@ann>", true)
  }

  state.expire(later, found)
  expect state.articles.has("<1@ann>")
}

test "the server's time follows a clock that's up to exactly 14 days ahead" {
  start = Moment.epoch() + 24h
  expect State {}.time_at(start) == start
  for (jump, followed) in [(-1us, 0s), (1us, 1us), (24h * 14, 24h * 14), (24h * 14 + 1us, 0s)] {
    var state = State { time: start }
    expect state.follow_clock(start + jump) == start + followed
    expect state.time == some(start + followed)
  }
}

test "the rules let only a teacher take the server's time back, or over 14 days ahead" {
  before = sample()
  start = Moment.epoch()
  expect rule_broken(before, state => { state.time = start + 24h * 14 }) == ""
  expect rule_broken(before, state => state.trust_clock(each(start - 1us, rules_clock))) == ""
  for time in [some(start - 1us), some(start + 24h * 14 + 1us), none] {
    expect rule_broken(before, state => { state.time = time })
      == "only a teacher makes the time go back or leap"
  }
}

test "the rules refuse a sweep that's given a time ahead of the clock" {
  before = State { time: rules_clock - 1m }
  expect rule_broken(before, state => state.expire(rules_clock, [])) == ""
  expect rule_broken(before, state => state.expire(rules_clock + 1ms, []))
    == "the server's time never moves past the clock"
}

test "the rules refuse a post or a group that arrives before the server's time" {
  var before = sample()
  before.time = Moment.epoch() + 1ms
  is_post = each(true, false)
  for (time, broken) in [(before.time, ""), (none, "nothing arrives before the server's time")] {
    expect rule_broken(before, state => {
      state.time = time
      if is_post {
        post_to(edit state, "<4@ann>")
      } else {
        _ = state.set_group("maths", "Algebra", Moment.epoch())
      }

      state.time = before.time
    }) == broken
  }
}

data WrittenHeader { content: List<u8>, folds: List<List<u8>> }

// Any bytes that a line may hold, with its CRLF. The parser refuses a NUL or a stray CR.
fn as_line(start: Str, bytes: [u8]) -> List<u8> {
  concat([start, bytes.filter(c => c is not 0 | '\r' | '\n'), "\r\n"])
}

test "any headers and body are stored byte for byte" (
  extra: List<WrittenHeader>,
  lines: List<List<u8>>,
) {
  var head = concat(["From: ann\r\nSubject: Hi\r\nNewsgroups: art\r\nMessage-ID: <4@ann>\r\n"])
  head.extend("Path: home\r\nDate: 1 Jan 2020 19:00 +0100\r\n")
  for header in extra {
    head.extend(as_line("Comments: ", header.content))
    for fold in header.folds { head.extend(as_line("\t", fold)) }
  }

  body = lines.flat_map(line => as_line("", line))
  var state = sample()
  state.add(
    article_format.parse(concat([head, "\r\n", body]), Moment.epoch(), uuid.nil),
    Moment.epoch(),
  )
  stored = state.article("<4@ann>")
  expect stored.head() == concat([head, "Xref: classnews.invalid art:4\r\n"])
  expect state.body("<4@ann>") == body
  expect (stored.body_size, stored.body_lines) == (body.size, lines.size)
}
