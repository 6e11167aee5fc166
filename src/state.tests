import uuid

fn post_to(edit state: State, id: Str, now: Moment = Moment.epoch()) {
  text = "From: ann\r\nSubject: Hi\r\nNewsgroups: art\r\nMessage-ID: {id}\r\n"
  state.add(posting.parse(text, now, uuid.nil), now)
}

// In its group `art`, the numbers 1 and 2 have been used, and only 3 is left.
fn sample() -> State {
  var state = State {}
  _ = state.set_group("art", "Drawing", Moment.epoch())
  for number in 1..=3 { post_to(edit state, "<{number}@ann>") }
  for id in ["<1@ann>", "<2@ann>"] { expect state.remove(id, Moment.epoch()) }
  state
}

fn is_allowed(make_edit: fn(edit State) fails Rejection) -> Bool {
  before = sample()
  var after = copy before, tx = saved_state.fake_tx("", Moment.epoch())
  make_edit(edit after)
  saved_state.run_rules(before, after, edit tx)
  tx.broken_rule is none
}

test "the rules refuse any change that could let a number be used twice" {
  expect is_allowed(state => post_to(edit state, "<4@ann>"))
  expect not is_allowed(state => state.numbers.put(("art", each(2, 3, 4)), "<other@ann>"))
  expect not is_allowed(state => state.groups.remove("art"))
  expect not is_allowed(state => {
    _ = state.groups.update("art", group => { group.numbers_used = 2 })
  })
}

test "a group that has used the protocol's last number takes no more posts" {
  var state = sample()
  _ = state.groups.update("art", group => { group.numbers_used = max_article_number - 1 })
  post_to(edit state, "<last@ann>")
  expect state.extent("art") == Extent { count: 2, low: 3, high: 2_147_483_647 }
  expect post_to(edit state, "<more@ann>") fails :out_of_numbers
}

test "the rules refuse a change that edits an article, or could bring one back" {
  expect is_allowed(state => { _ = state.remove("<3@ann>", Moment.epoch()) })
  expect not is_allowed(state => state.articles.remove("<3@ann>"))
  expect not is_allowed(state => state.bodies.put("<3@ann>", "Edited\r\n".bytes))
  expect not is_allowed(state => state.articles.put("<2@ann>", state.article("<3@ann>")))
  expect not is_allowed(state => state.removed.remove("<2@ann>"))
}

test "expiry takes the oldest first, from the very moment that their time is up" {
  var state = State { keep_days: 1 }
  start = Moment.epoch()
  _ = state.set_group("art", "Drawing", start)
  post_to(edit state, "<1@ann>", start + 1h)
  post_to(edit state, "<2@ann>", start)  // The clock was set back.
  post_to(edit state, "<3@ann>", start + 1h)

  expect state.expired_ids(start + 24h - 1ms, 9).is_empty()
  expect state.expired_ids(start + 24h, 9) == ["<2@ann>"]
  state.expire(start + 25h, 2)
  expect state.extent("art") == Extent { count: 1, low: 3, high: 3 }
}
