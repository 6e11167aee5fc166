// The rules that every change to the stored data has to follow. They're written apart from the code
// that they check, even where they look like copies of it.
part of state

pub State is saved_state.Stored {
  // This runs after every change, and nothing is saved if a rule is broken.
  fn rules(before: State, after: State, edit tx: saved_state.Tx) {
    kept_time =
      tx.keeps_rule("only a teacher makes the time go back or leap", time_is_steady(before, after))
    proved require kept_time

    kept_real = tx.keeps_rule(
      "the server's time never moves past the clock",
      time_is_real(before, after, tx.now),
    )
    proved require kept_real

    kept_arrivals =
      tx.keeps_rule("nothing arrives before the server's time", arrivals_are_new(before, after))
    proved require kept_arrivals

    kept_counts = tx.keeps_rule(
      "a group never forgets a number that it has used",
      counts_only_rise(before, after),
    )
    proved require kept_counts

    kept_deletions = tx.keeps_rule("a group is deleted whole", deletions_are_whole(before, after))
    proved require kept_deletions

    kept_numbers = tx.keeps_rule(
      "an article only gets a number that was never used",
      numbers_are_fresh(before, after),
    )
    proved require kept_numbers

    kept_removals =
      tx.keeps_rule("a removed article never comes back", removals_are_final(before, after))
    proved require kept_removals

    kept_articles =
      tx.keeps_rule("a stored article is never edited", articles_are_fixed(before, after))
    proved require kept_articles

    kept_whole = tx.keeps_rule("an article comes and goes whole", articles_are_whole(before, after))
    proved require kept_whole

    kept_bodies =
      tx.keeps_rule("a body only comes or goes with its article", bodies_follow(before, after))
    proved require kept_bodies

    kept_pins = tx.keeps_rule("only a stored article has a pin", pins_follow(before, after))
    proved require kept_pins

    // Its proof needs to know that the numbers which a removal takes are that article's own.
    kept_places = numbers_follow(before, after)
    tx.guard_rule("a number only comes or goes with its article or group", kept_places)
    if not tx.skips_proof {
      proved require if before.is_valid() { kept_places }
      proved require if before.is_valid() { after.is_valid() }
    }
  }
}

inline fn time_is_steady(before: State, after: State) -> Bool {
  is_steady = match (before.time, after.time) {
    (some(earlier), some(later)) => earlier <= later <= earlier + 24h * 14
    (some(_), none) => false
    (none, _) => true
  }

  was_trusted = after.times_trusted != before.times_trusted
  is_steady or was_trusted
}

inline fn time_is_real(before: State, after: State, clock: Moment) -> Bool {
  after.time == before.time or (after.time is some(time) and time <= clock)
}

inline fn arrivals_are_new(before: State, after: State) -> Bool {
  after.articles.all_changes(before.articles, (_, _, article) => {
    not (article is some(added) and before.has_passed(added.arrived))
  })
    and after.groups.all_changes(before.groups, (_, earlier, later) => {
      not (earlier is none and later is some(added) and before.has_passed(added.created))
    })
}

inline fn counts_only_rise(before: State, after: State) -> Bool {
  after.groups.all_changes(before.groups, (name, _, _) => {
    after.numbers_used(name) >= before.numbers_used(name)
  })
    and after.deletions.all_changes(before.deletions, (name, _, _) => {
      after.numbers_used(name) >= before.numbers_used(name)
    })
}

inline fn deletions_are_whole(before: State, after: State) -> Bool {
  after.deletions.all_changes(before.deletions, (name, _, _) => {
    after.highest_deleted_number(name) == before.highest_deleted_number(name)
      or after.has_deleted(before, name)
  })
    and after.groups.all_changes(before.groups, (name, _, group) => {
      group is not none or after.has_deleted(before, name)
    })
}

inline fn numbers_are_fresh(before: State, after: State) -> Bool {
  after.numbers.all_changes(before.numbers, (key, _, id) => {
    (group, number) = key
    id is none or before.numbers_used(group) < number <= after.numbers_used(group)
  })
}

inline fn removals_are_final(before: State, after: State) -> Bool {
  after.articles.all_changes(before.articles, (id, _, article) => {
    if article is none { after.removed.has(id) } else { not after.removed.has(id) }
  }) and after.removed.all_old_rows(before.removed, _ => false)
}

inline fn articles_are_fixed(before: State, after: State) -> Bool {
  after.articles.all_changes(before.articles, (_, earlier, later) => {
    earlier is none or later is none
  })
    and after.bodies.all_changes(before.bodies, (_, earlier, later) => {
      earlier is none or later is none
    })
}

inline fn articles_are_whole(before: State, after: State) -> Bool {
  after.articles.all_changes(before.articles, (id, earlier, later) => {
    match (earlier, later) {
      (_, some(added)) =>
        after.bodies.has(id) and added.places.all(place => after.stored_id(place) == some(id))
      (some(gone), none) =>
        not after.bodies.has(id) and gone.places.all(place => after.stored_id(place) is none)
      (none, none) => true
    }
  })
}

inline fn bodies_follow(before: State, after: State) -> Bool {
  after.bodies.all_changes(before.bodies, (id, _, body) => {
    (body is not none) == after.articles.has(id)
  })
}

inline fn pins_follow(before: State, after: State) -> Bool {
  after.pins.all_changes(before.pins, (id, _, pin) => { pin is none or after.articles.has(id) })
    and after.articles.all_changes(before.articles, (id, _, article) => {
      article is not none or not after.pins.has(id)
    })
}

inline fn numbers_follow(before: State, after: State) -> Bool {
  after.numbers.all_changes(before.numbers, (key, earlier, later) => {
    (group, number) = key
    match (earlier, later) {
      (none, some(id)) =>
        after.articles.read(id, article => article.is_at(group, number)) == some(true)
      (some(id), none) => not after.articles.has(id)
        or (number <= after.highest_deleted_number(group) and after.has_article(id))
      else => false
    }
  })
}

fn State.has_passed(self, moment: Moment) -> Bool { @time is some(time) and moment < time }

// The group has gone, with its days and every number that it had in the earlier State.
fn State.has_deleted(self, earlier: State, name: Str) -> Bool {
  not @groups.has(name)
    and not @own_days.has(name)
    and @highest_deleted_number(name) == earlier.numbers_used(name)
}

// What the table holds for this place, even if a deletion hides it.
fn State.stored_id(self, place: Place) -> Text? { @numbers.get((place.group, place.number)) }
