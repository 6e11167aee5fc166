// Days and pins, which decide when a post is due, and the expiry of those that are.
part of state

pub fn State.days_in(self, group: Str) -> Days {
  claim result == (@own_days.row(group) else @keep_days)

  @own_days.get(group) else @keep_days
}

// With none, the group follows the school's days.
pub fn State.set_own_days(edit self, group: GroupName, days: Days?) {
  claim @own_days.row(group) == days and @own_days.differs_only_at(old @own_days, group)
  claim identical(self, State { ..old self, own_days: @own_days })

  if days is some(own) { @own_days.put(group, own) } else { @own_days.remove(group) }
}

// Returns false if there's no such article.
pub fn State.set_pinned(edit self, id: Str, is_pinned: Bool) -> Bool {
  claim result == (@articles.row(id) is not none)
  claim if result { (@pins.row(id) is not none) == is_pinned }
  claim @pins.differs_only_at(old @pins, id) and identical(self, State { ..old self, pins: @pins })

  if not @articles.has(id) { return false }
  if @pins.has(id) == is_pinned { return true }  // This saves nothing, so it works on a full disk.
  if is_pinned { @pins.put(id, ()) } else { @pins.remove(id) }
  true
}

fn State.shortest_days(self) -> Days {
  claim every group: Text { result <= @days_in(group) }

  min(@keep_days, @own_days.all().values().min() else @keep_days)
}

// The article is stored, isn't pinned, and has been kept for the days of each group that it's still
// in.
pub spec fn State.is_due(self, id: Str, now: Moment) -> Bool {
  @articles.row(id) is some(article)
    and @pins.row(id) is none
    and (any place in article.places { @still_has(place) })
    and every place in article.places {
      if @still_has(place) {
        now - article.arrived >= 24h * (@own_days.row(place.group) else @keep_days)
      }
    }
}

pub fn State.may_expire(self, id: Str, now: Moment) -> Bool {
  claim result == @is_due(id, now)

  not @pins.has(id)
    and @articles.read(id, article => {
      article.places.all(place => {
        now - article.arrived >= 24h * @days_in(place.group) or not @still_has(place)
      }) and article.places.any(place => @still_has(place))
    }) == some(true)
}

// The articles that are old enough that they could be due, oldest first.
pub fn State.old_articles(
  self,
  now: Moment,
) -> store.Iter<Text, Article, store.InMemory, store.ByIndex<Moment>> {
  claim every id: Text {
    if @is_due(id, now) { result.rows_left().get(id) is not none }
  }

  @articles.all_by(it => it.arrived).through(now - 24h * @shortest_days())
}

// The article is due, and wasn't in the earlier State when the clock showed the same.
pub spec fn State.is_newly_due(self, earlier: State, id: Str, clock: Moment) -> Bool {
  @is_due(id, @time_at(clock)) and not earlier.is_due(id, earlier.time_at(clock))
}

pub fn State.has_made_due(self, earlier: State, id: Str, clock: Moment) -> Bool {
  claim result == @is_newly_due(earlier, id, clock)

  @may_expire(id, @time_at(clock)) and not earlier.may_expire(id, earlier.time_at(clock))
}

pub fn State.count_made_due(self, earlier: State, clock: Moment) -> Int {
  claim result >= 0
  claim (result > 0) == any id: Text { @is_newly_due(earlier, id, clock) }

  var count = 0
  for row in @old_articles(@time_at(clock)) {
    invariant if count > 0 {
      any id: Text { @is_newly_due(earlier, id, clock) }
    }

    invariant every id: Text {
      if @is_newly_due(earlier, id, clock) { count > 0 or _rest.rows_left().get(id) is not none }
    }

    if @has_made_due(earlier, row.key(), clock) { count += 1 }
  }

  count
}

// Removes those of these articles that are due. A teacher may have saved some since they were
// found.
pub fn State.expire(edit self, clock: Moment, found: [Text]) {
  claim @time == some((old self).time_at(clock))
  claim @keeps_settings_of(old self)

  // Nothing expires while it's pinned.
  claim every id: Text {
    if (old @pins).row(id) is not none { @articles.row(id) == (old @articles).row(id) }
  }

  // Nothing expires before the days of any of its groups are up by the server's time.
  claim every id: Text {
    if (old @articles).row(id) is some(article)
        and @time is some(time)
        and any place in article.places {
          @still_has(place) and time - article.arrived < 24h * @days_in(place.group)
        } {
      @articles.row(id) is not none
    }
  }

  // What isn't due keeps its body and its numbers too.
  claim every id: Text {
    if (old self).is_valid()
        and (old @articles).row(id) is not none
        and not (old self).is_due(id, (old self).time_at(clock)) {
      @keeps(old self, id)
    }
  }

  // It takes all of them that are due.
  claim every id in found {
    if (old self).is_due(id, (old self).time_at(clock)) { @articles.row(id) is none }
  }

  now = @follow_clock(clock)
  ids = found.filter(id => @may_expire(id, now))
  for done, id in ids {
    invariant every i in 0..done { @articles.row(ids[i]) is none }
    invariant every other: Text {
      if (old self).is_valid() and not ids.has(other) { @keeps(old self, other) }
    }

    invariant if (old self).is_valid() { @is_valid() }
    invariant every other: Text {
      @articles.row(other) is none or identical(@articles.row(other), (old @articles).row(other))
    }

    invariant every group: Text, number: Int {
      @numbers.row((group, number)) is none
        or @numbers.row((group, number)) == (old @numbers).row((group, number))
    }

    invariant every other: Text {
      if (old @articles).row(other) is some(article) and @articles.row(other) is none {
        @bodies.row(other) is none and every place in article.places { @stored_id(place) is none }
      }
    }

    _ = @remove(id, now)
  }
}
