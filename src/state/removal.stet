// Removing a post for good.
part of state

// Takes an article out of all its groups, with any pin. Returns false if there's no such article.
pub fn State.remove(edit self, id: Str, now: Moment) -> Bool {
  claim result == ((old @articles).row(id) is not none)
  claim @articles.row(id) is none
  claim @articles.differs_only_at(old @articles, id) and @pins.differs_only_at(old @pins, id)
  claim if (old self).is_valid() { @is_valid() }
  claim if result and (old self).is_valid() { @is_gone(id) }

  // No other article is touched.
  claim every other: Text {
    if other != id and (old self).is_valid() { @keeps(old self, other) }
  }

  article = @articles.get(id) else return false
  for done, place in article.places {
    invariant every group: Text, number: Int {
      @numbers.row((group, number))
        == if article.places[..done].any(each => each.group == group and each.number == number) {
          none
        } else {
          (old @numbers).row((group, number))
        }
    }

    @numbers.remove((place.group, place.number))
  }

  @articles.remove(id)
  @bodies.remove(id)
  @pins.remove(id)
  @removed.insert(id, now)
  true
}

// Nothing is left of the article but its ID, which can't be used again.
spec fn State.is_gone(self, id: Str) -> Bool {
  @articles.row(id) is none
    and @bodies.row(id) is none
    and @pins.row(id) is none
    and @removed.row(id) is not none
    and every group: Text, number: Int { @numbers.row((group, number)) != some(id) }
}

// No change takes an ID off the list of those removed, so this covers all later States too.
pub proof fn what_was_removed_stays_gone(state: State, id: Text) {
  require state.is_valid(), state.removed.row(id) is not none

  claim state.is_gone(id)
}
