// A connection's current group and current article. Other modules can't write them, so these
// methods are the only ways in which they move.
import ./names { MessageId }
import ./refusal { Refusal }
import ./state { State }

pub type Cursor {
  pub readonly group: Text? = none,
  // This stays as it is if the article is removed, so that the reader can step on from there.
  pub readonly number: Int? = none,
}

pub fn Cursor.new() -> Cursor { Cursor {} }

// How a command names one article.
pub type Target = current | number(Int) | id(MessageId)

pub type Direction = forward | back

// The number is 0 for an article that was asked for by its message ID.
pub data Found { number: Int, id: Text }

pub fn Cursor.current_group(self) -> Text fails Refusal { @group else fail Refusal.no_group }

// GROUP and LISTGROUP.
pub fn Cursor.select(edit self, state: State, group: Str) fails Refusal {
  claim succeeds == state.groups.has(group)
  claim if fails { self == old self }

  // The current article is the group's first, or none if it's empty.
  claim if succeeds { @group is some(selected) and selected == group }
  claim if succeeds and @number is some(first) { state.has_number(group, first) }
  claim every other: Int {
    if succeeds and other > 0 and state.has_number(group, other) {
      @number is some(first) and first <= other
    }
  }

  if not state.groups.has(group) { fail Refusal.no_such_group }
  @group = group
  @number = state.number_after(group, 0)
}

// NEXT and LAST.
pub fn Cursor.step(edit self, state: State, direction: Direction) -> Found fails Refusal {
  claim @group == old @group
  claim if fails { self == old self }

  // It lands on an article that's there, in the direction that was asked for.
  claim if succeeds {
    @group is some(name)
      and old @number is some(start)
      and is_beyond(direction, start, result.number)
      and state.has_number(name, result.number)
      and state.numbers.row((name, result.number)) == some(result.id)
      and @number == some(result.number)
  }

  // It never passes over an article, and never stops while there's one to go to.
  claim every other: Int {
    if @group is some(name)
        and old @number is some(start)
        and state.has_number(name, other)
        and is_beyond(direction, start, other) {
      succeeds and not is_beyond(direction, other, result.number)
    }
  }

  group = @current_group()
  from = @number else fail Refusal.no_current_article
  to = match direction {
    :forward => state.number_after(group, from) else fail Refusal.no_next_article
    :back => state.number_before(group, from) else fail Refusal.no_previous_article
  }

  @fetch(state, :number(to))
}

pub spec fn is_beyond(direction: Direction, start: Int, number: Int) -> Bool {
  match direction {
    :forward => number > start
    :back => number < start
  }
}

// ARTICLE, HEAD, BODY and STAT.
pub fn Cursor.fetch(edit self, state: State, target: Target) -> Found fails Refusal {
  // Only a fetch by number that succeeds moves anything, and then only the current article.
  claim @group == old @group
  claim @number == if succeeds and target is :number(wanted) { some(wanted) } else { old @number }

  // A number gets exactly the article that has it in the current group.
  claim if target is :number(wanted) and @group is some(name) {
    succeeds == state.has_number(name, wanted)
      and (fails
        or (result.number == wanted and state.numbers.row((name, wanted)) == some(result.id)))
  }

  // It gets the article that was meant, whenever that's there.
  claim succeeds == ((old self).meant_by(state, target) is not none)
  claim if succeeds { (old self).meant_by(state, target) == some(result) }

  found = @find(state, target)
  if target is :number(number) { @number = number }
  found
}

// The article that a command names, if it's there (RFC 3977, section 6.2.1.2).
pub spec fn Cursor.meant_by(self, state: State, target: Target) -> Found? {
  number = match target {
    :id(id) => return if state.has_article(id) { Found { number: 0, id } } else { none }
    :number(wanted) => wanted
    :current => try @number
  }

  group = try @group
  if not state.has_number(group, number) { return none }
  state.numbers.row((group, number)).map(id => Found { number, id })
}

// Finds an article without moving to it.
pub fn Cursor.find(self, state: State, target: Target) -> Found fails Refusal {
  claim succeeds == (@meant_by(state, target) is not none)
  claim if succeeds { @meant_by(state, target) == some(result) }

  // It never finds a post that was removed, or one that `State.read_article` or `State.read_body`
  // would panic at.
  claim if succeeds and state.is_valid() { state.is_live(result.id) }

  match target {
    :id(id) => {
      if not state.has_article(id) { fail Refusal.no_such_id }
      Found { number: 0, id }
    }
    :number(number) => {
      id = state.visible_id(@current_group(), number) else fail Refusal.no_such_number
      Found { number, id }
    }
    :current => {
      group = @current_group()
      number = @number else fail Refusal.no_current_article
      id = state.visible_id(group, number) else fail Refusal.no_current_article
      Found { number, id }
    }
  }
}
