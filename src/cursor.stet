// A connection's current group and current article. Other modules can't write them, so these
// methods are the only ways in which they move.
import ./names { MessageId }
import ./refusal { Refusal }
import ./state { State }

pub type Cursor {
  pub readonly group: Text? = none,
  // This stays as it is if the article is removed, so that the reader can step on from there.
  pub readonly number: Int? = none,
}

pub fn Cursor.new() -> Cursor { Cursor {} }

// How a command names one article.
pub type Target = current | number(Int) | id(MessageId)

pub type Direction = forward | back

// The number is 0 for an article that was asked for by its message ID.
pub data Found { number: Int, id: Text }

pub fn Cursor.current_group(self) -> Text fails Refusal { @group else fail Refusal.no_group }

// GROUP and LISTGROUP.
pub fn Cursor.select(edit self, state: State, group: Str) fails Refusal {
  if not state.groups.has(group) { fail Refusal.no_such_group }
  @group = group
  @number = state.number_after(group, 0)
}

// NEXT and LAST.
pub fn Cursor.step(edit self, state: State, direction: Direction) -> Found fails Refusal {
  group = @current_group()
  from = @number else fail Refusal.no_current_article
  to = match direction {
    :forward => state.number_after(group, from) else fail Refusal.no_next_article
    :back => state.number_before(group, from) else fail Refusal.no_previous_article
  }

  @fetch(state, :number(to))
}

// ARTICLE, HEAD, BODY and STAT.
pub fn Cursor.fetch(edit self, state: State, target: Target) -> Found fails Refusal {
  found = @find(state, target)
  if target is :number(number) { @number = number }
  found
}

// Finds an article without moving to it.
pub fn Cursor.find(self, state: State, target: Target) -> Found fails Refusal {
  match target {
    :id(id) => {
      if not state.articles.has(id) { fail Refusal.no_such_id }
      Found { number: 0, id }
    }
    :number(number) => {
      id = state.numbers.get((@current_group(), number)) else fail Refusal.no_such_number
      Found { number, id }
    }
    :current => {
      group = @current_group()
      number = @number else fail Refusal.no_current_article
      id = state.numbers.get((group, number)) else fail Refusal.no_current_article
      Found { number, id }
    }
  }
}
