// What each of the teacher's requests does to the data, and what they're told.
import ../state { State }
import ../timekeeping
import ./orders { Answer, PostName, Request }

const no_such_post = "there's no such post, though it may have been removed or have expired"

pub data WouldExpire { count: Int }

// The posts are counted in the change itself, so no other command can come between. If this fails,
// discard the State.
pub fn apply_or_refuse(
  edit state: State,
  request: Request,
  is_confirmed: Bool,
  clock: Moment,
) -> Answer fails WouldExpire {
  // Without --yes, no command makes a post due.
  claim every id: Text {
    if succeeds and not is_confirmed { not state.is_newly_due(old state, id, clock) }
  }

  // Only a command that would is refused.
  claim if fails {
    not is_confirmed and any id: Text { state.is_newly_due(old state, id, clock) }
  }

  // Without --yes, deleting a group takes no post out of any group.
  claim every group: Text, number: Int {
    if request is :delete_group(_) and not is_confirmed and (old state).is_valid() {
      state.visible_id(group, number) == (old state).visible_id(group, number)
    }
  }

  earlier = copy state
  answer = apply(edit state, request, is_confirmed, clock)
  count = match request {
    :keep(some(_)) | :keep_group(_, :own(_) | :follow_school) | :delete_group(_) | :trust_clock =>
      state.count_made_due(earlier, clock)
    :unpin(name) => if id_of(state, name) is some(id) and state.has_made_due(earlier, id, clock) {
      1
    } else {
      0
    }
    else => 0
  }

  if count == 0 { return answer }
  if not is_confirmed { fail WouldExpire { count } }
  :done(message) = answer else return answer
  :done("{message}\n{posts(count)} will expire")
}

pub fn posts(count: Int) -> Text { count.with_noun("post", "posts") }

pub fn needs_yes(reason: Str) -> Answer {
  :failed("{reason}, so nothing was changed. To go ahead, add --yes")
}

fn no_such_group(name: Str) -> Answer { :failed("there's no group named {name}") }

fn apply(edit state: State, request: Request, is_confirmed: Bool, clock: Moment) -> Answer {
  match request {
    :set_group(name, description) => {
      is_new = state.set_group(name, description, clock)
      :done(if is_new { "added {name}" } else { "changed the description of {name}" })
    }
    :delete_group(name) => {
      count = state.count_in(name)
      if count > 0 and not is_confirmed { return needs_yes("{name} has {posts(count)}") }
      if not state.delete_group(name) { return no_such_group(name) }
      :done("deleted {name}")
    }
    :remove(name) => {
      if id_of(state, name) is some(id) and state.remove(id, state.time_at(clock)) {
        return :done("removed {id}")
      }

      :failed(no_such_post)
    }
    :pin(name) => {
      if id_of(state, name) is some(id) and state.set_pinned(id, true) {
        return :done("pinned {id}")
      }

      :failed(no_such_post)
    }
    :unpin(name) => {
      if id_of(state, name) is some(id) and state.set_pinned(id, false) {
        return :done("unpinned {id}")
      }

      :failed(no_such_post)
    }
    :keep(days) => {
      if days is some(new_days) { state.keep_days = new_days }
      :done("posts are kept for {state.keep_days.with_noun("day", "days")}")
    }
    :keep_group(name, days) => {
      if not state.groups.has(name) { return no_such_group(name) }
      match days {
        :show => {}
        :own(new_days) => state.set_own_days(name, new_days)
        :follow_school => state.set_own_days(name, none)
      }

      ending = if state.own_days.has(name) { "" } else { " (default)" }
      :done("posts in {name} are kept for {state.days_in(name).with_noun("day", "days")}{ending}")
    }
    :skip(count) => {
      if not state.skip(count) {
        return :failed("nothing was skipped, as a group would have no article number left")
      }

      :done("skipped ahead in {state.groups.size().with_noun("group", "groups")}")
    }
    :trust_clock => {
      state.trust_clock(clock)
      :done("the server's time is now {timekeeping.format(clock)}")
    }
  }
}

pub fn id_of(state: State, name: PostName) -> Text? {
  match name {
    :by_id(id) => if state.has_article(id) { id } else { none }
    :by_number(group, number) => state.visible_id(group, number)
  }
}
