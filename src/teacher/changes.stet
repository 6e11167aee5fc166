// What each of the teacher's requests does to the data, and what they're told.
import ../names { GroupName }
import ../state { State }
import ../timekeeping
import ./orders { PostName, Request }

// Why a request wasn't carried out. Some are only found once the State has been edited, so each is
// a failure, which has the store discard the change.
pub type Objection =
  | no_such_post
  | no_such_group(GroupName)
  | out_of_numbers
  | has_posts(GroupName, Int)
  | would_expire(Int)

pub fn Objection.message(self) -> Text {
  match self {
    :no_such_post => "there's no such post, though it may have been removed or have expired"
    :no_such_group(name) => "there's no group named {name}"
    :out_of_numbers => "nothing was skipped, as a group would have no article number left"
    :has_posts(name, count) => needs_yes("{name} has {posts(count)}")
    :would_expire(count) => needs_yes("{posts(count)} would expire")
  }
}

fn needs_yes(reason: Str) -> Text { "{reason}, so nothing was changed. To go ahead, add --yes" }

fn posts(count: Int) -> Text { count.with_noun("post", "posts") }

// Returns what the teacher is told. The posts are counted in the change itself, so no other command
// can come between. If this fails, discard the State.
pub fn apply_or_refuse(
  edit state: State,
  request: Request,
  is_confirmed: Bool,
  clock: Moment,
) -> Text fails Objection {
  // Without --yes, no command makes a post due, unless it's then refused for that.
  claim every id: Text {
    if not is_confirmed and not (fails Objection.would_expire(_)) {
      not state.is_newly_due(old state, id, clock)
    }
  }

  // Only a command that would is refused for that reason.
  claim if fails Objection.would_expire(_) {
    not is_confirmed and any id: Text { state.is_newly_due(old state, id, clock) }
  }

  // Without --yes, deleting a group takes no post out of any group.
  claim every group: Text, number: Int {
    if request is :delete_group(_) and not is_confirmed and (old state).is_valid() {
      state.visible_id(group, number) == (old state).visible_id(group, number)
    }
  }

  earlier = copy state
  message = apply(edit state, request, is_confirmed, clock)
  count = match request {
    :keep(some(_)) | :keep_group(_, :own(_) | :follow_school) | :delete_group(_) | :trust_clock =>
      state.count_made_due(earlier, clock)
    :unpin(name) => if id_of(state, name) is some(id) and state.has_made_due(earlier, id, clock) {
      1
    } else {
      0
    }
    else => 0
  }

  if count == 0 { return message }
  if not is_confirmed { fail Objection.would_expire(count) }
  "{message}\n{posts(count)} will expire"
}

fn apply(edit state: State, request: Request, is_confirmed: Bool, clock: Moment) -> Text
    fails Objection {
  match request {
    :set_group(name, description) => {
      is_new = state.set_group(name, description, clock)
      if is_new { "added {name}" } else { "changed the description of {name}" }
    }
    :delete_group(name) => {
      count = state.count_in(name)
      if count > 0 and not is_confirmed { fail Objection.has_posts(name, count) }
      if not state.delete_group(name) { fail Objection.no_such_group(name) }
      "deleted {name}"
    }
    :remove(name) => {
      now = state.time_at(clock)
      change_post(edit state, name, "removed", (draft, id) => draft.remove(id, now))
    }
    :pin(name) => change_post(edit state, name, "pinned", (draft, id) => draft.set_pinned(id, true))
    :unpin(name) =>
      change_post(edit state, name, "unpinned", (draft, id) => draft.set_pinned(id, false))
    :keep(days) => {
      if days is some(new_days) { state.keep_days = new_days }
      "posts are kept for {state.keep_days.with_noun("day", "days")}"
    }
    :keep_group(name, days) => {
      if not state.groups.has(name) { fail Objection.no_such_group(name) }
      match days {
        :show => {}
        :own(new_days) => state.set_own_days(name, new_days)
        :follow_school => state.set_own_days(name, none)
      }

      ending = if state.own_days.has(name) { "" } else { " (default)" }
      "posts in {name} are kept for {state.days_in(name).with_noun("day", "days")}{ending}"
    }
    :skip(count) => {
      if not state.skip(count) { fail Objection.out_of_numbers }
      "skipped ahead in {state.groups.size().with_noun("group", "groups")}"
    }
    :trust_clock => {
      state.trust_clock(clock)
      "the server's time is now {timekeeping.format(clock)}"
    }
  }
}

// `change` returns false if there's no such post.
inline fn change_post(
  edit state: State,
  name: PostName,
  outcome: Str,
  change: fn(edit State, Str) -> Bool,
) -> Text fails Objection {
  id = id_of(state, name) else fail Objection.no_such_post
  if not change(edit state, id) { fail Objection.no_such_post }
  "{outcome} {id}"
}

pub fn id_of(state: State, name: PostName) -> Text? {
  match name {
    :by_id(id) => if state.has_article(id) { id } else { none }
    :by_number(group, number) => state.visible_id(group, number)
  }
}
