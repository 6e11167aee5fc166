// Makes room without running out of it. A removal copies each part of a table that it edits, and a
// snapshot keeps the old parts. So while a student is slow to read, removals take memory and free
// none. One goes ahead if there's room for its copies, or else once no snapshot is in use.
import tasks
import server/config
import server/listener
import ./article_format
import ./state { database, State }

// About the most that's copied for each row, as measured with long names or IDs.
const row_cost = 5 << 10

// Removals leave this much for a student who is sending the largest post.
const margin = 2 * article_format.max_article_size

// How long a response may take before it's ended for holding up expiry or a teacher. Twice this is
// less than a teacher waits for an answer.
const patience = 25s

// ## Who is using the room

shared port Room = Ledger { lend, recall, is_recalled, admit_removal, bar, give_back }

// Each key is a Ticket's.
type Ledger {
  last_id: Int = 0,
  // When each snapshot that's in use was taken.
  snapshots: Map<Int, MonotonicTime> = Map(),
  // The memory that each removal under way may take.
  removals: Map<Int, Int> = Map(),
  // While there are any, no snapshot is lent.
  barriers: Set<Int> = Set(),
  // The snapshots that were taken by this time have to be given back.
  recalled_by: MonotonicTime? = none,
}

default Room = Ledger {}

pub unique type Ticket { id: Int } cleanup Room.give_back(id)

const given_back = tasks.Notify.new()
const recalled = tasks.Notify.new()

fn Ledger.new_ticket(edit self) -> Ticket {
  @last_id += 1
  Ticket { id: @last_id }
}

fn Ledger.give_back(edit self, id: Int) {
  _ = @snapshots.swap_remove(id)
  _ = @removals.swap_remove(id)
  _ = @barriers.swap_remove(id)
  given_back.wake_all()
}

fn Ledger.lend(edit self, now: MonotonicTime) -> Ticket? {
  if not @barriers.is_empty() { return none }
  ticket = @new_ticket()
  @snapshots[ticket.id] = now
  ticket
}

fn Ledger.recall(edit self, taken_by: MonotonicTime) {
  @recalled_by = taken_by
  recalled.wake_all()
}

fn Ledger.is_recalled(self, id: Int) -> Bool {
  @snapshots.get(id) is some(taken) and @recalled_by is some(limit) and taken <= limit
}

fn Ledger.admit_removal(edit self, cost: Int) -> Ticket? {
  fits = config.has_memory_for_growth(@removals.values().sum() + cost + margin)
  is_alone = @snapshots.is_empty() and @removals.is_empty()
  if not fits and not is_alone { return none }

  // One that doesn't fit relies on the old parts being freed. A snapshot that was taken before its
  // change ended would keep them, so none is lent until then.
  ticket = if fits { @new_ticket() } else { @bar() }
  @removals[ticket.id] = cost
  ticket
}

fn Ledger.bar(edit self) -> Ticket {
  ticket = @new_ticket()
  @barriers.add(ticket.id)
  ticket
}

// Asks again whenever a ticket is given back. Returns none if the time runs out, or it's canceled.
inline fn wait_for_ticket(timeout: Duration, ask: nonblocking fn() -> Ticket?) -> Ticket? {
  match tasks.limit_waits(timeout, () => given_back.wait_for_item(ask)) {
    :ok(ticket) => ticket
    :not_yet | :done => none
  }
}

// ## Reading

// Lends what's on disk to work that can't wait, and so can't keep it from being freed.
pub inline fn glance<R: Owned, E>(visit: nonblocking fn(State) -> R fails E) -> R fails E {
  visit(database.state())
}

// Lends it to work that may wait. That work is canceled if the snapshot is recalled.
pub inline fn with_snapshot<R: Owned, E>(visit: fn(State) -> R fails E) -> R {
  ticket = wait_for_ticket(forever, () => Room.lend(Clock.monotonic()))
    else fail listener.EndReason.aborted
  id = ticket.id
  tasks.cancel_when(
    () => visit(database.state()),
    () => { _ = recalled.wait_until(forever, () => Room.is_recalled(id)) },
  )
}

// ## Removing

// Waits until this many rows can be removed. Keep the ticket until that change has ended.
pub fn wait_for_turn(rows: Int, timeout: Duration) -> Ticket? {
  _ = tasks.sleep(0s)  // Responses that waited for the last removal go first.
  wait_for_ticket(timeout, () => Room.admit_removal(rows * row_cost))
}

// Some removals that can't be put off. They end any response that holds them up and has taken too
// long. Responses that keep overlapping could still hold them up for ever, so once they're overdue,
// new ones wait until this is dropped.
pub unique type Urgency { overdue_at: MonotonicTime, barrier: Ticket? = none }

pub fn Urgency.new(since: MonotonicTime) -> Urgency { Urgency { overdue_at: since + patience } }

// Like `wait_for_turn`, but it only gives up if it's canceled.
pub fn Urgency.demand_turn(edit self, rows: Int) -> Ticket {
  while not tasks.is_canceled() {
    if take wait_for_turn(rows, 100ms) is some(ticket) { return ticket }
    now = Clock.monotonic()
    Room.recall(now - patience)
    if now >= @overdue_at and @barrier is none { @barrier = Room.bar() }
  }

  fail listener.EndReason.aborted
}
