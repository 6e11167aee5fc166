// Scenes in which the machine's clock is wrong.
import server/scenarios { day, move_clock, start, wait }
import ./school { connect, post, status, with_posts }

with scenarios

const year = day * 365

test "posts outlast a clock that's a year ahead, and a restart then" {
  with_posts(3, () => {
    move_clock(year)
    wait(5m)
    expect status("ann", "GROUP art") == "211 3 1 3 art"
    start([])
    connect("ann")
    expect status("ann", "GROUP art") == "211 3 1 3 art"

    move_clock(-year)
    wait(2m)
    expect status("ann", "GROUP art") == "211 3 1 3 art"
  })
}

test "a post that's made while the clock is a year behind is still there once it's put right" {
  with_posts(0, () => {
    move_clock(-year)
    post("ann", "<1@art>", "art")
    move_clock(year)
    wait(2m)
    expect status("ann", "GROUP art") == "211 1 1 1 art"
  })
}
