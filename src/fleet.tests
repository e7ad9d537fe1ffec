import ./help_desk { Seat }
import ./samples { crash, march, town }

// Tax has 10 desktops and 4 counters, uses Till, and has a blackout on March 3 and 4.
fn tax() -> Fleet { Fleet(town().departments[0]) }

fn tax_with_moved(count: Size) -> Fleet {
  var fleet = tax()
  expect fleet.start_moves(count, march(1), HelpDesk()) == count
  fleet.finish_moves()
  fleet
}

test "moves stop for a blackout, and for no other day" {
  day = each(2..=5)
  var fleet = tax()
  expect fleet.start_moves(2, march(day), HelpDesk()) == if day is 3 | 4 { 0 } else { 2 }
}

test "a blocking fault that's reported anywhere stops moves until it's fixed" {
  var fleet = tax(), desk = HelpDesk()
  desk.report(crash(), Seat { department: 1, desktop: 0 }, town().technicians)
  _ = desk.work(1000)
  for _ in 0..3 {
    expect fleet.start_moves(2, march(1), desk) == 0
    expect fleet.hold(march(1), desk) == :blocking_fault
    _ = desk.end_day()
  }

  expect fleet.start_moves(2, march(1), desk) == 2
}

test "moves leave enough desktops for the counters, allowing for blocked ones" {
  var whole = tax(), damaged = tax_with_moved(2)
  expect whole.start_moves(10, march(1), HelpDesk()) == 6
  expect whole.start_moves(10, march(1), HelpDesk()) == 0
  expect damaged.meet_fault(0, true)
  expect damaged.start_moves(10, march(2), HelpDesk()) == 5
}

test "only a desktop that's in use on the new system meets a fault" {
  var fleet = tax_with_moved(1)
  expect fleet.start_moves(1, march(2), HelpDesk()) == 1
  expect not fleet.meet_fault(1, true) and not fleet.meet_fault(2, true)
  expect fleet.meet_fault(0, false) and not fleet.meet_fault(0, false)
  expect fleet.meet_fault(0, true) and not fleet.meet_fault(0, true)
}

test "an answer rolls a blocked desktop back, and a fix keeps it on the new system" {
  var fleet = tax_with_moved(3)
  expect fleet.meet_fault(0, true) and fleet.meet_fault(1, true) and fleet.meet_fault(2, false)
  fleet.answer_ticket(0)
  fleet.receive_fix(1)
  fleet.answer_ticket(2)
  expect fleet.census()
    == Census { waiting: 7, moving: 0, migrated: 2, slowed: 0, blocked: 0, rolled_back: 1 }
}

test "a desktop that was rolled back moves again after the rest" {
  var fleet = tax_with_moved(6)
  expect fleet.meet_fault(0, true)
  fleet.answer_ticket(0)
  expect fleet.start_moves(4, march(2), HelpDesk()) == 4 and fleet.states[0] == :rolled_back
  expect fleet.start_moves(4, march(2), HelpDesk()) == 1 and fleet.states[0] == :moving
}
