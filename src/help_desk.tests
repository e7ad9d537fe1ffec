import ./samples { crash, glitch, town }

fn seat(desktop: Size) -> Seat { Seat { department: 0, desktop } }

// In the sample town, a ticket takes 45 minutes and a rollback 90.
fn desk_with(tickets: [(Fault, Size)]) -> HelpDesk {
  var desk = HelpDesk()
  for (fault, desktop) in tickets { desk.report(fault, seat(desktop), town().technicians) }
  desk
}

test "only a blocking fault blocks, and only the departments that use its application" {
  [tax, parks] = town().departments else panic("the town has two departments")
  expect not desk_with([(glitch(), 0)]).blocks(tax)
  expect desk_with([(crash(), 0)]).blocks(tax)
  expect not desk_with([(crash(), 0)]).blocks(parks)
}

test "urgent work comes first, and a fix waits its turn" {
  var desk = desk_with([(glitch(), 1), (crash(), 2), (crash(), 3)])
  expect desk.backlog() == 3 and desk.open_faults.size == 2
  expect desk.work(90 + 60) == [seat(2)]
  expect desk.work(90 + 45) == [seat(3), seat(1)]
  expect desk.backlog() == 0
}

test "a half-done job carries over, but idle time doesn't" {
  var desk = HelpDesk()
  expect desk.work(1000) == []
  desk.report(glitch(), seat(1), town().technicians)
  expect desk.work(44) == []
  expect desk.work(1) == [seat(1)]
}

test "a fix goes out after its work and its days, and closes only its own tickets" {
  var desk = desk_with([(crash(), 1), (crash(), 2), (glitch(), 3)])
  for _ in 0..5 { expect desk.end_day().faults == [] }
  _ = desk.work(90 + 60)
  for _ in 0..2 { expect desk.end_day().faults == [] }
  expect desk.end_day() == Fixes { faults: [crash()], closed_tickets: [seat(2)] }
  expect desk.open_faults == [glitch()] and desk.backlog() == 1
}

test "a fault is still fixed if its only ticket is superseded" {
  var desk = desk_with([(glitch(), 1)])
  desk.drop_superseded(_ => true)
  expect desk.backlog() == 0
  expect desk.work(60) == []
  expect desk.end_day().faults == [glitch()]
}
