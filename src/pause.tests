import ./help_desk { Seat }
import ./samples { crash, glitch, town }

fn desk_with_backlog(tickets: Size) -> HelpDesk {
  var desk = HelpDesk()
  for desktop in 0..tickets {
    desk.report(glitch(), Seat { department: 0, desktop }, town().technicians)
  }

  _ = desk.end_day()
  desk
}

// Whether each day is paused, given the backlog on each.
fn paused_days(rules: PauseRules, backlogs: [Size]) -> List<Bool> {
  var pause: Pause? = none
  backlogs.map(backlog => {
    pause = decide(rules, desk_with_backlog(backlog), pause)
    pause is not none
  })
}

test "a backlog pause starts above its limit, and lasts until the level to resume at" {
  backlogs: List<Size> = [5, 6, 5, 3, 2, 5]
  expect paused_days(PauseRules { backlog_above: 5, resume_at: 2 }, backlogs)
    == [false, true, true, true, false, false]
  expect paused_days(PauseRules { backlog_above: 5 }, backlogs)
    == [false, true, false, false, false, false]
  expect not paused_days(PauseRules {}, backlogs).has(true)
}

test "open faults are counted once each, however many tickets they have" {
  var desk = desk_with_backlog(9)
  expect decide(PauseRules { open_faults_above: 1 }, desk, none) is none
  desk.report(crash(), Seat { department: 0, desktop: 9 }, town().technicians)
  expect decide(PauseRules { open_faults_above: 1 }, desk, none) == :open_faults
}

test "a new fault pauses for the quiet days, and more tickets about it don't add to them" {
  var desk = desk_with_backlog(1)
  for day in 1..=4 {
    expect (decide(PauseRules { quiet_days: 2 }, desk, none) == :new_fault) == (day <= 2)
    desk.report(glitch(), Seat { department: 0, desktop: day }, town().technicians)
    _ = desk.end_day()
  }
}
