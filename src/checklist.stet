// The report that `check` prints: what's in an office file, and the slips that it seems to have.
import ./office { Office }
import ./wording

pub fn report(office: Office) -> Text {
  warnings = stray_blackouts(office)
    + close_deadlines(office)
    + stray_holidays(office)
    + unused_applications(office)

  var text = wording.overview(office)
  for warning in warnings { text.add("Warning: {warning}.\n") }
  text
}

fn stray_blackouts(office: Office) -> List<Text> {
  var warnings = List<Text>()
  for department in office.departments {
    for blackout in department.blackouts {
      if not office.is_outside_weeks(blackout.from, blackout.to) { continue }
      dates = "from {blackout.from} to {blackout.to}"
      warnings.push("the blackout in {department.name} {dates} is outside the weeks")
    }
  }

  warnings
}

// A run that makes its last move on the deadline needs `settle_days` more in which to settle.
fn close_deadlines(office: Office) -> List<Text> {
  days = office.working_days()
  office.deadlines().filter_map(deadline => {
    days_after = days.size - days.partition_point(date => date <= deadline.date)
    if days_after >= office.settle_days { return none }
    "the weeks end too soon to judge the deadline for {deadline.owner}"
  })
}

// A repeated date gets one warning, where it first appears.
fn stray_holidays(office: Office) -> List<Text> {
  Set.of(office.holidays).filter_map(holiday => {
    if not office.is_outside_weeks(holiday, holiday) { return none }
    "the holiday {holiday} is outside the weeks"
  })
}

fn unused_applications(office: Office) -> List<Text> {
  used = Set.of(office.departments.flat_map(department => copy department.applications))
  office.applications.filter_map(application => {
    if used.has(application.name) { return none }
    "no department uses {application.name}"
  })
}
