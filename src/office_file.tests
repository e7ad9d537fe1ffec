import ./office { Losses, PauseRules, Technicians }
import ./samples { any_office, as_hours, town_json }

// Returns the complaint about the sample file, once `from` is replaced with `to`.
fn complaint(from: Str, to: Str) -> Text {
  _ = parse(town_json.replace(from, to)) catch e { return e.message }
  "accepted"
}

test "a file is read, with defaults for what it leaves out" {
  office = parse(town_json)
  expect office.desktops() == 30 and office.settle_days == 20
  expect office.technicians.move_minutes == 30 and office.departments[1].counters == 0
  expect office.technicians == Technicians {
    hours_per_day: 8.0,
    move_minutes: 30,
    ticket_minutes: 45,
    rollback_minutes: 90,
  }

  expect office.staff_minutes_lost == Losses { moving: 60, slowed: 45, blocked: 450 }
  expect (office.applications[0].fix_hours, office.applications[0].fix_days) == (8.0, 5)
  expect office.plans[0].days_between_waves == 0 and office.plans[0].rush_from is none
  expect office.plans[0].pause
    == PauseRules { backlog_above: none, resume_at: none, open_faults_above: none, quiet_days: 0 }
}

test "a bad value is refused, with its place" {
  expect complaint(`"desktops": 20`, `"desktops": 0`)
    == `"departments[1].desktops": must be 1 to 1000000`
  expect complaint(`"blocking_percent": 50`, `"blocking_percent": 101`)
    == `"applications[1].blocking_percent": must be 0 to 100`
  expect complaint(`"hours_per_day": 8`, `"hours_per_day": 0`)
    == `"technicians.hours_per_day": must be more than 0`
  expect complaint(`"counters": 4`, `"counters": 10`)
    == `"departments[0]": needs more desktops than counters, or none could ever be moved`
  expect complaint(`"to": "2027-03-04"`, `"to": "2027-03-02"`)
    == `"departments[0].blackouts[0]": ends before it starts`
  expect complaint(`"Parks"`, `"\u001b[2J"`)
    == `"departments[1].name": can't be blank or hold control characters`
}

test "a value at its limit is accepted, and the next one is refused" {
  (field, inside, outside) = each(
    (
      `"hours_per_day": 8`,
      `"hours_per_day": 1, "move_minutes": 60`,
      `"hours_per_day": 1, "move_minutes": 61`,
    ),
    (
      `"weeks": 8`,
      `"weeks": 8, "staff_minutes_lost": {"slowed": 0}`,
      `"weeks": 8, "staff_minutes_lost": {"slowed": -1}`,
    ),
    (
      `"weeks": 8`,
      `"weeks": 8, "staff_minutes_lost": {"slowed": 1440}`,
      `"weeks": 8, "staff_minutes_lost": {"slowed": 1441}`,
    ),
    (`"expected_faults": 0`, `"expected_faults": 1000`, `"expected_faults": 1000.5`),
    (`"weeks": 8`, `"weeks": 8, "settle_days": 1`, `"weeks": 8, "settle_days": 0`),
    (`"weeks": 8`, `"weeks": 8, "settle_days": 2`, `"weeks": 8, "settle_days": 2.5`),
    (`"hours_per_day": 8`, `"hours_per_day": 0.492`, `"hours_per_day": 0.491`),
    (`"hours_per_day": 8`, `"hours_per_day": 4294967295`, `"hours_per_day": 4294967296`),
    (`"watch_days": 3`, `"watch_days": 4294967295`, `"watch_days": 4294967296`),
    (
      `"order": ["Parks"]`,
      `"pause": {"backlog_above": 4, "resume_at": 4}`,
      `"pause": {"backlog_above": 4, "resume_at": 5}`,
    ),
  )
  expect complaint(field, inside) == "accepted"
  expect complaint(field, outside) != "accepted"
}

test "a day's hours are rounded to the nearest minute, and half a minute up" {
  for thousandths in 500..4500 {
    field = `"hours_per_day": ` + as_hours(thousandths)
    office = parse(town_json.replace(`"hours_per_day": 8`, field))
    expect office.technicians.minutes_per_day() == (thousandths * 60 + 500) / 1000
  }
}

test "negative hours are refused, even if they'd round to no minutes" {
  hours = each("-0.001", "-1")
  expect complaint(`"hours_per_day": 8`, `"hours_per_day": ` + hours).contains("hours_per_day")
  expect complaint(`"name": "Till"`, `"name": "Till", "fix_hours": ` + hours).contains("fix_hours")
}

test "a size above its limit is refused, by name and with the limit" (excess: u32) {
  // Tax has 10 desktops beside these.
  (field, was, most, limit) = each(
    ("weeks", 8, 2600, "2600"),
    ("desktops", 20, 999_990, "1000000"),
    ("expected_faults", 0, 1000, "1000"),
  )
  given = "\"{field}\": {was}"
  expect complaint(given, "\"{field}\": {most}") == "accepted"
  message = complaint(given, "\"{field}\": {most + 1 + Int(excess)}")
  expect message.contains(field) and message.ends_with(" {limit}")
}

test "a deadline can be on the start or long after the weeks, but not before the start" {
  (field, place) = each((`"weeks"`, "deadline"), (`"desktops": 20`, "departments[1].deadline"))
  expect complaint(field, `"deadline": "2027-03-01", ` + field) == "accepted"
  expect complaint(field, `"deadline": "9999-12-31", ` + field) == "accepted"
  expect complaint(field, `"deadline": "2027-02-28", ` + field)
    == "\"{place}\": can't be before start"
}

test "a rush can begin on the start or long after the weeks, but not before the start" {
  (field, index) = each((`"wave_size": 30`, 0), (`"wave_size": 12`, 1))
  expect complaint(field, `"rush_from": "2027-03-01", ` + field) == "accepted"
  expect complaint(field, `"rush_from": "9999-12-31", ` + field) == "accepted"
  expect complaint(field, `"rush_from": "2027-02-28", ` + field)
    == "\"plans[{index}].rush_from\": can't be before start"
}

test "a field or a pilot's department can't be given twice" {
  expect complaint(`"counters": 4`, `"counters": 4, "blackouts": []`)
    == `"departments[0].blackouts": appears twice`
  expect complaint(`"Tax": 2`, `"Tax": 2, "Tax": 3`)
    == `"plans[1].pilot.desktops.*, line 16": appears twice`
}

test "a misspelled field is refused, so that a blackout can't be dropped unnoticed" {
  expect complaint("blackouts", "blackout")
    == `"departments[0]": line 11: blackout isn't allowed here. Did you mean blackouts?`
}

test "names have to be distinct, and to exist" {
  expect complaint(`"Parks"`, `"Tax"`) == `the department "Tax" is listed twice`
  expect complaint(`"name": "Till"`, `"name": "Mail"`) == `the application "Mail" is listed twice`
  expect complaint(`["Mail"]`, `["Mial"]`) == `department "Parks": there's no application "Mial"`
  expect complaint(`["Mail"]`, `["Mail", "Mail"]`)
    == `department "Parks": the application "Mail" is listed twice`
}

test "a plan has to fit the office" {
  expect complaint(`"Careful"`, `"Quick"`) == `the plan "Quick" is listed twice`
  expect complaint(`["Parks"]`, `["Zoo"]`) == `plan "Careful": there's no department "Zoo"`
  expect complaint(`"Tax": 2`, `"Zoo": 2`) == `plan "Careful": there's no department "Zoo"`
  expect complaint(`"Tax": 2`, `"Tax": 10`) == "accepted"
  expect complaint(`"Tax": 2`, `"Tax": 11`)
    == `plan "Careful": the pilot has more desktops than "Tax"`
  expect complaint(`"Tax": 2`, "") == `"plans[1].pilot": has no desktops`
}

test "a pause can't resume above its own limit" {
  rules = each(`"resume_at": 5`, `"resume_at": 5, "backlog_above": 4`)
  expect complaint(`"wave_size": 30`, `"wave_size": 30, "pause": {` + rules + `}`)
    == `"plans[0].pause": resume_at needs a backlog_above that's at least as large`
}

test "an office in which nothing could happen is refused" {
  expect complaint("2027-03-01", "9999-12-01") == "the weeks run past the year 9999"
  expect complaint(`"hours_per_day": 8`, `"hours_per_day": 1, "move_minutes": 61`)
    == "one move takes longer than the technicians have in a day"

  week_off = `["2027-03-01", "2027-03-02", "2027-03-03", "2027-03-04", "2027-03-05"]`
  expect complaint(`"weeks": 8`, `"weeks": 1, "holidays": ` + week_off)
    == "the weeks have no working day"
}

test "an office needs a department and a plan" {
  office = parse(town_json)
  expect parse(json.encode(Office { ..office, departments: [] })) fails Invalid {
    message: "there are no departments",
  }

  expect parse(json.encode(Office { ..office, plans: [] })) fails Invalid {
    message: "there are no plans",
  }
}

test "a valid office is accepted, and read as it was written" (seed: Int) {
  office = any_office(seed)
  expect parse(json.encode(office)) == office
}

test "a damaged file never causes a panic" (position: u16, new_byte: u8?) {
  var input = copy town_json.bytes
  index = Int(position) % input.size
  if new_byte is some(byte) { input[index] = byte } else { input.truncate(index) }
  _ = parse(input.utf8_lossy()) catch _ { return }
}
