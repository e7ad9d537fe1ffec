// What `check` prints, and that no other command prints its warnings.
import json
import server/scenarios
import ../main { expect_output, output_of }
import ../office { Office }
import ../samples { any_office, march, town_json }
import ../wording
import ./offices { close_deadlines_json, rushes_json, stray_blackouts_json }

test "check says what's in a file" with scenarios {
  expected = "30 desktops, 2 departments, 2 applications, 8 weeks from 2027-03-01\n"
  expect_output(town_json, "check office.json", expected)
}

test "check warns of each blackout that's outside the weeks" with scenarios {
  expected = """
    1,000,000 desktops, 2 departments, 0 applications, 2 weeks from 2027-03-01
    Warning: the blackout in Revenue from 2027-03-15 to 2027-03-19 is outside the weeks.
    Warning: the blackout in Revenue from 2027-02-22 to 2027-02-28 is outside the weeks.
    Warning: the blackout in Elections from 2026-03-02 to 2026-03-12 is outside the weeks.
    Warning: the holiday 2026-12-25 is outside the weeks.

    """
  expect_output(stray_blackouts_json, "check office.json", expected)
}

test "check warns of each deadline that too few working days follow" with scenarios {
  expected = """
    25 desktops, 3 departments, 0 applications, 4 weeks from 2027-03-01
    Warning: the blackout in IT from 2026-03-02 to 2026-03-12 is outside the weeks.
    Warning: the weeks end too soon to judge the deadline for Elections.
    Warning: the weeks end too soon to judge the deadline for the office.

    """
  expect_output(close_deadlines_json, "check office.json", expected)
}

test "check warns of an application that no department lists" with scenarios {
  expected = """
    30 desktops, 2 departments, 2 applications, 8 weeks from 2027-03-01
    Warning: no department uses Till.

    """
  expect_output(town_json.replace(`["Mail", "Till"]`, `["Mail"]`), "check office.json", expected)
}

// The weeks are March 1 to 14.
const slips_json = `
  {
    "start": "2027-03-01",
    "weeks": 2,
    "holidays": ["2027-03-15", "2027-03-14", "2026-03-05", "2027-03-01", "2027-02-28", "2026-03-05"],
    "deadline": "2027-03-10",
    "technicians": {"hours_per_day": 8},
    "applications": [
      {"name": "Maps", "expected_faults": 0, "blocking_percent": 10, "daily_hit_percent": 2},
      {"name": "Mail", "expected_faults": 1, "blocking_percent": 10, "daily_hit_percent": 2},
      {"name": "Casework", "expected_faults": 4, "blocking_percent": 10, "daily_hit_percent": 2}
    ],
    "departments": [
      {"name": "Revenue", "desktops": 10, "applications": [],
       "blackouts": [{"from": "2026-03-02", "to": "2026-03-12"}]},
      {"name": "Benefits", "desktops": 5, "applications": ["Mail"]}
    ],
    "plans": [{"name": "Steady", "wave_size": 5}]
  }
  `

test "check warns once of each holiday outside the weeks, between deadlines and applications"
    with scenarios {
  expected = """
    15 desktops, 2 departments, 3 applications, 2 weeks from 2027-03-01
    Warning: the blackout in Revenue from 2026-03-02 to 2026-03-12 is outside the weeks.
    Warning: the weeks end too soon to judge the deadline for the office.
    Warning: the holiday 2027-03-15 is outside the weeks.
    Warning: the holiday 2026-03-05 is outside the weeks.
    Warning: the holiday 2027-02-28 is outside the weeks.
    Warning: no department uses Maps.
    Warning: no department uses Casework.

    """
  expect_output(slips_json, "check office.json", expected)
}

test "check doesn't warn of a rush that's after the weeks" with scenarios {
  expected = "40 desktops, 2 departments, 1 application, 20 weeks from 2027-03-01\n"
  expect_output(rushes_json, "check office.json", expected)
}

test "check names each blackout, holiday and application that plays no part, and no other" (
  seed: Int,
  start: u8,
) with scenarios {
  // The blackouts are in March, and the weeks can start from four weeks before it to just after it.
  first = march(1).plus_days(Int(start) % 64 - 28) else panic("that's in 2027")
  var office = Office { ..any_office(seed), start: first }
  dates = List.filled_by(7 * office.weeks, index => first.plus_days(index))

  // The drawn holidays come twice, around those on each side of the weeks' two ends.
  edges = [dates.size, dates.size - 1, 0, -1].filter_map(days => first.plus_days(days))
  office.holidays = office.holidays + edges + office.holidays.reversed()

  var expected = wording.overview(office)
  for department in office.departments {
    for each in department.blackouts {
      if each.from.through(each.to).any(date => dates.has(date)) { continue }
      expected.add("Warning: the blackout in {department.name} from {each.from} to {each.to} ")
      expected.add("is outside the weeks.\n")
    }
  }

  for index, holiday in office.holidays {
    if dates.has(holiday) or office.holidays[..index].has(holiday) { continue }
    expected.add("Warning: the holiday {holiday} is outside the weeks.\n")
  }

  for application in office.applications {
    desktops = office.departments.sum(department => {
      if department.applications.has(application.name) { Int(department.desktops) } else { 0 }
    })

    if desktops == 0 {
      expected.add("Warning: no department uses {application.name}.\n")
    }
  }

  expect_output(json.encode(office), "check office.json", expected)
}

test "compare and play don't warn of blackouts" with scenarios {
  command = each("compare office.json --runs 1", "play office.json --plan Steady")
  expect not output_of(stray_blackouts_json.replace("999990", "10"), command).contains("Warning")
}

test "no other command prints check's warnings" with scenarios {
  command = each("compare", "forecast --plan Steady", "play --plan Steady")
  expect not output_of(slips_json, "{command} office.json").contains("Warning")
}
