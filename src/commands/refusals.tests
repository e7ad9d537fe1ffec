// Files and options that the commands refuse.
import json
import server/scenarios
import ../main { expect_refusal, output_of, refusal_of }
import ../office { Department, Office, Plan }
import ../samples { town, town_json }
import ./offices { close_deadlines_json, own_minutes_json, stray_blackouts_json, two_holds_json }

test "a missing or invalid file exits with 2" with scenarios {
  expect_refusal(town_json, "check x", "x: no such file or folder")
  expect_refusal("[]", "check office.json", "office.json: must be an object")
}

test "a deadline before the start exits with 2" with scenarios {
  office = close_deadlines_json.replace("2027-03-19", "2027-02-28")
  message = `office.json: "departments[1].deadline": can't be before start`
  expect_refusal(office, "check office.json", message)
}

test "a rush before the start exits with 2" with scenarios {
  office = `
    {
      "start": "2027-03-01",
      "weeks": 10,
      "technicians": {"hours_per_day": 4},
      "applications": [],
      "departments": [{"name": "Revenue", "desktops": 20, "applications": []}],
      "plans": [{"name": "Steady", "wave_size": 5, "rush_from": "2027-02-28"}]
    }
    `
  message = `office.json: "plans[0].rush_from": can't be before start`
  expect_refusal(office, "check office.json", message)
}

test "more than a million desktops exit with 2" with scenarios {
  office = stray_blackouts_json.replace(`"desktops": 10,`, `"desktops": 11,`)
  message = "office.json: the departments' desktops must add up to at most 1000000"
  expect_refusal(office, "check office.json", message)
}

test "more than 1,440 minutes lost in a day exit with 2" with scenarios {
  message = `office.json: "staff_minutes_lost.blocked": must be 0 to 1440`
  expect_refusal(own_minutes_json.replace("1440", "1441"), "check office.json", message)
}

test "an unknown plan exits with 2, and lists the plans" with scenarios {
  message = `there's no plan "Slow". The plans are "Quick", "Careful"`
  expect_refusal(town_json, "play office.json --plan Slow", message)
}

test "an unknown department exits with 2, and lists the departments" with scenarios {
  (office, options, message) = each(
    (town_json, "--plan Quick --department Zoo", `"Zoo". The departments are "Tax", "Parks"`),
    (
      two_holds_json,
      "--plan Steady --department Parks",
      `"Parks". The departments are "Elections", "Revenue"`,
    ),
  )
  expect_refusal(office, "play office.json {options}", "there's no department {message}")
}

test "a comparison of no runs exits with 2" with scenarios {
  _ = refusal_of(town_json, "compare office.json --runs 0")
}

test "more than 100,000 runs exit with 2" with scenarios {
  message = refusal_of(town_json, "compare office.json --runs {each("100001", "4294967295")}")
  expect message.contains("--runs") and message.contains("1 to 100000")
}

test "forecast has compare's defaults and limits, and needs one of the plans" with scenarios {
  expect output_of(town_json, "forecast office.json --plan Quick")
    .starts_with("Quick: 200 runs of seed 1\n")
  for options in [
    "--runs 1",
    "--plan Slow",
    "--plan Quick --runs 0",
    "--plan Quick --runs 100001",
  ] {
    _ = refusal_of(town_json, "forecast office.json {options}")
  }
}

// Each department has one desktop.
fn office_with_departments(count: Int) -> Office {
  Office {
    ..town(),
    weeks: 1,
    applications: [],
    departments: List.filled_by(count, index => {
      Department { name: "D{index + 1}", desktops: 1, applications: [] }
    }),
    plans: [Plan { name: "Quick", wave_size: 101 }],
  }
}

test "forecast refuses more runs than its departments leave room for" with scenarios {
  (departments, runs, most) =
    each((101, 99_010, 99_009), (1000, 10_001, 10_000), (1000, 100_000, 10_000))
  expect_refusal(
    json.encode(office_with_departments(departments)),
    "forecast office.json --plan Quick --runs {runs}",
    "--runs must be at most {most} for a forecast of this many departments",
  )
}
