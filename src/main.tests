// Helpers that run the real main on a simulated machine, and the tests that span several commands.
// Those of a single command are in commands/.
import json
import time { Date }
import server/scenarios { CommandResult, run_command }
import ./commands/offices { final_friday_json }
import ./fleet { Census }
import ./office { Weeks }
import ./outcome { Outcome }
import ./samples { any_office, any_office_with_late_rollbacks, any_rushed_office, faulty_town }

// Runs a command on a machine whose office.json holds this text.
fn run_with(office: Str, command: Str) -> CommandResult {
  var ended = CommandResult {}
  scenarios.run(main, autostart: false, files: [("office.json", office)], () => {
    ended = run_command(command)
  })

  ended
}

// Returns what a command prints, and expects it to succeed.
pub fn output_of(office: Str, command: Str) -> Text {
  ended = run_with(office, command)
  expect (ended.exit_code, ended.stderr) == (0, "")
  ended.stdout
}

pub fn expect_output(office: Str, command: Str, expected: Str) {
  expect output_of(office, command) == expected
}

// Returns a command's complaint, and expects it to exit with 2 and to print nothing else.
pub fn refusal_of(office: Str, command: Str) -> Text {
  ended = run_with(office, command)
  expect (ended.exit_code, ended.stdout) == (2, "")
  ended.stderr
}

pub fn expect_refusal(office: Str, command: Str, message: Str) {
  expect refusal_of(office, command) == "waves: {message}\n"
}

test "the seed and the run choose the faults that play and compare meet" with scenarios {
  office = faulty_town()
  played = timeline.report(rollout.play(office, office.plans[1], 7, 2), 20)
  compared = scoreboard.report(comparison.try_plans(office, 7, 2))
  file = json.encode(office)
  expect output_of(file, "play office.json --plan Careful --seed 7 --run 2").ends_with(played)
  expect output_of(file, "compare office.json --seed 7 --runs 2").ends_with(compared)
}

test "a plan that looks cheap because the weeks end before its faults show is pointed out"
    with scenarios {
  expect output_of(final_friday_json, "compare office.json --runs 3").ends_with(
    "\nFewest hours lost  Steady  best or tied in 3 of 3 runs\n"
      + "Last minute didn't finish in 3 of 3 runs, so it isn't ranked.\n"
  )
  expect output_of(final_friday_json, "play office.json --plan 'Last minute'")
    .ends_with("Finish            unfinished\nPeak backlog      0\nStaff hours lost  210\n")

  longer = final_friday_json.replace(`"weeks": 8`, `"weeks": 20`)
  expect output_of(longer, "compare office.json --runs 3")
    .ends_with("\nFewest hours lost  Steady  best or tied in 3 of 3 runs\n")
}

test "a run that settled with faults left is ranked, with a warning" with scenarios {
  office = final_friday_json.replace(`"weeks": 8`, `"weeks": 9, "settle_days": 5`)
  expect output_of(office, "compare office.json --runs 3").ends_with(
    "of 3 runs\nLast minute finished with faults left to fix in 3 of 3 runs, "
      + "so more weeks could change its figures.\n"
  )
  expect output_of(office, "play office.json --plan 'Last minute'")
    .ends_with("\n\nFaults were left to fix, so more weeks could change these figures.\n")
}

// For each deadline that this run meets, its date and its owner's desktops as they then stood. The
// days are the ones that play shows.
fn desktops_at_met_deadlines(office: Office, seed: Int, run: Int) -> List<(Date, Census)> {
  plan = office.plans[0]
  var promises = List.filled_by(office.departments.size, index => {
    (office.departments[index].deadline, rollout.play_department(office, plan, seed, run, index))
  })

  promises.push((office.deadline, rollout.play(office, plan, seed, run)))
  promises.filter_map(((deadline, played)) => {
    date = try deadline
    if (try Outcome.of(played, office.settle_days).finish) > date { return none }
    (date, (try played.days.last_where(day => day.date <= date)).census)
  })
}

// Returns what it found at the met deadlines of all the runs.
fn expect_rollbacks_are_told(office: Office, seed: Int) -> List<(Date, Census)> {
  runs = List.filled_by(6, index => desktops_at_met_deadlines(office, seed, index + 1))
  misleading = runs.map(met => met.any(((_, census)) => census.rolled_back > 0))
  var expected = List<Text>()
  if misleading.find(true) is some(first) {
    expected.push(
      "First met a deadline with desktops back on the old system in "
        + "{misleading.count(each => each)} of 6 runs. The first is run {first + 1}."
    )
  }

  for report in [
    compare(office, Compare { seed, runs: 6 }),
    forecast_plan(office, Forecast { plan: "First", seed, runs: 6 }),
  ] {
    expect report.lines().filter(line => line.starts_with("First met")).join("\n")
      == expected.join("\n")
  }

  runs.flat_map(met => copy met)
}

test "the reports count just the runs that meet a deadline with desktops rolled back" (seed: Int) {
  _ = expect_rollbacks_are_told(any_office_with_late_rollbacks(seed), seed)
}

test "a deadline on a day off or after the weeks counts, and a blocked or moving desktop doesn't" {
  set_time_limit(120s)
  var kinds = Set<Text>()
  for seed in 0..150 {
    office = any_office_with_late_rollbacks(seed)
    for (date, census) in expect_rollbacks_are_told(office, seed) {
      if census.rolled_back == 0 {
        if census.blocked > 0 { kinds.add("blocked") }
        if census.moving > 0 { kinds.add("moving") }
      } else if office.last_date() is some(last) and date > last {
        kinds.add("after the weeks")
      } else {
        kinds.add(if office.working_days().has(date) { "working day" } else { "day off" })
      }
    }
  }

  expect kinds.keys().sorted() == ["after the weeks", "blocked", "day off", "moving", "working day"]
}

// What compare and play say about an office's first plan.
fn reports(office: Office, weeks: Weeks, seed: Int) -> List<Text> {
  alone = Office { ..office, weeks, plans: [office.plans[0]] }
  [
    scoreboard.report(comparison.try_plans(alone, seed, 1)),
    timeline.report(rollout.play(alone, alone.plans[0], seed, 1), alone.settle_days),
  ]
}

fn has_warning(report: Str) -> Bool {
  report.contains("unfinished") or report.contains("more weeks could change")
}

// The week table is left out, since it may gain a quiet week.
fn figures(report: Str) -> Str { report.cut_text("\n\n").1 else panic("a report has parts") }

// Returns how many rolled-back desktops were still to move again when the weeks ended.
fn expect_figures_hold(office: Office, seed: Int) -> Int {
  run = rollout.play(office, office.plans[0], seed, 1)
  moves_left = run.days[run.days.size - 1].census.rolled_back

  // Even the rarest fault is met about once in 400 days, so 2,500 weeks see every one fixed.
  in_full = reports(office, 2500, seed)
  for index, report in reports(office, office.weeks, seed) {
    expect not has_warning(in_full[index])
    if has_warning(report) { continue }
    if moves_left == 0 {
      expect figures(report) == figures(in_full[index])
    } else {
      expect_only_moves_added(office, seed, Outcome.of(run, office.settle_days), moves_left)
    }
  }

  moves_left
}

// More weeks add only the time that these moves take, and any days on which they're paused. If the
// pilot made all the others, they're the first in a wave.
fn expect_only_moves_added(office: Office, seed: Int, so_far: Outcome, moves: Int) {
  run = rollout.play(Office { ..office, weeks: 2500 }, office.plans[0], seed, 1)
  in_full = Outcome.of(run, office.settle_days)
  expect in_full == Outcome {
    ..so_far,
    first_wave_move: so_far.first_wave_move
      else run.days.first_where(day => {
        day.census.moving > 0 and office.last_date() is some(last) and day.date > last
      })?.date,
    minutes_lost: so_far.minutes_lost + moves * office.staff_minutes_lost.moving,
    paused_days: so_far.paused_days + run.days.count(day => {
      day.pause is not none and office.last_date() is some(last) and day.date > last
    }),
  }
}

test "figures that come with no warning are the same with more weeks, apart from second moves" (
  seed: Int,
) {
  _ = expect_figures_hold(each(any_office(seed), any_rushed_office(seed)), seed)
}

test "a run can settle, have every fault fixed, and end with a second move still to make" {
  seed = each(2000, 2487, 2728)
  expect expect_figures_hold(any_office(seed), seed) > 0
}
