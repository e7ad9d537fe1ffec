// The report on one plan's dates, department by department, and on its deadlines.
import parallel
import time { Date }
import unicode
import ./comparison { Measure, Runs, Trial }
import ./office { Deadline, Office, Plan }
import ./outcome { Outcomes }
import ./scoreboard
import ./wording

// A forecast keeps an outcome for each department in each run, and this many take about 1 GB.
pub const max_outcomes = 10_000_000

// It plays the same runs as the comparison does.
pub fn report(office: Office, plan: Plan, seed: Int, runs: Runs) -> Text {
  proved require office.departments.size * runs <= max_outcomes

  played = parallel.filled_by(runs, index => {
    outcome.play(office, plan, seed, index + 1, by_department: true)
  })

  var rows: List<List<Text>> = [
    ["Department", "Ready by", "Typical finish", "Bad finish", "Hours lost"],
  ]
  for index, department in office.departments {
    own = Trial { plan: plan.name, outcomes: played.map(run => run.departments[index]) }
    rows.push(row(department.name, own))
  }

  whole = Trial { plan: plan.name, outcomes: played.map(run => run.office) }
  rows.push(row("Whole office", whole))

  var remarks = ""
  for deadline in office.deadlines() { remarks.add(deadline_line(deadline, played)) }
  remarks.add(scoreboard.warnings(whole))

  dates = unicode.format_table(rows, [:left, :left, :left, :left, :right])
  if remarks.is_empty() { dates } else { "{dates}\n{remarks}" }
}

fn row(name: Str, trial: Trial) -> List<Text> {
  [
    name,
    if ready_by(trial) is some(date) { "{date}" } else { "none" },
    wording.finish(trial.finish(comparison.typical)),
    wording.finish(trial.finish(comparison.bad)),
    wording.hours(trial.percentile(comparison.typical, run => run.minutes_lost).minutes_lost),
  ]
}

// The latest of the runs' first moves in a wave that at most one run in ten precedes. A run with no
// such move is later than any date.
fn ready_by(trial: Trial) -> Date? {
  trial.outcomes.filter_map(run => run.first_wave_move).sorted().get(trial.outcomes.size / 10)
}

fn deadline_line(deadline: Deadline, played: [Outcomes]) -> Text {
  met = wording.share(played.count(run => run.meets(deadline)), played.size)
  var text = "The deadline for {deadline.owner}, {deadline.date}, is met in {met}."
  if played.find_where(run => not run.meets(deadline)) is some(index) {
    text.add(" The first miss is run {index + 1}.")
  }

  text + "\n"
}
