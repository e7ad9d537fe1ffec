// The report on one plan's dates, department by department, and on its deadlines.
import parallel
import time { Date }
import unicode
import ./comparison { Runs, Trial }
import ./judge { DetailedRun }
import ./office { Deadline, Office, Plan }
import ./outcome { Outcome }
import ./scoreboard
import ./wording

// A forecast keeps an outcome for each department in each run, and this many take about 1 GB.
pub const max_outcomes = 10_000_000

// It plays the same runs as the comparison does.
pub fn report(office: Office, plan: Plan, seed: Int, runs: Runs) -> Text {
  proved require office.departments.size * runs <= max_outcomes

  played = parallel.filled_by(runs, index => {
    judge.play(office, plan, seed, index + 1, by_department: true)
  })

  var rows: List<List<Text>> = [
    ["Department", "Ready by", "Typical finish", "Bad finish", "Hours lost"],
  ]
  for index, department in office.departments {
    rows.push(row(department.name, played.map(run => run.departments[index])))
  }

  whole = Trial { plan: plan.name, runs: played.map(run => run.office) }
  rows.push(row("Whole office", whole.outcomes()))

  var remarks = ""
  for deadline in office.deadlines() { remarks.add(deadline_line(deadline, played)) }
  remarks.add(scoreboard.warnings(whole))

  dates = unicode.format_table(rows, [:left, :left, :left, :left, :right])
  if remarks.is_empty() { dates } else { "{dates}\n{remarks}" }
}

fn row(name: Str, outcomes: [Outcome]) -> List<Text> {
  by_hours = comparison.percentile(outcomes, comparison.typical, run => run.minutes_lost)
  [
    name,
    if ready_by(outcomes) is some(date) { "{date}" } else { "none" },
    wording.finish(comparison.finish(outcomes, comparison.typical)),
    wording.finish(comparison.finish(outcomes, comparison.bad)),
    wording.hours(by_hours.minutes_lost),
  ]
}

// The latest of the runs' first moves in a wave that at most one run in ten precedes. A run with no
// such move is later than any date.
fn ready_by(outcomes: [Outcome]) -> Date? {
  dates = outcomes.filter_map(run => run.first_wave_move).sorted()
  dates.get(comparison.one_in_ten(outcomes.size))
}

fn deadline_line(deadline: Deadline, played: [DetailedRun]) -> Text {
  met = wording.share(played.count(run => run.meets(deadline)), played.size)
  var text = "The deadline for {deadline.owner}, {deadline.date}, is met in {met}."
  if played.find_where(run => not run.meets(deadline)) is some(index) {
    text.add(" The first miss is run {index + 1}.")
  }

  text + "\n"
}
