// The report on a single run: its weeks, its faults and how it ended.
import unicode
import ./day { Day }
import ./fleet { Census, Hold }
import ./office { Positive }
import ./outcome { Outcome }
import ./pause { Pause }
import ./rollout { Run }
import ./wording

const bar_width = 20

pub fn report(run: Run, settle_days: Positive) -> Text {
  [week_table(run.days), fault_table(run.days), ending(Outcome.of(run, settle_days))].join("\n")
}

fn week_table(days: [Day]) -> Text {
  var rows: List<List<Text>> = [
    [
      "Week of", "On the new system", "", "Moves", "Rollbacks", "Peak backlog", "Hours lost",
      "Notes",
    ],
  ]
  for week in days.chunks_by(day => day.date.monday()) {
    census = week[week.size - 1].census
    rows.push([
      "{week[0].date.monday()}",
      progress_bar(census),
      census.on_new_system().with_commas(),
      week.sum(day => day.census.moving).with_commas(),
      week.sum(day => day.rollbacks).with_commas(),
      (week.map(day => day.backlog).max() else panic("a week has a day")).with_commas(),
      wording.hours(week.sum(day => day.minutes_lost)),
      notes(week),
    ])
  }

  unicode.format_table(rows, [:left, :left, :right, :right, :right, :right, :right])
}

// It rounds down, so the bar is full only when every desktop is across.
fn progress_bar(census: Census) -> Text {
  moved = census.on_new_system()
  filled = moved * bar_width / (moved + census.waiting + census.rolled_back)
  "█".repeat(filled) + "·".repeat(bar_width - filled)
}

fn notes(week: [Day]) -> Text {
  var remarks = List<Text>()
  rushed = week.count(day => day.is_rush and day.census.moving > 0)
  if rushed > 0 { remarks.push("rushed {rushed}d") }

  for pause in Pause.all {
    days = week.count(day => day.pause == pause)
    if days > 0 { remarks.push("paused {days}d for {pause.reason}") }
  }

  for hold in Hold.all {
    days = week.count(day => day.holds.has(hold))
    if days > 0 { remarks.push("held {days}d for {hold.reason}") }
  }

  limited = week.count(day => day.is_limited_by_counters)
  if limited > 0 { remarks.push("limited {limited}d by counters") }

  short = Set.of(week.flat_map(day => copy day.short_counters)).keys()
  if not short.is_empty() { remarks.push("counters short in {short.join(", ")}") }
  remarks.join("; ")
}

fn fault_table(days: [Day]) -> Text {
  fixed_on = Map.of_pairs(days.flat_map(day => day.fixed.map(fault => (fault.id, day.date))))
  var rows: List<List<Text>> = [["Reported", "Fixed", "Fault", "Application"]]
  for day in days {
    for fault in day.discovered {
      fixed = if fixed_on.get(fault.id) is some(date) { "{date}" } else { "still open" }
      rows.push([
        "{day.date}",
        fixed,
        if fault.is_blocking { "blocking" } else { "minor" },
        fault.application,
      ])
    }
  }

  if rows.size == 1 { "No faults were reported.\n" } else { unicode.format_table(rows, []) }
}

fn ending(outcome: Outcome) -> Text {
  rows: List<List<Text>> = [
    ["Finish", wording.finish(outcome.finish)],
    ["Peak backlog", outcome.peak_backlog.with_commas()],
    ["Staff hours lost", wording.hours(outcome.minutes_lost)],
  ]

  var text = unicode.format_table(rows, [])
  if outcome.is_provisional {
    text.add("\nFaults were left to fix, so more weeks could change these figures.\n")
  }

  text
}
