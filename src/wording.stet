// How the reports write their numbers.
import time { Date }
import ./office { Office }

// The line with which `check` and `compare` begin.
pub fn overview(office: Office) -> Text {
  desktops = office.desktops().with_noun("desktop", "desktops")
  departments = office.departments.size.with_noun("department", "departments")
  applications = office.applications.size.with_noun("application", "applications")
  weeks = office.weeks.with_noun("week", "weeks")
  "{desktops}, {departments}, {applications}, {weeks} from {office.start}\n"
}

// Minutes as whole hours, to the nearest.
pub fn hours(minutes: Int) -> Text { ((minutes + 30) / 60).with_commas() }

pub fn finish(date: Date?) -> Text {
  if date is some(known) { "{known}" } else { "unfinished" }
}

pub fn share(runs: Int, all_runs: Int) -> Text {
  "{runs.with_commas()} of {all_runs.with_noun("run", "runs")}"
}

expect [29, 30, 60_000].map(minutes => hours(minutes)) == ["0", "1", "1,000"]
