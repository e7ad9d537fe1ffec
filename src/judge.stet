// Plays a run, and holds it to the office's and the departments' deadlines.
import ./day { Day }
import ./office { Deadline, Office, Plan }
import ./outcome { Outcome, misses }

// The whole office's outcome in one run, and how that run did against everyone's deadlines.
pub data JudgedRun {
  outcome: Outcome,
  is_late: Bool,                // It missed a deadline.
  is_met_with_rollbacks: Bool,  // It met one with desktops back on the old system.
}

// A judged run, with an outcome for each department or else for none.
pub data DetailedRun { office: JudgedRun, departments: List<Outcome> }

// The departments get outcomes if `by_department` is true, or if any of them has a deadline.
pub fn play(
  office: Office,
  plan: Plan,
  seed: Int,
  run: Int,
  by_department: Bool = false,
) -> DetailedRun {
  // A run is late just if the office or a department misses its own deadline.
  claim result.office.is_late
    == (misses(office.deadline, result.office.outcome.finish)
      or any i, department in office.departments {
        misses(department.deadline, result.departments.get(i)?.finish)
      })

  needs_departments = by_department or office.departments.any(each => each.deadline is not none)
  deadlines = office.deadlines()
  var watches = deadlines.map(deadline => Watch { deadline })
  (whole, departments) = outcome.play(office, plan, seed, run, needs_departments, day => {
    for edit watch in watches { watch.add(day) }
  })

  DetailedRun { office: JudgedRun(whole, departments, watches), departments }
}

fn JudgedRun.new(whole: Outcome, departments: [Outcome], watches: [Watch]) -> JudgedRun {
  JudgedRun {
    outcome: whole,
    is_late: watches.any(watch => not is_met(watch.deadline, whole, departments)),
    is_met_with_rollbacks: watches.any(watch => {
      watch.rolled_back > 0 and is_met(watch.deadline, whole, departments)
    }),
  }
}

// Whether the run finished, and missed no deadline.
pub fn JudgedRun.is_on_time(self) -> Bool { @outcome.finish is not none and not @is_late }

pub fn DetailedRun.meets(self, deadline: Deadline) -> Bool {
  is_met(deadline, @office.outcome, @departments)
}

fn is_met(deadline: Deadline, whole: Outcome, departments: [Outcome]) -> Bool {
  own = if deadline.department is some(index) { departments[index] } else { whole }
  own.finish is some(finish) and finish <= deadline.date
}

// A deadline, and its owner's rolled-back desktops at the last closing time up to its date.
type Watch { deadline: read Deadline, rolled_back: Int = 0 }

fn Watch.add(edit self, day: Day) {
  if day.date > @deadline.date { return }
  own = if @deadline.department is some(index) { day.departments[index] } else { day }
  @rolled_back = own.census.rolled_back
}
