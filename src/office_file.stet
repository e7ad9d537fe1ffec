// Reads the planners' file, and refuses one whose parts don't agree.
import json
import ./office { Office, Plan, max_desktops }

pub data Invalid { message: Text }

pub fn parse(text: Str) -> Office {
  office = json.decode_strict<Office>(text) catch e { fail Invalid { message: "{e}" } }
  check_calendar(office)
  check_technicians(office)
  check_departments(office)
  check_deadlines(office)
  check_plans(office)
  office
}

fn check_calendar(office: Office) {
  if office.last_date() is none { fail Invalid { message: "the weeks run past the year 9999" } }
  if office.working_days().is_empty() { fail Invalid { message: "the weeks have no working day" } }
}

fn check_technicians(office: Office) {
  if office.technicians.move_minutes > office.technicians.minutes_per_day() {
    fail Invalid { message: "one move takes longer than the technicians have in a day" }
  }
}

fn check_departments(office: Office) {
  if office.departments.is_empty() { fail Invalid { message: "there are no departments" } }
  if office.desktops() > max_desktops {
    fail Invalid { message: "the departments' desktops must add up to at most {max_desktops}" }
  }

  applications = distinct_names(office.applications.map(each => each.name), "application")
  for department in office.departments {
    check_list(
      "department \"{department.name}\"",
      department.applications,
      "application",
      applications,
    )
  }
}

fn check_deadlines(office: Office) {
  for deadline in office.deadlines() {
    if deadline.date >= office.start { continue }
    place = if deadline.department is some(index) { "departments[{index}]." } else { "" }
    fail Invalid { message: "\"{place}deadline\": can't be before start" }
  }
}

fn check_plans(office: Office) {
  departments = distinct_names(office.departments.map(each => each.name), "department")
  if office.plans.is_empty() { fail Invalid { message: "there are no plans" } }
  _ = distinct_names(office.plans.map(each => each.name), "plan")
  for index, plan in office.plans {
    check_plan(plan, office, departments)
    if plan.rush_from is some(date) and date < office.start {
      fail Invalid { message: "\"plans[{index}].rush_from\": can't be before start" }
    }
  }
}

fn check_plan(plan: Plan, office: Office, departments: Set<Text>) {
  owner = "plan \"{plan.name}\""
  check_list(owner, plan.order, "department", departments)
  pilot = plan.pilot else return
  check_list(owner, pilot.desktops.keys(), "department", departments)
  for department in office.departments {
    if pilot.desktops.get(department.name) is some(count) and count > department.desktops {
      fail Invalid { message: "{owner}: the pilot has more desktops than \"{department.name}\"" }
    }
  }
}

fn distinct_names(names: [Text], kind: Str) -> Set<Text> {
  var seen = Set<Text>()
  for name in names {
    if seen.has(name) {
      fail Invalid { message: "the {kind} \"{name}\" is listed twice" }
    }

    seen.add(name)
  }

  seen
}

// Checks that `owner` names only things that exist, and each of them once.
fn check_list(owner: Str, names: [Text], kind: Str, existing: Set<Text>) {
  _ = distinct_names(names, kind) catch e { fail Invalid { message: "{owner}: {e.message}" } }
  for name in names {
    if not existing.has(name) {
      fail Invalid { message: "{owner}: there's no {kind} \"{name}\"" }
    }
  }
}
