// How far a plan has got, and so how many desktops it wants to move today. A pilot or a wave stays
// open until all its desktops have moved, however long the other rules hold them up, unless a rush
// takes its place.
import ./office { Office, Plan, max_desktops }

type Stage =
  | pilot(left_by_department: List<Size>)
  | resting(days_left: Size)
  | wave(left: Size)
  | rush

pub type Schedule {
  pub readonly plan: Plan,
  pub readonly order: List<Size>,  // The departments' positions, in the order that they move.
  stage: Stage,
}

pub fn Schedule.new(office: Office, plan: Plan) -> Schedule {
  var order = List.filled_by(office.departments.size, index => Size(index))
  order.sort_by(index => plan.order.find(office.departments[index].name) else plan.order.size)

  stage: Stage = if plan.pilot is some(pilot) {
    :pilot(office.departments.map(department => Size(pilot.desktops.get(department.name) else 0)))
  } else {
    :wave(plan.wave_size)
  }

  Schedule { plan, order, stage }
}

pub fn Schedule.is_in_pilot(self) -> Bool { @stage is :pilot(_) }

// Drops whatever is left of a pilot, a rest or a wave, for good.
pub fn Schedule.rush(edit self) { @stage = :rush }

// The most that this department may still move today.
pub fn Schedule.quota(self, department: Size) -> Size {
  match @stage {
    :pilot(left) => left[department]
    :resting(_) => 0
    :wave(left) => left
    :rush => max_desktops  // No department has more.
  }
}

pub fn Schedule.record_moves(edit self, department: Size, moves: Size) {
  require moves <= @quota(department)

  match edit @stage {
    :pilot(left) => left[department] -= moves
    :resting(_) | :rush => {}
    :wave(left) => left -= moves
  }
}

pub fn Schedule.end_day(edit self) {
  rest_days = match @stage {
    :pilot(left) if left.sum() == 0 => @plan.pilot?.watch_days else panic("the plan has a pilot")
    :resting(days_left) => days_left - 1
    :wave(0) => @plan.days_between_waves
    :pilot(_) | :wave(_) | :rush => return
  }

  @stage = if rest_days == 0 { :wave(@plan.wave_size) } else { :resting(rest_days) }
}
