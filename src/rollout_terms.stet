// The terms in which rollout's claims are worded, and lemmas about them. None of this is built.
part of rollout

spec fn must_stay(fleet: Fleet, date: Date, desk: HelpDesk) -> Bool {
  needs = fleet.department.applications
  (any blackout in fleet.department.blackouts { blackout.from <= date and date <= blackout.to })
    or (any fault in desk.open_faults { fault.is_blocking and needs.has(fault.application) })
}

// The fleets and the hidden faults were both made for this office.
spec fn is_set_in(fleets: [Fleet], world: World, office: Office) -> Bool {
  world.is_for(office)
    and fleets.size == office.departments.size
    and every i, fleet in fleets { fleet.department == office.departments[i] }
}

spec fn all_reported(fleets: [Fleet], desk: HelpDesk) -> Bool {
  every seat: Seat { is_reported(fleets, desk, seat) }
}

spec fn all_reported_except(fleets: [Fleet], desk: HelpDesk, seats: [Seat]) -> Bool {
  every seat: Seat { is_reported(fleets, desk, seat) or seats.has(seat) }
}

// If the desktop is slowed or blocked, it has a ticket for a known fault of that kind, in an
// application that it needs.
spec fn is_reported(fleets: [Fleet], desk: HelpDesk, seat: Seat) -> Bool {
  state = state_at(fleets, seat)
  if state is :slowed | :blocked {
    any fault in desk.open_faults {
      desk.has_ticket(seat, fault)
        and fault.is_blocking == (state == :blocked)
        and fleets[seat.department].department.applications.has(fault.application)
    }
  } else {
    true
  }
}

proof fn blocked_must_stay(fleets: [Fleet], desk: HelpDesk, department: Size, date: Date) {
  require all_reported(fleets, desk), department < fleets.size
  claim if fleets[department].states.has(:blocked) { must_stay(fleets[department], date, desk) }

  if fleets[department].states.find(:blocked) is some(desktop) {
    prove is_reported(fleets, desk, Seat { department, desktop })
  }
}

spec fn state_at(fleets: [Fleet], seat: Seat) -> State? {
  (try fleets.get(seat.department)).states.get(seat.desktop)
}

spec fn wants_to_move(fleets: [Fleet], schedule: Schedule) -> Bool {
  any department in schedule.order {
    schedule.quota(department) > 0
      and any state in fleets[department].states { state is :waiting | :rolled_back }
  }
}

spec fn moving(fleets: [Fleet]) -> Int { fleets.sum(fleet => fleet.count(:moving)) }

spec fn same_moves(before: [Fleet], after: [Fleet]) -> Bool {
  before.size == after.size
    and every i, fleet in before { after[i].count(:moving) == fleet.count(:moving) }
}

spec fn same_departments(before: [Fleet], after: [Fleet]) -> Bool {
  before.size == after.size and every i, fleet in before { after[i].department == fleet.department }
}

spec fn no_migrations(before: [Fleet], after: [Fleet]) -> Bool {
  same_departments(before, after)
    and every i, fleet in before { nothing_migrated(fleet.states, after[i].states) }
}

// Whether someone whose desktop is in this state would notice the fault.
spec fn notices(state: State?, fault: Fault) -> Bool {
  state == :migrated or (state == :slowed and fault.is_blocking)
}

// If the hit is noticed, its desktop has a ticket for it, or for another of the day's hits that's
// at least as bad.
spec fn is_heard(hit: Hit, hits: [Hit], fleets: [Fleet], desk: HelpDesk, world: World) -> Bool {
  not notices(state_at(fleets, hit.seat), world.fault(hit.fault_id)) or any other in hits {
    other.seat == hit.seat
      and desk.has_ticket(hit.seat, world.fault(other.fault_id))
      and (world.fault(other.fault_id).is_blocking or not world.fault(hit.fault_id).is_blocking)
  }
}

spec fn was_met(fault: Fault, hits: [Hit], fleets: [Fleet], world: World) -> Bool {
  any hit in hits {
    world.fault(hit.fault_id) == fault and notices(state_at(fleets, hit.seat), fault)
  }
}

// What's usable once the moves have started is left in use, in each department.
proof fn moves_leave_the_rest_in_use(morning: [Fleet], started: [Fleet], night: [Fleet]) {
  require morning.size == started.size, no_migrations(started, night)
  require every i, before in morning { only_moves_started(before.states, started[i].states) }
  claim every i, before in morning {
    left_in_use(before.states, night[i].states) >= started[i].usable()
  } by {
    // No usable desktop migrates after the morning, so each is among those left in use.
    usable_is_left_in_use(before.states, started[i].states, night[i].states)
  }
}
