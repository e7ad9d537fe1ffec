// The help desk: its queue of work, and all that anyone in the office knows about the faults.
import ./office { Department, Name, Technicians }

pub data Fault { id: Int, application: Name, is_blocking: Bool, fix_minutes: Size, fix_days: Size }

// A desktop's place: its department's position in the office, and its own in the department.
pub data Seat { department: Size, desktop: Size }

type Task = ticket(Seat) | fix(days_to_release: Size)
type Job { fault_id: Int, task: Task, minutes_left: Size }

// A fix that the technicians have finished with, and that's waiting to reach the desktops.
type Release { fault_id: Int, days_left: Size }

pub type HelpDesk {
  pub readonly open_faults: List<Fault> = [],       // Those that are reported and not yet fixed.
  pub readonly days_since_new_fault: Size? = none,  // In working days.
  urgent: Deque<Job> = Deque(),                     // Work on blocking faults.
  routine: Deque<Job> = Deque(),
  releases: List<Release> = [],
}

// What a night's fixes did.
pub data Fixes { faults: List<Fault>, closed_tickets: List<Seat> }

pub fn Fault.affects(self, department: Department) -> Bool {
  department.applications.has(@application)
}

pub fn HelpDesk.new() -> HelpDesk { HelpDesk {} }

// The number of tickets that are waiting for an answer.
pub fn HelpDesk.backlog(self) -> Int {
  @urgent.count(job => job.task is :ticket(_)) + @routine.count(job => job.task is :ticket(_))
}

pub spec fn HelpDesk.minutes_queued(self) -> Int {
  @urgent.items().sum(job => job.minutes_left) + @routine.items().sum(job => job.minutes_left)
}

// Whether this fault is known and unfixed, and this desktop's ticket about it awaits an answer.
pub spec fn HelpDesk.has_ticket(self, seat: Seat, fault: Fault) -> Bool {
  @open_faults.has(fault)
    and if fault.is_blocking {
      holds_ticket(@urgent.items(), seat, fault.id)
    } else {
      holds_ticket(@routine.items(), seat, fault.id)
    }
}

spec fn holds_ticket(queue: [Job], seat: Seat, fault_id: Int) -> Bool {
  any job in queue { job.fault_id == fault_id and job.task == :ticket(seat) }
}

// Whether a known blocking fault is in an application that this department needs.
pub fn HelpDesk.blocks(self, department: Department) -> Bool {
  @open_faults.any(fault => fault.is_blocking and fault.affects(department))
}

// Opens a ticket. If the fault is news, work on its fix joins the queue behind that ticket.
pub fn HelpDesk.report(edit self, fault: Fault, seat: Seat, technicians: Technicians) {
  // A fault is known from its first ticket, and a report never makes the desk forget another.
  claim @open_faults
    == if (old @open_faults).has(fault) { old @open_faults } else { old @open_faults + [fault] }

  // The ticket is opened, and no other is lost.
  claim @has_ticket(seat, fault)
  claim every other: Seat, about: Fault {
    if (old self).has_ticket(other, about) { @has_ticket(other, about) }
  }

  minutes = if fault.is_blocking {
    technicians.rollback_minutes
  } else {
    technicians.ticket_minutes
  }

  edit queue = if fault.is_blocking { @urgent } else { @routine }
  queue.push_back(Job { fault_id: fault.id, task: :ticket(seat), minutes_left: minutes })
  if @open_faults.has(fault) { return }

  queue.push_back(Job {
    fault_id: fault.id,
    task: :fix(fault.fix_days),
    minutes_left: fault.fix_minutes,
  })

  @open_faults.push(fault)
  @days_since_new_fault = 0
}

// Drops the routine tickets of desktops that have since been blocked, and have an urgent one.
pub fn HelpDesk.drop_superseded(edit self, is_blocked: fn(Seat) -> Bool) {
  claim @open_faults == old @open_faults
  claim every seat: Seat, fault: Fault {
    if (old self).has_ticket(seat, fault) {
      @has_ticket(seat, fault) or (not fault.is_blocking and is_blocked(seat))
    }
  }

  @routine.retain(job => not (job.task is :ticket(seat) and is_blocked(seat)))
}

// Spends the minutes on urgent jobs and then routine ones, oldest first, and returns the tickets
// that were answered. A job that's left half done keeps its progress.
pub fn HelpDesk.work(edit self, minutes: Size) -> List<Seat> {
  // Answering tickets doesn't make a fault go away.
  claim @open_faults == old @open_faults

  // A ticket leaves the queue only by being answered.
  claim every seat: Seat, fault: Fault {
    if (old self).has_ticket(seat, fault) { @has_ticket(seat, fault) or result.has(seat) }
  }

  // It does no more work than it has minutes for, and is never idle while a job waits.
  claim @minutes_queued() == max((old self).minutes_queued() - minutes, 0)

  var answered = List<Seat>(), minutes_left = minutes
  loop {
    invariant @minutes_queued() - minutes_left == (old self).minutes_queued() - minutes

    edit queue = if @urgent.is_empty() { @routine } else { @urgent }
    var job = queue.pop_front() else return answered
    if job.minutes_left > minutes_left {
      job.minutes_left -= minutes_left
      queue.push_front(job)
      return answered
    }

    minutes_left -= job.minutes_left
    match job.task {
      :ticket(seat) => answered.push(seat)
      :fix(days_left) => @releases.push(Release { fault_id: job.fault_id, days_left })
    }
  }
}

// Whether this fault's fix reaches the desktops tonight.
pub fn HelpDesk.is_fix_due(self, fault_id: Int) -> Bool {
  @releases.any(release => release.fault_id == fault_id and release.days_left == 0)
}

// Ends a working day. The fixes that are due go out to everyone, and close their faults' tickets.
pub fn HelpDesk.end_day(edit self) -> Fixes {
  // A fault stays open until the night when its fix is due, and no longer.
  claim every fault in old @open_faults {
    @open_faults.has(fault) == not (old self).is_fix_due(fault.id)
      and result.faults.has(fault) == (old self).is_fix_due(fault.id)
  }

  // A ticket is still open for a known fault in the morning, unless the result says that it's
  // closed.
  claim every seat: Seat, fault: Fault {
    if (old self).has_ticket(seat, fault) {
      @has_ticket(seat, fault) or result.closed_tickets.has(seat)
    }
  }

  if edit @days_since_new_fault is some(days) { days += 1 }
  faults = @open_faults.filter(fault => @is_fix_due(fault.id))
  @open_faults = @open_faults.filter(fault => not @is_fix_due(fault.id))
  @releases.retain(release => release.days_left > 0)
  for edit release in @releases { release.days_left -= 1 }

  var closed_tickets = List<Seat>()
  for done, fault in faults {
    invariant accounts_for(
      old @urgent.items(),
      @urgent.items(),
      closed_tickets,
      faults[..done],
      true,
    )
    invariant accounts_for(
      old @routine.items(),
      @routine.items(),
      closed_tickets,
      faults[..done],
      false,
    )

    edit queue = if fault.is_blocking { @urgent } else { @routine }
    closed_tickets.append(close_tickets(edit queue, fault.id))
  }

  Fixes { faults, closed_tickets }
}

// Of the tickets in the queue for blocking faults, or the one for minor faults, those about the
// fixed faults have been closed, and the rest are still queued.
spec fn accounts_for(
  before: [Job],
  after: [Job],
  closed: [Seat],
  fixed: [Fault],
  is_blocking: Bool,
) -> Bool {
  every job in before {
    is_fixed = fixed.any(fault => fault.id == job.fault_id and fault.is_blocking == is_blocking)
    if job.task is :ticket(seat) {
      if is_fixed { closed.has(seat) } else { after.has(job) }
    }
  }
}

// Takes a fixed fault's jobs off the queue, and returns the seats of its tickets.
fn close_tickets(edit queue: Deque<Job>, fault_id: Int) -> List<Seat> {
  claim every job in old queue.items() {
    if job.fault_id != fault_id {
      queue.items().has(job)
    } else if job.task is :ticket(seat) {
      result.has(seat)
    }
  }

  var closed = List<Seat>()
  for job in queue {
    if job.fault_id == fault_id and job.task is :ticket(seat) { closed.push(seat) }
  }

  queue.retain(job => job.fault_id != fault_id)
  closed
}
