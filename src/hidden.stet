// The faults that really exist in one run. Nobody in the office sees this module's state: a fault
// comes to light only when someone meets it.
//
// No draw depends on the plan. Each fault picks the desktops that would meet it each day, moved or
// not, so every plan faces the same faults and the same luck.
import random { Rng }
import ./help_desk { Fault, Seat }
import ./office { Application, Department, Office }

// A fault's chance as it was drawn, which can be above 1.
type DrawnChance = F64 where it >= 0.0

type HiddenFault {
  fault: Fault,
  departments: List<Size>,  // Those that use its application.
  daily_chance: DrawnChance,
  is_fixed: Bool = false,
  rng: Rng,
  misses_left: F64,  // The desktop-days that will pass before the next hit.
}

// A fault's id is its position in the list.
pub type World { faults: List<HiddenFault> }
  // Staff meet the faults in this order, and may report only the first that they meet.
  claim every later, hidden in @faults {
    every earlier in 0..later { @faults[earlier].daily_chance >= hidden.daily_chance }
  }

pub data Hit { fault_id: Int, seat: Seat }

// Each fault can be met only in the office's departments that use its application.
pub spec fn World.is_for(self, office: Office) -> Bool {
  every id, hidden in @faults {
    hidden.fault.id == id and every department in hidden.departments {
      is_user(office, department, hidden.fault.application)
    }
  }
}

pub spec fn World.can_hit(self, hit: Hit, office: Office) -> Bool {
  0 <= hit.fault_id < @faults.size
    and is_user(office, hit.seat.department, @faults[hit.fault_id].fault.application)
}

spec fn is_user(office: Office, department: Int, application: Text) -> Bool {
  0 <= department < office.departments.size
    and office.departments[department].applications.has(application)
}

pub fn World.new(office: Office, seed: Int, run: Int) -> World {
  claim result.is_for(office)

  var faults = List<HiddenFault>(), run_rng = random.stream(seed, run)
  for application in office.applications {
    // With its own generator, changing one application's guesses leaves the others' faults alone.
    var rng = random.new(run_rng.next())
    departments = users_of(application, office)
    if departments.is_empty() or application.daily_hit_percent == 0.0 { continue }
    for _ in 0..poisson(edit rng, application.expected_faults) {
      faults.push(draw_fault(application, departments, random.new(rng.next())))
    }
  }

  // This goes by the uncapped chance, or the file's order would decide among the certain faults.
  faults.sort_with((first, second) => first.daily_chance > second.daily_chance)
  prove every hidden in faults {
    every department in hidden.departments { is_user(office, department, hidden.fault.application) }
  }

  for id, edit hidden in faults { hidden.fault.id = id }
  World { faults }
}

fn users_of(application: Application, office: Office) -> List<Size> {
  claim every department in result { is_user(office, department, application.name) }

  var users = List<Size>()
  for index, department in office.departments {
    if department.applications.has(application.name) { users.push(index) }
  }

  users
}

// The planners' numbers are guesses. A fault is met from a quarter to four times as often as they
// say, and its fix takes from half to twice as long.
fn draw_fault(application: Application, departments: [Size], take rng: Rng) -> HiddenFault {
  is_blocking = rng.chance(application.blocking_percent / 100.0)
  daily_chance = application.daily_hit_percent / 100.0 * spread(edit rng, 4.0)
  difficulty = spread(edit rng, 2.0)
  fault = Fault {
    id: 0,  // World.new numbers the faults once they're in order.
    application: application.name,
    is_blocking,
    fix_minutes: scale(application.fix_minutes(), difficulty),
    fix_days: scale(application.fix_days, difficulty),
  }

  misses_left = geometric(edit rng, daily_chance)
  HiddenFault { fault, departments: copy departments, daily_chance, rng, misses_left }
}

pub fn World.fault(self, id: Int) -> read Fault { @faults[id].fault }

pub fn World.daily_chance(self, id: Int) -> F64 { @faults[id].daily_chance }

pub fn World.fix(edit self, id: Int) {
  claim every office: Office {
    if (old self).is_for(office) { @is_for(office) }
  }

  @faults[id].is_fixed = true
}

pub fn World.unfixed_faults(self) -> Int { @faults.count(hidden => not hidden.is_fixed) }

// Whether any of this department's applications has an unfixed fault.
pub fn World.has_faults_for(self, department: Department) -> Bool {
  @faults.any(hidden => not hidden.is_fixed and hidden.fault.affects(department))
}

// Returns who meets which fault in the next working day, if their desktop is on the new system.
// It skips from hit to hit, so quiet desktops cost nothing.
pub fn World.next_hits(edit self, office: Office) -> List<Hit> {
  proved require @is_for(office)
  claim @is_for(office)
  claim every hit in result { @can_hit(hit, office) }

  // The commonest faults come first, whatever their application or kind.
  claim every later, hit in result {
    every earlier in 0..later {
      @daily_chance(result[earlier].fault_id) >= @daily_chance(hit.fault_id)
    }
  }

  var hits = List<Hit>()
  for id, edit hidden in @faults {
    invariant is_by_fault(hits, id - 1)

    if hidden.is_fixed { continue }
    for department in hidden.departments {
      invariant is_by_fault(hits, id)

      desktops = F64(office.departments[department].desktops)
      while hidden.misses_left < desktops {
        desktop = hidden.misses_left.to_int() else panic("it's below the number of desktops")
        hits.push(Hit { fault_id: hidden.fault.id, seat: Seat { department, desktop } })
        hidden.misses_left += 1.0 + geometric(edit hidden.rng, hidden.daily_chance)
      }

      hidden.misses_left -= desktops
    }
  }

  hits
}

// The hits are in the order of their faults' ids, which go up to `last_id`.
spec fn is_by_fault(hits: [Hit], last_id: Int) -> Bool {
  every later, hit in hits {
    0 <= hit.fault_id <= last_id
      and every earlier in 0..later { hits[earlier].fault_id <= hit.fault_id }
  }
}

// A factor from 1 / `most` to `most`, as likely to be below 1 as above it.
fn spread(edit rng: Rng, most: F64) -> F64 { most.pow(2.0 * rng.float() - 1.0) }

fn scale(amount: Int, factor: F64) -> Size {
  (F64(amount) * factor).round().to_int() else panic("the file's numbers fit in 32 bits")
}

fn exponential(edit rng: Rng) -> F64 { -(-rng.float()).log1p() }

// The number of misses before a hit, if each try hits with this chance, which is capped at 1.
fn geometric(edit rng: Rng, chance: F64) -> F64 {
  (exponential(edit rng) / -(-min(chance, 1.0)).log1p()).floor()
}

// A count of independent events, which averages `mean`.
fn poisson(edit rng: Rng, mean: F64) -> Int {
  var count = 0, elapsed = exponential(edit rng)
  while elapsed < mean {
    count += 1
    elapsed += exponential(edit rng)
  }

  count
}
