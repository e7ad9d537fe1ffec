// A plan's pause rules. They see the help desk's records and nothing else.
import ./help_desk { HelpDesk }
import ./office { PauseRules }

pub table Pause | reason: Str {
  backlog       | "backlog"
  open_faults   | "open faults"
  new_fault     | "new fault"
}

// Returns why today's moves are paused, if they are. `yesterday` is the last answer that this gave.
pub fn decide(rules: PauseRules, desk: HelpDesk, yesterday: Pause?) -> Pause? {
  // A backlog pauses the moves when it passes its limit, and until it's down to the level to resume
  // at.
  claim (result == :backlog)
    == (rules.backlog_above is some(limit)
      and (desk.backlog() > limit
        or (yesterday == :backlog and rules.resume_at is some(level) and desk.backlog() > level)))
  claim (result is not none)
    == (result == :backlog
      or (rules.open_faults_above is some(limit) and desk.open_faults.size > limit)
      or (desk.days_since_new_fault is some(days) and days <= rules.quiet_days))

  // Nothing is paused before the first report, whatever faults are lying in wait.
  claim if identical(desk, HelpDesk()) { result is none }

  backlog_limit = if yesterday == :backlog {
    rules.resume_at else rules.backlog_above
  } else {
    rules.backlog_above
  }

  if backlog_limit is some(limit) and desk.backlog() > limit { return :backlog }
  if rules.open_faults_above is some(limit) and desk.open_faults.size > limit {
    return :open_faults
  }

  if desk.days_since_new_fault is some(days) and days <= rules.quiet_days { return :new_fault }
  none
}
