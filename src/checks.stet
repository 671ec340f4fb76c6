// Decides whether a signal met its expectation over a whole watch, and what counts against it.
import ./expectation { Expectation }
import ./history { ThreadName }
import ./periods { Pass }
import ./trial { Spell, Trial }
import ./watch { Watch }

pub table Grade | phrase: Str {
  passed        | "passed"
  failed        | "failed"
  unclear       | "can't tell"
}

pub table Remark  | phrase: Str       | is_failure: Bool = false {
  start_up        | "excused as start-up"
  went_wrong      | "went wrong"      | true
  waited_too_long | "waited too long" | true
  unclear         | "can't tell"
  exit            | "excused as exit"
}

pub data Stretch { remark: Remark, first: Pass, last: Pass, culprits: List<ThreadName> = [] }

pub data Check {
  expectation: Expectation,
  grade: Grade,
  stretches: List<Stretch>,  // in order of time
  was_ready: Bool,
  has_killed: Bool,
}

// In order of signal number. With no sample there's nothing to check, even after a death.
pub fn all(watch: Watch) -> List<Check> {
  if watch.history.coverage.samples == 0 { return [] }
  watch.history.trials.map(trial => of(trial, watch)).sorted_by(check => check.expectation.signal)
}

fn of(trial: Trial, watch: Watch) -> Check {
  expectation = trial.expectation
  spells = trial.spells
  from = end_of_start_up(trial)
  to = start_of_exit(trial, watch)
  judged = spells[from..to].filter_map(spell => stretch_of(spell, expectation.may_wait))

  has_killed = watch.ending == :killed(expectation.signal)
  grade: Grade = if has_killed or judged.any(stretch => stretch.remark.is_failure) {
    :failed
  } else if spells.any(spell => spell.standing == :unknown)
      or not spells.any(spell => spell.standing == :good) {
    :unclear
  } else {
    :passed
  }

  Check {
    expectation,
    grade,
    stretches: excused(spells[..from], :start_up) + judged + excused(spells[to..], :exit),
    was_ready: spells.any(spell => spell.standing.is_ready),
    has_killed,
  }
}

// The spells before this one are excused.
fn end_of_start_up(trial: Trial) -> Size {
  grace = trial.expectation.grace else return 0
  ready = trial.spells.find_where(spell => spell.standing.is_ready) else return 0
  if trial.spells[ready].first.start <= grace { ready } else { 0 }
}

// The spells from this one on are excused.
fn start_of_exit(trial: Trial, watch: Watch) -> Size {
  spells = trial.spells
  grace = trial.expectation.grace else return spells.size
  ready = spells.find_last_where(spell => spell.standing.is_ready) else return spells.size
  is_prompt = watch.ended_at - spells[ready].last.end <= grace
  if watch.ending == :exited(0) and is_prompt { ready + 1 } else { spells.size }
}

fn excused(spells: [Spell], remark: Remark) -> List<Stretch> {
  if spells.is_empty() { return [] }
  [Stretch { remark, first: spells[0].first, last: spells[spells.size - 1].last }]
}

fn stretch_of(spell: Spell, may_wait: Duration) -> Stretch? {
  remark: Remark = match spell.standing {
    :wrong => :went_wrong
    :unknown => :unclear
    :waiting if spell.last.end - spell.first.start > may_wait => :waited_too_long
    :waiting | :good => return none
  }

  culprits = spell.culprits.keys().sorted_by(thread => thread.id)
  Stretch { remark, first: spell.first, last: spell.last, culprits }
}
