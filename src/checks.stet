// Decides whether a signal met its expectation over a whole watch, and what counts against it.
import ./expectation { Expectation, Standing }
import ./forecast
import ./history { ThreadName }
import ./periods { Pass }
import ./trial { Spell, Trial, was_to_blame }
import ./watch { Watch }

part proofs/checks

pub table Grade | phrase: Str {
  passed        | "passed"
  failed        | "failed"
  unclear       | "can't tell"
}

pub table Remark  | phrase: Str       | is_failure: Bool = false {
  start_up        | "excused as start-up"
  went_wrong      | "went wrong"      | true
  waited_too_long | "waited too long" | true
  unclear         | "can't tell"
  exit            | "excused as exit"
}

pub data Stretch { remark: Remark, first: Pass, last: Pass, culprits: List<ThreadName> = [] }

pub data Check {
  expectation: Expectation,
  grade: Grade,
  stretches: List<Stretch>,  // in order of time
  was_ready: Bool,
  has_killed: Bool,
}

// In order of signal number. With no sample there's nothing to check, even after a death.
pub fn all(watch: Watch) -> List<Check> {
  claim result.size == if watch.history.samples.is_empty() { 0 } else { watch.history.trials.size }
  claim every check in result {
    any trial in watch.history.trials { check.is_true(trial, watch) }
  }

  claim every trial in watch.history.trials {
    watch.history.samples.is_empty() or any check in result { check.is_true(trial, watch) }
  }

  if watch.history.coverage.samples == 0 { return [] }
  watch.history.trials.map(trial => of(trial, watch)).sorted_by(check => check.expectation.signal)
}

fn of(trial: Trial, watch: Watch) -> Check {
  claim result.is_true(trial, watch)

  expectation = trial.expectation
  spells = trial.spells
  from = end_of_start_up(trial)
  to = start_of_exit(trial, watch)
  judged = spells[from..to].filter_map(spell => stretch_of(spell, expectation.may_wait))
  proof spells_agree(trial)
  proof long_waits_are_spells(trial)
  prove from <= to
  prove every at in from..to {
    if is_faulty(spells[at], expectation) { is_fault(trial, watch, spells[at].first.number) }
  }

  prove every at, spell in spells {
    every number in 0..trial.samples.size {
      if spell.covers(number) and is_fault(trial, watch, number) {
        from <= at < to and is_faulty(spell, expectation)
      }
    }
  }

  prove judged.any(stretch => stretch.remark.is_failure)
    == any at in from..to { is_faulty(spells[at], expectation) }
  prove judged.any(stretch => stretch.remark.is_failure)
    == any number in 0..trial.samples.size { is_fault(trial, watch, number) }
  prove every stretch in judged { stretch.names_culprits(trial) }

  has_killed = watch.ending == :killed(expectation.signal)
  grade: Grade = if has_killed or judged.any(stretch => stretch.remark.is_failure) {
    :failed
  } else if spells.any(spell => spell.standing == :unknown)
      or not spells.any(spell => spell.standing == :good) {
    :unclear
  } else {
    :passed
  }

  Check {
    expectation,
    grade,
    stretches: excused(spells[..from], :start_up) + judged + excused(spells[to..], :exit),
    was_ready: spells.any(spell => spell.standing.is_ready),
    has_killed,
  }
}

// The spells before this one are excused.
fn end_of_start_up(trial: Trial) -> Size {
  claim result <= trial.spells.size
  claim every at, spell in trial.spells {
    every number in spell.first.number..=spell.last.number {
      is_start_up(trial, number) == (at < result)
    }
  }

  grace = trial.expectation.grace else return 0
  ready = trial.spells.find_where(spell => spell.standing.is_ready) else return 0
  spec first = trial.spells[ready].first.number
  prove was_ready(trial, first)
  prove every earlier in 0..first { not was_ready(trial, earlier) }

  if trial.spells[ready].first.start <= grace { ready } else { 0 }
}

// The spells from this one on are excused.
fn start_of_exit(trial: Trial, watch: Watch) -> Size {
  claim result <= trial.spells.size
  claim every at, spell in trial.spells {
    every number in spell.first.number..=spell.last.number {
      is_exit(trial, watch, number) == (at >= result)
    }
  }

  spells = trial.spells
  grace = trial.expectation.grace else return spells.size
  ready = spells.find_last_where(spell => spell.standing.is_ready) else return spells.size
  is_prompt = watch.ended_at - spells[ready].last.end <= grace
  spec last = spells[ready].last.number
  prove was_ready(trial, last)
  prove every later in last + 1..trial.samples.size { not was_ready(trial, later) }

  if watch.ending == :exited(0) and is_prompt { ready + 1 } else { spells.size }
}

fn excused(spells: [Spell], remark: Remark) -> List<Stretch> {
  if spells.is_empty() { return [] }
  [Stretch { remark, first: spells[0].first, last: spells[spells.size - 1].last }]
}

fn stretch_of(spell: Spell, may_wait: Duration) -> Stretch? {
  claim if result is some(stretch) {
    stretch.first == spell.first
      and stretch.last == spell.last
      and (stretch.remark == :went_wrong) == (spell.standing == :wrong)
      and every name: ThreadName { stretch.culprits.has(name) == spell.culprits.has(name) }
  }

  remark: Remark = match spell.standing {
    :wrong => :went_wrong
    :unknown => :unclear
    :waiting if spell.last.end - spell.first.start > may_wait => :waited_too_long
    :waiting | :good => return none
  }

  culprits = spell.culprits.keys().sorted_by(thread => thread.id)
  Stretch { remark, first: spell.first, last: spell.last, culprits }
}

// The claims' terms follow. They speak of samples, by their numbers, and not of spells.

pub spec fn stood(trial: Trial, number: Int, standing: Standing) -> Bool {
  trial.samples.get(number) is some(sample) and trial.expectation.standing_in(sample) == standing
}

pub spec fn ever_stood(trial: Trial, standing: Standing) -> Bool {
  any number in 0..trial.samples.size { stood(trial, number, standing) }
}

spec fn was_ready(trial: Trial, number: Int) -> Bool {
  stood(trial, number, :good) or stood(trial, number, :unknown)
}

pub spec fn is_amid_good(trial: Trial, number: Int) -> Bool {
  (any earlier in 0..=number { stood(trial, earlier, :good) })
    and any later in number..trial.samples.size { stood(trial, later, :good) }
}

spec fn is_start_up(trial: Trial, number: Int) -> Bool {
  trial.expectation.grace is some(grace) and any first, pass in trial.passes {
    number < first
      and was_ready(trial, first)
      and pass.start <= grace
      and every earlier in 0..first { not was_ready(trial, earlier) }
  }
}

spec fn is_exit(trial: Trial, watch: Watch, number: Int) -> Bool {
  watch.ending == :exited(0)
    and trial.expectation.grace is some(grace)
    and any last, pass in trial.passes {
      last < number
        and was_ready(trial, last)
        and watch.ended_at - pass.end <= grace
        and every later in last + 1..trial.samples.size { not was_ready(trial, later) }
    }
}

// These samples all waited, unlike those on either side, and for too long.
spec fn is_long_wait(trial: Trial, first: Int, last: Int) -> Bool {
  0 <= first <= last < trial.passes.size
    and (every number in first..=last { stood(trial, number, :waiting) })
    and not stood(trial, first - 1, :waiting)
    and not stood(trial, last + 1, :waiting)
    and trial.passes[last].end - trial.passes[first].start > trial.expectation.may_wait
}

// The sample is wrong or begins too long a wait, and isn't excused.
spec fn is_fault(trial: Trial, watch: Watch, number: Int) -> Bool {
  not is_start_up(trial, number)
    and not is_exit(trial, watch, number)
    and (stood(trial, number, :wrong)
      or any last in 0..trial.samples.size { is_long_wait(trial, number, last) })
}

pub spec fn due_grade(trial: Trial, watch: Watch) -> Grade {
  if watch.ending == :killed(trial.expectation.signal) { return :failed }
  if any number in 0..trial.samples.size { is_fault(trial, watch, number) } { return :failed }
  if ever_stood(trial, :unknown) or not ever_stood(trial, :good) { :unclear } else { :passed }
}

// Whatever the grace, a pass means that the signal was seen to work, and nothing went wrong from
// the first good sample to the last. Without a grace, nothing went wrong at all.
pub proof fn a_pass_is_earned(trial: Trial, watch: Watch) {
  spec expected = trial.expectation
  spec passes = due_grade(trial, watch) == :passed
  claim if passes {
    watch.ending != :killed(expected.signal) and expected.way != :sigwait
  }

  claim if passes {
    any sample in trial.samples { expected.can_work_in(sample) }
  }

  claim every number in 0..trial.samples.size {
    if passes and (expected.grace is none or is_amid_good(trial, number)) {
      (stood(trial, number, :good) or stood(trial, number, :waiting))
        and every last in 0..trial.samples.size { not is_long_wait(trial, number, last) }
    }
  }

  claim if passes { was_kept_safe(trial) } by {
    prove every sample in trial.samples {
      if expected.standing_in(sample) is :good | :waiting and expected.signal is not 9 | 19 {
        every thread in sample.threads {
          not forecast.puts_at_risk(sample, thread, expected.signal)
        }
      }
    } by {
      // The claim above leaves only samples that are good or waiting.
      expectation.good_or_waiting_is_safe(expected, sample)
    }
  }
}

// No thread put the signal at risk between two good samples, or at any time if there's no grace.
pub spec fn was_kept_safe(trial: Trial) -> Bool {
  expected = trial.expectation
  expected.signal is 9 | 19 or every number, sample in trial.samples {
    every thread in sample.threads {
      if expected.grace is none or is_amid_good(trial, number) {
        not forecast.puts_at_risk(sample, thread, expected.signal)
      }
    }
  }
}

pub spec fn Check.is_true(self, trial: Trial, watch: Watch) -> Bool {
  @expectation == trial.expectation
    and @grade == due_grade(trial, watch)
    and @was_ready == (ever_stood(trial, :good) or ever_stood(trial, :unknown))
    and @has_killed == (watch.ending == :killed(trial.expectation.signal))
    and every stretch in @stretches { stretch.names_culprits(trial) }
}

// A stretch that went wrong names just the threads that were to blame in it, and no other names
// any.
pub spec fn Stretch.names_culprits(self, trial: Trial) -> Bool {
  every name: ThreadName {
    @culprits.has(name)
      == (@remark == :went_wrong
        and was_to_blame(name, trial.expectation, trial.samples, @first.number, @last.number))
  }
}
