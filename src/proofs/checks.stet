// What only the proofs in checks.stet need.
part of checks

spec fn is_faulty(spell: Spell, expectation: Expectation) -> Bool {
  spell.standing == :wrong
    or (spell.standing == :waiting and spell.last.end - spell.first.start > expectation.may_wait)
}

proof fn spells_agree(trial: Trial) {
  claim every spell in trial.spells { stood(trial, spell.first.number, spell.standing) }
  claim every standing: Standing {
    ever_stood(trial, standing) == any spell in trial.spells { spell.standing == standing }
  }

  claim every spell in trial.spells {
    every name: ThreadName {
      if spell.culprits.has(name) { spell.standing == :wrong }
    }
  }
}

proof fn long_waits_are_spells(trial: Trial) {
  claim every at, spell in trial.spells {
    if spell.standing == :waiting {
      not stood(trial, spell.first.number - 1, :waiting)
        and not stood(trial, spell.last.number + 1, :waiting)
    }
  } by {
    prove if at > 0 { trial.spells[at - 1].covers(spell.first.number - 1) }
  }

  claim every spell in trial.spells {
    if spell.standing == :waiting and is_faulty(spell, trial.expectation) {
      is_long_wait(trial, spell.first.number, spell.last.number)
    }
  }

  claim every spell in trial.spells {
    every first in 0..trial.samples.size {
      every last in 0..trial.samples.size {
        if spell.covers(first) and is_long_wait(trial, first, last) {
          first == spell.first.number
            and last == spell.last.number
            and is_faulty(spell, trial.expectation)
        }
      }
    }
  }
}
