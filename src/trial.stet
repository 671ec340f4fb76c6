// Follows one expectation from sample to sample. Only changes take up memory.
import ./expectation { Expectation, Standing }
import ./history { ThreadName }
import ./periods { Pass }
import ./sample { Sample }

// Consecutive samples with the same standing, and the threads that were to blame in any of them.
pub data Spell { standing: Standing, first: Pass, last: Pass, culprits: Set<ThreadName> = Set() }

// The forecasts can't stand in for this: a thread may steal a signal without changing its forecast.
pub type Trial { pub readonly expectation: Expectation, pub readonly spells: List<Spell> = [] }

pub fn Trial.new(expectation: Expectation) -> Trial { Trial { expectation } }

pub fn Trial.add(edit self, sample: Sample, pass: Pass) {
  found = @expectation.assess(sample)
  if @spells.last()?.standing != found.standing {
    @spells.push(Spell { standing: found.standing, first: pass, last: pass })
  }

  edit spell = @spells[@spells.size - 1]
  spell.last = pass
  spell.culprits.extend(found.culprits.map(history.name_of))
}
