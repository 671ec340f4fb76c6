// Follows one expectation from sample to sample. Only changes take up memory.
import ./expectation { Expectation, Standing }
import ./history { ThreadName }
import ./periods { Pass }
import ./sample { Sample }

// Consecutive samples with the same standing, and the threads that were to blame in any of them.
pub data Spell { standing: Standing, first: Pass, last: Pass, culprits: Set<ThreadName> = Set() }

// The forecasts can't stand in for this: a thread may steal a signal without changing its forecast.
pub type Trial {
  pub readonly expectation: Expectation,
  pub readonly spells: List<Spell> = [],
  // For proofs alone: every sample, and when it was taken.
  pub readonly samples: ProofOnly<List<Sample>> = proof_only([]),
  pub readonly passes: ProofOnly<List<Pass>> = proof_only([]),
}
  claim @passes.size == @samples.size
  // The spells cover the samples in order, and each is as long as it can be.
  claim @samples.size == if @spells.last() is some(spell) { spell.last.number + 1 } else { 0 }
  claim every at, spell in @spells {
    spell.first.number == if at == 0 { 0 } else { @spells[at - 1].last.number + 1 }
  }
  claim every at in 1..@spells.size { @spells[at - 1].standing != @spells[at].standing }
  claim every j in 0..@spells.size {
    every i in 0..j { @spells[i].last.number < @spells[j].first.number }
  }
  claim every number in 0..@samples.size {
    any spell in @spells { spell.covers(number) }
  }
  claim every spell in @spells {
    spell.first.number <= spell.last.number
      and spell.first.is_in(@passes)
      and spell.last.is_in(@passes)
  }
  claim every spell in @spells {
    every number, sample in @samples {
      if spell.covers(number) { @expectation.standing_in(sample) == spell.standing }
    }
  }
  claim every spell in @spells {
    every name: ThreadName {
      spell.culprits.has(name)
        == was_to_blame(name, @expectation, @samples, spell.first.number, spell.last.number)
    }
  }

pub spec fn Spell.covers(self, number: Int) -> Bool { @first.number <= number <= @last.number }

// The thread was to blame in some sample from the first to the last.
pub spec fn was_to_blame(
  name: ThreadName,
  expectation: Expectation,
  samples: [Sample],
  first: Int,
  last: Int,
) -> Bool {
  any number, sample in samples {
    first <= number <= last
      and any thread in sample.threads { name.names(thread) and expectation.blames(sample, thread) }
  }
}

pub fn Trial.new(expectation: Expectation) -> Trial {
  claim result.expectation == expectation and result.samples.is_empty()

  Trial { expectation }
}

pub fn Trial.add(edit self, sample: Sample, pass: Pass) {
  proved require pass.number == @samples.size
  claim @samples == old @samples + [sample] and @passes == old @passes + [pass]
  claim @expectation == old @expectation

  found = @expectation.assess(sample)
  if @spells.last()?.standing != found.standing {
    @spells.push(Spell { standing: found.standing, first: pass, last: pass })
  }

  edit spell = @spells[@spells.size - 1]
  spell.last = pass
  spell.culprits.extend(found.culprits.map(history.name_of))
  @samples = proof_only(@samples + [sample])
  @passes = proof_only(@passes + [pass])
}
