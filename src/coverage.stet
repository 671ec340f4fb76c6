// How much of the watch the samples cover, and what they couldn't see.
import ./periods { Pass }
import ./sample { Sample }

const gaps_kept = 5

// A sample isn't instant, and any one thing may have been read early in one sample and late in the
// next. So a gap runs from the start of a sample to the end of the next.
pub data Gap { from: Duration, to: Duration }

pub fn Gap.length(self) -> Duration { @to - @from }

pub type Coverage {
  pub readonly first: Pass? = none,
  pub readonly last: Pass? = none,
  pub readonly gap_total: Duration = 0s,
  pub readonly longest_gaps: List<Gap> = [],  // longest first
  // These count samples.
  pub readonly samples: Size = 0,
  pub readonly missing_threads: Size = 0,
  pub readonly missing_descriptors: Size = 0,
  pub readonly traced: Size = 0,
}

// The first and last samples are on record, no gap was longer than the longest on record, and each
// sample that couldn't see something is counted.
pub spec fn Coverage.sums_up(self, samples: [Sample], passes: [Pass]) -> Bool {
  opaque

  @first == passes.first()
    and @last == passes.last()
    and @missing_descriptors == samples.count(sample => sample.descriptors is none)
    and @missing_threads == samples.count(sample => sample.has_missed_threads)
    and @traced == samples.count(sample => sample.is_traced)
    and every number in 1..passes.size {
      @longest_gaps.first() is some(longest)
        and longest.to - longest.from >= passes[number].end - passes[number - 1].start
    }
}

pub fn Coverage.new() -> Coverage { Coverage {} }

pub fn Coverage.add(edit self, sample: Sample, pass: Pass) {
  // The longest gap on record is as long as the new one, and as every one before it.
  claim @last == pass
  claim if old @last is some(previous) {
    @longest_gaps.size > 0 and @longest_gaps[0].length() >= pass.end - previous.start
  }

  claim if (old @longest_gaps).first() is some(longest) {
    @longest_gaps.size > 0 and @longest_gaps[0].length() >= longest.length()
  }

  if @last is some(previous) {
    gap = Gap { from: previous.start, to: pass.end }
    @gap_total += gap.length()
    place = @longest_gaps.find_where(other => other.length() < gap.length()) else @longest_gaps.size
    @longest_gaps.insert(place, gap)
    @longest_gaps.truncate(gaps_kept)
  }

  if @first is none { @first = pass }
  @last = pass
  @samples += 1
  if sample.has_missed_threads { @missing_threads += 1 }
  if sample.descriptors is none { @missing_descriptors += 1 }
  if sample.is_traced { @traced += 1 }
}
