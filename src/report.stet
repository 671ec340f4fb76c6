// Writes up a watch. `focus` is the signals whose windows and threads the user wants to know.
import ./checks
import ./coverage { Coverage }
import ./findings
import ./forecast { Forecast, Outcome }
import ./history { History, Sighting, ThreadSignal, Window }
import ./periods { Period, Run }
import ./sample { Descriptor }
import ./signals { Signal, SignalSet }
import ./watch { Watch }
import ./wording

// A timeline only gives examples of the threads. A window names them all.
const takers_shown = 3

const unread_caveat = "descriptors couldn't be read, and sigwait may be hidden too. Try as root"

pub fn text(
  watch: Watch,
  focus: SignalSet,
  is_default_focus: Bool = false,
  is_short: Bool = false,
) -> Text {
  history = watch.history
  if history.coverage.samples == 0 {
    return "{heading(watch)}\nNo sample could be taken, so nothing is known.\n"
  }

  var sections: List<Text> = [
    heading(watch),
    expectations(watch),
    windows(history, focus) + doubts(watch, focus, is_default_focus),
  ]

  if is_short {
    sections.push(short_sampling(history.coverage))
  } else {
    sections.append([
      timelines(history, focus),
      listing("Signal descriptors", history.descriptors.runs(), describe_descriptor),
      listing("Pending for the whole process", history.pending_for_process(), signals.name),
      listing("Pending for one thread", history.pending_for_threads(), describe_thread_signal),
      sampling(watch),
    ])
  }

  sections.filter(section => not section.is_empty()).join("\n")
}

fn heading(watch: Watch) -> Text {
  process = "Process {wording.named(watch.process_id, watch.name)}"
  time = wording.to_time(watch.ended_at)
  first_line = match watch.ending {
    :exited(code) => "{process} had exited with code {code} by {time}.\n"
    :killed(signal) => "{process} had been killed by {signals.name(signal)} by {time}.\n"
    :process_ended => "{process} had ended by {time}. Only its parent can tell how.\n"
    :time_up => "{process} was watched for {time}, and left running.\n"
    :interrupted => "{process} was watched for {time}, until this tool was told to stop.\n"
    :failed(reason) => "{process} was watched for {time}, until sampling failed: {reason}\n"
  }

  if not watch.may_get_sighup { return first_line }
  first_line
    + "Linux may send it SIGHUP when this tool exits. Use \"run setsid PROGRAM\" to prevent that.\n"
}

fn expectations(watch: Watch) -> Text {
  results = checks.all(watch)
  if results.is_empty() { return "" }

  var out = "Expectations\n"
  for check in results {
    expected = check.expectation
    out.add("  {signals.name(expected.signal)}={expected.way.name}: {check.grade.phrase}\n")
    for stretch in check.stretches {
      out.add("    {wording.range(stretch.first, stretch.last)}  {stretch.remark.phrase}\n")
      for culprit in stretch.culprits {
        out.add("      Thread {wording.thread(culprit)} can take it.\n")
      }
    }

    if not check.was_ready { out.add("    It was never seen to work.\n") }
    if check.has_killed { out.add("    It killed the process.\n") }
  }

  if findings.has_unclean_end(watch) { out.add("  The program didn't end cleanly.\n") }
  out
}

fn windows(history: History, focus: SignalSet) -> Text {
  unread = history.unread_edges()
  var out = ""
  for (group, (stops, found)) in focus.grouped(
    signal => (signals.default_action(signal) == :stop, history.windows(signal))
  ) {
    for window in found {
      out.add(window_text(group, if stops { "stop" } else { "kill" }, window, unread))
    }
  }

  if out.is_empty() {
    "No dangerous window was seen for {focus.names()}.\n"
  } else {
    "Dangerous windows\n{out}"
  }
}

// The reasons to think that the windows aren't the whole story.
fn doubts(watch: Watch, focus: SignalSet, is_default_focus: Bool) -> Text {
  var out = ""
  if findings.unforeseen_killer(watch, focus) is some(signal) {
    out.add(
      "{signals.name(signal)} killed the process, though no window was open for it at the last sample.\n"
    )
  }

  if findings.may_miss_awaited(watch, is_default_focus) {
    out.add(
      "A thread was in sigwait. Name the signals that it waits for with -s, to see their windows.\n"
    )
  }

  out
}

fn window_text(group: SignalSet, harm: Str, window: Window, unread: Set<Size>) -> Text {
  (danger, fault) = match window.risk {
    :harm => ("can {harm} the process", "leaves it unblocked, with no handler")
    :bypass => ("can miss its descriptor", "leaves it unblocked")
    :unclear => (
      "may {harm} the process (can't tell)",
      "is in sigwait, which is safe only if it waits for this signal",
    )
  }

  period = window.period
  var out = "  {group.names()} {danger}: {wording.period(period)}, {wording.samples(period.sample_count())}\n"
  out.add("    {edges(window, unread)}\n")
  for culprit in window.culprits {
    times = wording.range(culprit.first, culprit.last)
      + if culprit.is_steady { "" } else { ", on and off" }
    out.add("    Thread {wording.thread(culprit.thread)} {fault}: {times}\n")
  }

  out
}

// A window's true edges lie in the gaps on either side of it. But a missed descriptor can't be seen
// in a sample whose descriptors are unread, so it may go on there.
fn edges(window: Window, unread: Set<Size>) -> Text {
  period = window.period
  needs_descriptors = window.risk == :bypass
  opened = match period.previous {
    some(previous) if needs_descriptors and unread.has(previous.number) =>
      "Open when the descriptors became readable"
    some(previous) => "Opened in {wording.range(previous, period.first)}"
    none => "Open from the first sample"
  }

  closed = match period.next {
    some(next) if needs_descriptors and unread.has(next.number) =>
      "still open when the descriptors were last readable"
    some(next) => "closed in {wording.range(period.last, next)}"
    none => "still open at the last sample"
  }

  "{opened}, and {closed}."
}

fn timelines(history: History, focus: SignalSet) -> Text {
  var sections = List<Text>()
  for (group, spans) in focus.grouped(signal => history.timeline(signal)) {
    var out = "Outcomes of {group.names()}\n"
    for span in spans {
      out.add("  {wording.period(span.period)}  {outcomes(span.forecast)}\n")
      if not span.takers.is_empty() { out.add("    may go to {takers(span.takers)}\n") }
    }

    sections.push(out)
  }

  others = SignalSet { bits: ~focus.bits }
  var out = ""
  for (group, runs) in others.grouped(signal => history.forecasts_of(signal)) {
    if not runs.is_empty() { out.add("  {group.names()}\n") }
    for run in runs {
      out.add("    {wording.period(run.period)}  {outcomes(run.value)}\n")
    }
  }

  if not out.is_empty() { sections.push("Outcomes of the other signals\n{out}") }
  sections.join("\n")
}

fn outcomes(forecast: Forecast) -> Text {
  note = match forecast.descriptor {
    :absent => ""
    :reliable => " [descriptor reliable]"
    :unreliable => " [descriptor not reliable]"
    :unknown => " [descriptors unknown]"
  }

  first = if forecast.outcomes.has(:continues) {
    "{Outcome.continues.phrase}, and then "
  } else {
    ""
  }

  rest = forecast.outcomes.filter(outcome => outcome != :continues)
  first + rest.map(outcome => outcome.phrase).join(", or ") + note
}

fn takers(sightings: [Sighting]) -> Text {
  shown = sightings.first_items(takers_shown).map(seen => wording.thread(seen.thread)).join(", ")
  more = if sightings.size > takers_shown {
    " and {sightings.size - takers_shown} more"
  } else {
    ""
  }

  "{if sightings.size == 1 { "thread" } else { "threads" }} {shown}{more}"
}

fn listing<T>(title: Str, runs: [Run<T>], describe: fn(T) -> Text) -> Text {
  var out = "{title}\n"
  for run in runs {
    out.add("  {wording.period(run.period)}  {describe(run.value)}\n")
  }

  if runs.is_empty() { out.add("  None seen.\n") }
  out
}

fn describe_descriptor(descriptor: Descriptor) -> Text {
  names = descriptor.signals.names()
  "fd {descriptor.number} reads {if names.is_empty() { "nothing" } else { names }}"
}

fn describe_thread_signal(pending: ThreadSignal) -> Text {
  "{signals.name(pending.signal)} for thread {wording.thread(pending.thread)}"
}

fn sampling(watch: Watch) -> Text {
  coverage = watch.history.coverage
  (some(first), some(last)) = (coverage.first, coverage.last) else panic("there was a sample")

  var out = "Sampling\n"
  out.add(
    "  {wording.samples(coverage.samples)}. Anything that came and went between samples was missed.\n"
  )
  out.add(
    "  Before the first: the process ran unseen for up to {wording.length(watch.age + first.end)}.\n"
  )
  if coverage.samples > 1 {
    average = coverage.gap_total / (coverage.samples - 1)
    out.add("  Between samples: the gaps averaged {wording.length(average)}. The longest were:\n")
    for gap in coverage.longest_gaps {
      out.add(
        "    {wording.from_time(gap.from)} to {wording.to_time(gap.to)}  {wording.length(gap.length())}\n"
      )
    }
  }

  out.add(
    "  After the last: up to {wording.length(watch.ended_at - last.start)} passed before the watch ended.\n"
  )
  for (count, caveat) in [
    (coverage.missing_threads, "threads came or went as they were read, so some may be missing"),
    (coverage.missing_descriptors, unread_caveat),
    (coverage.traced, "a debugger was attached, which can hold back or drop a signal"),
  ] {
    if count > 0 { out.add("  In {wording.samples(count)}, {caveat}.\n") }
  }

  out
}

fn short_sampling(coverage: Coverage) -> Text {
  var out = wording.samples(coverage.samples)
  if coverage.longest_gaps.first() is some(longest) {
    out.add(", with gaps of up to {wording.length(longest.length())} between them")
  }

  out.add(".\n")

  // However short it is, a report has to say what the tool wasn't allowed to read.
  if coverage.missing_descriptors > 0 {
    out.add("In {wording.samples(coverage.missing_descriptors)}, {unread_caveat}.\n")
  }

  out
}
