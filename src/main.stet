// The command line of sigwho.
import cli
import exec
import io
import sockets
import system
import ./expectation { Expectation, Way, default_may_wait }
import ./findings
import ./report
import ./signals { Signal, SignalSet }
import ./watch { Plan, Watch }

// Its only dealings with other programs are to start one, detached, and to ask how that one ended.
// So it never sends a signal.
claim never uses programs except [exec.start_detached, Exec.pid, Exec.has_ended, exec.wait_for_end]

// Shows what each signal could do to a process over time, and which threads put it at risk.
data Options {
  signal: List<SignalName>,    // follow only this signal, such as HUP or 10
  expected: List<NameAndWay>,  // check a signal: WAY is handler, descriptor, sigwait or ignored
  may_wait: Limit?,            // how long an expected signal may wait, if not 1s
  grace: Limit?,               // excuse a start-up or a clean exit that's no longer than this
  interval: Interval = 10ms,   // the pause between samples
  limit: Limit?,               // stop after this long, or after one sample if it's 0s
  short: Bool,                 // report just the expectations, the windows and the longest gap
  output: cli.File?,           // save the report here, in place of printing it
  command: Command,
}

type Command =
  | run(program: cli.Setting, arguments: cli.Rest)  // start a program, and watch it from then on
  | attach(pid: ProcessId)                          // watch a process that's already running

Options is cli.Cli {
  signal as "-s --signal NAME",
  expected as "--expect NAME=WAY",
  may_wait as "--may-wait TIME",
  grace as "--grace TIME",
  interval as "-i --interval TIME",
  limit as "--for TIME",
  short as "--short",
  output as "-o --output FILE",
  command as "COMMAND"
}

type SignalName = Text
  where signals.parse(it) is not none, "has to be a signal's name, or a number from 1 to 64"

type NameAndWay = (SignalName, Way)
type Interval = Duration where it >= 1ms, "has to be at least 1ms"
type Limit = Duration where it >= 0s, "can't be negative"
type ProcessId = Int where it >= 1

const failure_code = findings.Verdict.failed.exit_code

fn signal_named(name: SignalName) -> Signal {
  signals.parse(name) else panic("its type has checked it")
}

// This isn't a `where` on Options, as the compiler would then lose track of the path in --output.
fn Options.mistake(self) -> LogLine? {
  distinct_signals = Set.of(@expectations().map(expected => expected.signal))
  if distinct_signals.size < @expected.size { return "a signal is expected twice" }
  if @may_wait is not none and @expected.is_empty() { return "--may-wait needs --expect" }
  if @grace is not none and @expected.is_empty() { return "--grace needs --expect" }
  if @grace is not none and @command is :attach(_) { return "--grace is only for run" }
  none
}

fn Options.expectations(self) -> List<Expectation> {
  @expected.map(((name, way)) => Expectation {
    signal: signal_named(name),
    way,
    may_wait: @may_wait else default_may_wait,
    grace: @grace,
  })
}

fn Options.chosen_signals(self) -> SignalSet? {
  named = @signal.map(signal_named) + @expectations().map(expected => expected.signal)
  if named.is_empty() { none } else { SignalSet.of(named) }
}

fn observe(command: Command, plan: Plan) -> Watch {
  claim if succeeds { result.history.followed == plan.followed }
  claim if succeeds { result.history.expectations() == plan.expected }

  sockets.receive_signals([:int, :term, :hup], interrupts => match command {
    :run(program, arguments) =>
      watch.launch(exec.any_program(program.setting(), arguments.texts()), plan, interrupts)
    :attach(process_id) => watch.attach(process_id, plan, interrupts)
  })
}

// A watch can't be repeated, so a report that can't be saved is printed.
fn deliver(text: Str, output: Path?) {
  io.save_or_print(output, add => add(text)) catch e {
    if output is not none { io.write_stdout(text) }
    fail e
  }
}

fn complain(message: Str) -> u8 {
  io.report(failure_code, "sigwho: {system.unquoted_line(message)}")
}

fn main() -> u8 {
  // After a watch, the exit code is the verdict on the same signals as the report, or else an
  // error.
  claim observe never called
    or result == 2
    or (last findings.verdict returned verdict and result == verdict.exit_code)
  claim before findings.verdict(judged, judged_focus, judged_as_default) {
    last report.text(reported, reported_focus, reported_as_default, _) returned written
      and identical(reported, judged)
      and reported_focus == judged_focus
      and reported_as_default == judged_as_default
      and last deliver(delivered, _) returned _
      and delivered == written
  }

  // Those are the signals that the user chose, or else the default ones for this same watch.
  claim before findings.verdict(judged, judged_focus, judged_as_default) {
    last observe returned observed
      and identical(observed, judged)
      and last Options.chosen_signals returned wanted
      and judged_as_default == (wanted is none)
      and (wanted == judged_focus
        or (wanted is none
          and last findings.default_focus(basis) returned usual
          and identical(basis, judged)
          and usual == judged_focus))
  }

  // Unless the user chose the signals, there's no all-clear if a thread may have waited for one.
  claim observe never called
    or result != 0
    or (last observe returned observed
      and last Options.chosen_signals returned wanted
      and (wanted is not none or not observed.history.had_waiter()))

  // With an expectation, there's no all-clear if the program was killed or exited with an error.
  claim observe never called
    or result != 0
    or (last observe returned observed
      and last Options.expectations returned expected
      and (expected.is_empty()
        or observed.ending is :exited(0) | :process_ended | :time_up | :interrupted))

  // The watch that's judged has just the expectations that the options give, each for a signal
  // whose windows are reported.
  claim before findings.verdict(judged, judged_focus, _) {
    last Options.expectations returned expected
      and judged.history.expectations() == expected
      and every expectation in expected { judged_focus.has(expectation.signal) }
  }

  options = cli.read<Options>("sigwho") catch e { return cli.report(e) }
  if options.mistake() is some(mistake) { return cli.report(cli.invalid("sigwho", mistake)) }

  chosen = options.chosen_signals()
  plan = Plan {
    followed: chosen else SignalSet.full(),
    expected: options.expectations(),
    pause: options.interval,
    limit: options.limit,
  }

  seen = observe(options.command, plan) catch e { return complain("{e}") }

  focus = chosen else findings.default_focus(seen)
  deliver(report.text(seen, focus, chosen is none, options.short), options.output?.path()) catch e {
    return complain("couldn't write the report: {e}")
  }

  findings.verdict(seen, focus, chosen is none).exit_code
}
