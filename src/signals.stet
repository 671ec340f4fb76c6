// Linux's signals, as they're numbered on x86, Arm and RISC-V, and sets of them.

pub type Signal = Int where 1 <= it <= 64

pub const sighup: Signal = 1
pub const sigkill: Signal = 9
pub const sigcont: Signal = 18
pub const sigstop: Signal = 19

// The C library keeps the two signals below this one for itself.
const sigrtmin = 34

// What a signal does to a process that neither handles nor ignores it.
pub type DefaultAction = terminate | dump_core | stop | discard

// The standard signals, in the order of their numbers. A fault is one that a thread brings on
// itself, so a handler for it doesn't mean that the program expects anyone to send it.
table Standard | action: DefaultAction | is_fault: Bool = false {
  hup          | :terminate
  int          | :terminate
  quit         | :dump_core
  ill          | :dump_core            | true
  trap         | :dump_core            | true
  abrt         | :dump_core            | true
  bus          | :dump_core            | true
  fpe          | :dump_core            | true
  kill         | :terminate
  usr1         | :terminate
  segv         | :dump_core            | true
  usr2         | :terminate
  pipe         | :terminate
  alrm         | :terminate
  term         | :terminate
  stkflt       | :terminate
  chld         | :discard
  cont         | :discard
  stop         | :stop
  tstp         | :stop
  ttin         | :stop
  ttou         | :stop
  urg          | :discard
  xcpu         | :dump_core
  xfsz         | :dump_core
  vtalrm       | :terminate
  prof         | :terminate
  winch        | :discard
  io           | :terminate
  pwr          | :terminate
  sys          | :dump_core            | true
}

fn standard(signal: Signal) -> Standard? { Standard.all.get(signal - 1) }

pub fn default_action(signal: Signal) -> DefaultAction {
  // These are the numbers in signal(7).
  claim result == match signal {
    3 | 4 | 5 | 6 | 7 | 8 | 11 | 24 | 25 | 31 => DefaultAction.dump_core
    19..=22 => DefaultAction.stop
    17 | 18 | 23 | 28 => DefaultAction.discard
    else => DefaultAction.terminate
  }

  standard(signal)?.action else :terminate
}

// Whether a program could be written to take this signal as a request from another process.
pub fn can_be_request(signal: Signal) -> Bool {
  known = standard(signal) else return signal >= sigrtmin
  not known.is_fault and signal != sigkill and signal != sigstop
}

pub fn name(signal: Signal) -> Text {
  if standard(signal) is some(known) { return "SIG{known.name.upper_ascii()}" }
  if signal < sigrtmin { return "SIG{signal}" }
  if signal == sigrtmin { "SIGRTMIN" } else { "SIGRTMIN+{signal - sigrtmin}" }
}

// Reads a number, or a name in either case, with or without its SIG.
pub fn parse(word: Str) -> Signal? {
  upper = word.upper_ascii()
  bare = upper.trim_prefix("SIG")
  if bare.parse_digits(10) is some(number) { return Signal.of(number) }
  if bare == "RTMAX" { return 64 }
  SignalSet.full().list().first_where(signal => name(signal) == "SIG{bare}")
}

// Bit 0 is signal 1, as in the masks that /proc shows.
pub data SignalSet { bits: u64 = 0 }

// The signals that a program can't block or wait for: Linux's two, and the C library's.
pub const reserved = SignalSet.of([sigkill, sigstop, 32, 33])

pub fn SignalSet.full() -> SignalSet {
  claim every signal: Signal { result.has(signal) }

  SignalSet { bits: u64.max_value() }
}

pub fn SignalSet.of(members: [Signal]) -> SignalSet {
  claim every signal: Signal { result.has(signal) == members.has(signal) }

  var bits: u64 = 0
  for signal in members { bits |= u64(1) << (signal - 1) }

  SignalSet { bits }
}

pub fn SignalSet.has(self, signal: Signal) -> Bool { ((@bits >> (signal - 1)) & 1) == 1 }

pub fn SignalSet.union(self, other: SignalSet) -> SignalSet {
  claim every signal: Signal { result.has(signal) == (@has(signal) or other.has(signal)) }

  SignalSet { bits: @bits | other.bits }
}

pub fn SignalSet.list(self) -> List<Signal> {
  claim every signal: Signal { result.has(signal) == @has(signal) }

  var members = List<Signal>()
  for signal in 1..=64 {
    if @has(signal) { members.push(signal) }
  }

  members
}

// Splits the set into groups whose members have the same value, in the order of their first
// members.
pub fn SignalSet.grouped<T: Equal + Owned>(
  self,
  value_of: fn(Signal) -> T,
) -> List<(SignalSet, T)> {
  claim every signal: Signal {
    @has(signal) == any group in result { group.0.has(signal) }
  }

  claim every group in result {
    every signal: Signal {
      if group.0.has(signal) { group.1 == value_of(signal) }
    }
  }

  claim every j in 0..result.size {
    every i in 0..j { result[i].1 != result[j].1 }
  }

  var groups = List<(SignalSet, T)>()
  members = @list()
  for done, signal in members {
    invariant every other: Signal {
      members[..done].has(other) == any group in groups { group.0.has(other) }
    }

    invariant every group in groups {
      every other: Signal {
        if group.0.has(other) { group.1 == value_of(other) }
      }
    }

    value = value_of(signal)
    alone = SignalSet.of([signal])
    match groups.find_where(group => group.1 == value) {
      some(at) => groups[at].0 = groups[at].0.union(alone)
      none => groups.push((alone, value))
    }
  }

  groups
}

// Names the members in order, and shortens each run of real-time signals to its two ends.
pub fn SignalSet.names(self) -> Text {
  var parts = List<Text>()
  for signal in @list() {
    follows_another = signal > sigrtmin and @has(signal - 1)
    if not follows_another {
      parts.push(name(signal))
    } else if signal == 64 or not @has(signal + 1) {
      parts[parts.size - 1].add(" to {name(signal)}")
    }
  }

  parts.join(", ")
}
