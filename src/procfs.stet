// Parses the files in /proc. They're read as bytes, since a thread can give itself any name.
import ./sample { Thread, ThreadState }
import ./signals { SignalSet, sigkill }

pub data BadField { name: Text }

BadField is Shown {
  fn text(self) -> LogLine { "/proc doesn't give a valid {@name}" }
}

// One thread's `status` file, all of whose signal fields the kernel copies in one instant.
pub data Status {
  thread: Thread,
  process_id: Int,
  process_pending: SignalSet,
  thread_count: Int,
  is_traced: Bool,
  is_running: Bool,
  sleeps: Int,  // how many times it has gone to sleep
}

// A process's or a thread's `stat` file.
pub data Stat {
  name: Text,
  // How long after boot it started. This tells it from a later process with the same ID.
  started: Duration,
  cpu_time: Duration,
  process_group: Int,
  has_terminal: Bool,
  is_kernel_thread: Bool,
  has_ended: Bool,
}

type Fields { values: Map<List<u8>, List<u8>> }

fn Fields.parse(file: [u8]) -> Fields {
  var values = Map<List<u8>, List<u8>>()
  for line in file.split('\n') {
    if line.cut_bytes(":\t") is (name, some(value)) { values[name] = value }
  }

  Fields { values }
}

fn Fields.get(self, name: Str) -> [u8] { @values.get(name.bytes) else fail BadField { name } }

fn Fields.number(self, name: Str) -> Int { @get(name).to_int() else fail BadField { name } }

fn Fields.mask(self, name: Str) -> SignalSet {
  // MIPS has longer masks, and numbers its signals differently too.
  digits = @get(name)
  if digits.size != 16 { fail BadField { name } }
  SignalSet { bits: digits.parse_digits_u64(16) else fail BadField { name } }
}

fn Fields.last_word_is(self, name: Str, word: Str) -> Bool {
  @values.get(name.bytes) is some(value) and value.words().last() == word.bytes
}

// A thread that's on its way out takes no more signals, and near the end its masks all read as
// zero, which would look like a danger. It gives up its memory before that, and before it closes
// its descriptors.
fn thread_state(fields: Fields) -> ThreadState {
  if not fields.values.has("VmSize".bytes) or fields.number("Threads") == 0 { return :exited }
  if fields.mask("SigPnd").has(sigkill) or fields.last_word_is("CoreDumping", "1") {
    return :exited
  }

  match fields.get("State").first() else fail BadField { name: "State" } {
    'Z' | 'X' => :exited
    'T' => :stopped
    't' => :held
    else => :active
  }
}

pub fn parse_status(file: [u8]) -> Status {
  // As proc(5) has it, SigPnd is for the thread, and ShdPnd for the whole process.
  claim if succeeds { result.thread.pending == Fields.parse(file).mask("SigPnd") }
  claim if succeeds { result.process_pending == Fields.parse(file).mask("ShdPnd") }

  fields = Fields.parse(file)
  Status {
    thread: Thread {
      id: fields.number("Pid"),
      name: fields.get("Name").utf8_lossy(),
      state: thread_state(fields),
      blocked: fields.mask("SigBlk"),
      pending: fields.mask("SigPnd"),
      caught: fields.mask("SigCgt"),
      ignored: fields.mask("SigIgn"),
      leads_init: fields.number("Pid") == fields.number("Tgid")
        and (fields.number("Tgid") == 1 or fields.last_word_is("NStgid", "1")),
    },
    process_id: fields.number("Tgid"),
    process_pending: fields.mask("ShdPnd"),
    thread_count: fields.number("Threads"),
    is_traced: fields.number("TracerPid") != 0,
    is_running: fields.get("State").starts_with("R"),
    sleeps: fields.number("voluntary_ctxt_switches"),
  }
}

// Takes a file from `fdinfo`, and returns none unless it describes a signalfd.
pub fn parse_descriptor(file: [u8]) -> SignalSet? {
  if not file.contains("\nsigmask:\t") { return none }
  Fields.parse(file).mask("sigmask")
}

const clock_tick = 10ms
const kernel_thread_flag = 0x20_0000

pub fn parse_stat(file: [u8]) -> Stat {
  // The name is in parentheses, and may have more of them inside it.
  (head, some(tail)) = file.cut_last(')') else fail BadField { name: "stat" }
  (_, some(name)) = head.cut('(') else fail BadField { name: "stat" }
  words = tail.words().list()
  flags = stat_number(words, 9)
  thread_count = stat_number(words, 20)
  Stat {
    name: name.utf8_lossy(),
    started: clock_tick * stat_number(words, 22),
    cpu_time: clock_tick * stat_number(words, 14) + clock_tick * stat_number(words, 15),
    process_group: stat_number(words, 5),
    has_terminal: stat_number(words, 7) != 0,
    is_kernel_thread: (flags & kernel_thread_flag) != 0,
    has_ended: words[0] == "Z".bytes and thread_count == 1,
  }
}

// Fields are numbered as in proc(5), where the first one after the name is the third.
fn stat_number(words: [[u8]], field: Int) -> Int {
  words.get(field - 3)?.to_int() else fail BadField { name: "stat" }
}
