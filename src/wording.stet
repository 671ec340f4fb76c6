// The phrases that the report's sections share.
import printf
import ./history { ThreadName }
import ./periods { Pass, Period }

// Times are rounded outward, so that a stated range always includes the true one.
pub fn from_time(time: Duration) -> Text { seconds(time.round_down(1ms)) }

pub fn to_time(time: Duration) -> Text { seconds(time.round_up(1ms)) }

fn seconds(time: Duration) -> Text { "{time.ms() / 1000}.{(time.ms() % 1000).zero_pad(3)}s" }

pub fn length(time: Duration) -> Text { "{time.round_up(if time < 1s { 100us } else { 1ms })}" }

pub fn range(first: Pass, last: Pass) -> Text { "{from_time(first.start)} to {to_time(last.end)}" }

pub fn period(period: Period) -> Text { range(period.first, period.last) }

pub fn samples(count: Int) -> Text { count.with_noun("sample", "samples") }

// A process chooses its threads' names, and mustn't be able to drive the terminal with them.
pub fn named(id: Int, name: Str) -> Text { "{id} ({printf.replace_control_chars(name)})" }

pub fn thread(thread: ThreadName) -> Text { named(thread.id, thread.name) }

expect from_time(1999us) == "0.001s" and to_time(1001us) == "0.002s" and to_time(61s) == "61.000s"
expect named(7, "a\u{1b}[2J") == "7 (a\u{fffd}[2J)"
