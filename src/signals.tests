import unix

test "every signal's name and number read back" {
  for signal in SignalSet.full().list() {
    expect parse(name(signal)) == signal
    expect parse("{signal}") == signal
  }
}

test "the numbers agree with the standard library's" {
  for kind in unix.SignalKind.all {
    if kind.number < 32 { expect parse(kind.name) == kind.number }
  }
}

test "what isn't a signal is refused" {
  expect parse(each("", "SIG", "0", "65", "-1", "reload", "RTMIN+31", "99999999999999999999"))
    is none
}

expect parse("sigHup") == 1
expect parse("rtmin+2") == 36
expect parse("RTMAX") == 64

test "a set holds just what it was made of" (members: List<Signal>, signal: Signal) {
  expect SignalSet.of(members).has(signal) == members.has(signal)
}

expect SignalSet { bits: 0x8000_0000_0000_4001 }.list() == [1, 15, 64]

expect SignalSet.of([1, 2, 33, 34, 35, 36, 40, 63, 64]).names()
  == "SIGHUP, SIGINT, SIG33, SIGRTMIN to SIGRTMIN+2, SIGRTMIN+6, SIGRTMIN+29 to SIGRTMIN+30"

expect SignalSet.of([1, 9, 11, 15, 19, 32, 33, 34]).list().filter(can_be_request) == [1, 15, 34]
