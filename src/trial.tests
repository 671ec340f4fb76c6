import ./history { History }
import ./sample { Thread }
import ./signals { SignalSet }

const hup = SignalSet.of([1])
const plain = Thread { id: 1, name: "gateway" }
const handling = Thread { ..plain, caught: hup }

// Each spell's standing, its first and last samples, and the names of its culprits.
fn spells_of(way: expectation.Way, samples: [List<Thread>]) -> List<(Standing, Int, Int, Text)> {
  var history = History.new(hup, [Expectation { signal: 1, way }])
  for threads in samples { history.add(Sample { threads }, 0s, 0s) }
  history.trials[0].spells.map(
    spell => (
      spell.standing,
      Int(spell.first.number),
      Int(spell.last.number),
      spell.culprits.map(thread => thread.name).join(" "),
    )
  )
}

test "a spell lasts as long as its standing, even if the outcomes change" {
  expect spells_of(:handler, [
    [plain],
    [Thread { ..plain, ignored: hup }],
    [handling],
    [Thread { ..handling, blocked: hup }],
    [Thread { ..handling, state: :stopped }],
    [handling],
  ]) == [(:wrong, 0, 1, "gateway"), (:good, 2, 2, ""), (:waiting, 3, 4, ""), (:good, 5, 5, "")]
}

test "a spell has each thread that was to blame in it, under each of its names" {
  library = Thread { id: 2, name: "lib" }
  expect spells_of(:handler, [
    [plain],
    [library],
    [plain, Thread { ..library, name: "modbus" }],
    [handling],
    [library],
  ]) == [(:wrong, 0, 2, "gateway lib modbus"), (:good, 3, 3, ""), (:wrong, 4, 4, "lib")]
}

test "a thread is only blamed in a spell for what it did there" {
  init = Thread { ..plain, leads_init: true }
  library = Thread { id: 2, name: "lib" }
  expect spells_of(:ignored, [[init, library], [Thread { ..init, blocked: hup }, library]])
    == [(:good, 0, 0, ""), (:wrong, 1, 1, "lib")]
}
