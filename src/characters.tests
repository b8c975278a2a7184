// Saves of characters that an earlier release let in.
import ./samples { carrying }

test "a character whose player no path can name can still be saved, but not joined by another" {
  var state = State {}
  ama = Character { player: "\u{fffd}", version: 1, inventory: carrying(1, []) }
  state.characters.insert("ama", ama)
  expect save(edit state, "ama", ama).version == 2
  expect save(edit state, "bih", Character { ..ama, version: 0 }) fails error.Error {
    status: 422,
    ..,
  }
}
