// Crashes, power cuts, a failing disk and two runs at once.
import server/scenarios { check_all_or_nothing, check_concurrent }
import ./builds { with_builds, write_build }

// After 1.1, shipping 1.0.1 would remove a character.
table Concurrent | arguments: Str {
  ship_fix       | "ship 1.0.1"
  ship_addition  | "ship 1.1"
  check          | "check 1.0.1"
  list           | "list"
}

test "two commands at once act as if one ran after the other" (
  first: Concurrent,
  second: Concurrent,
) with scenarios {
  with_builds(() => check_concurrent(first.arguments, second.arguments, reads: ["list"], busy: [
    "meanwhile",
  ]))
}

test "two first releases at once act as if one was shipped after the other" with scenarios {
  with_builds(() => {
    write_build("8", name: "Rigi")
    write_build("9", name: each("Rigi", "Pilatus"))
    check_concurrent("ship 8 --first", "ship 9 --first", reads: ["list"], busy: ["meanwhile"])
  })
}

test "whatever fails, a release is saved whole or not at all" with scenarios {
  with_builds(() => { check_all_or_nothing("ship 1.1", reads: ["list"]) })
}

test "whatever fails, a first release is saved whole or not at all" with scenarios {
  with_builds(() => {
    write_build("9", name: "Rigi")
    check_all_or_nothing("ship 9 --first", reads: ["list"])
  })
}
