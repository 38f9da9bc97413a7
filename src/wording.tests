test "changes of a kind share a line, but only pairs that changed are implied" {
  found: List<Change> = [
    :units_per_em(1000, 2048),
    :width(" ", 250, 251),
    :removed("fi"),
    :added("ä"),
    :added("ö"),
    :spacing("A", "V", -80, -60),
    :spacing("A", "W", -80, -60),
    :spacing("L", "V", -80, -60),
    :spacing("Ä", "T", -70, -60),
    :spacing("Ä", "V", -80, -60),
    :spacing("Ä", "W", -80, -60),
  ]

  expect describe_all(found) == [
    "units per em: 1000 → 2048",
    "width of space: 250 → 251",
    "removed ligature f_i",
    "new characters ä ö",
    "spacing of A Ä before V W: -80 → -60",
    "spacing of L before V: -80 → -60",
    "spacing of Ä before T: -70 → -60",
  ]
}
