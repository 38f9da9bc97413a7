import ./sample_file { read }

test "a column is converted to font units exactly" {
  expect read("== A | 10pt | 200pt\na")[0].room(1000) == 20_000
  expect read("== A | 72pt | 25.4mm\na")[0].room(2048) == 2048
  expect read("== A | 10pt | 80mm\na")[0].room(1000) == 22_677
  expect read("== A | 0.01pt | 1000000mm\na")[0].room(16_384) == 4_644_283_464_566
}
