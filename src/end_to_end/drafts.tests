// Generated builds, for the tests that ship several releases of one font.
import ../sketches { Sketch, SmallSpacing }
import ./builds { write_build }

// Each has one break, which depends on how its own pair is spaced and on the column.
pub table Probe | text: Str {
  aa            | "aa aa"
  fa            | "fa fa"
  ai            | "ai ai"
}

pub type ProbePoints = Int where 17 <= it <= 23

// Builds differ only in their spacing, so nothing but a sample can make one breaking.
pub data Draft { spacings: [SmallSpacing; 3], probes: [(Probe, ProbePoints); 2] }

pub fn Draft.sketch(self) -> Sketch {
  Sketch {}.edited([
    :space_pair(:a, :a, @spacings[0]),
    :space_pair(:f, :a, @spacings[1]),
    :space_pair(:a, :i, @spacings[2]),
  ])
}

pub fn Draft.write(self, version: Str) {
  (widths, ligatures, kerning) = @sketch().tables()
  samples = @probes.map(((probe, column)) => "== Test | 16pt | {column}pt\n{probe.text}\n").join("")
  write_build(version, widths, kerning, ligatures: ligatures, units_per_em: 16, samples: samples)
}

// Sets every paragraph of the drafts with the plain typesetter, and leaves none out.
pub fn reflows_any(was: Sketch, now: Sketch, drafts: [Draft]) -> Bool {
  drafts.any(draft => draft.probes.any(((probe, column)) => {
    words = probe.text.words().map(word => "{word}")
    was.set(words, column, now) != now.set(words, column, was)
  }))
}
