// What a Tally holds at each stage of `explain`.
part of causes

spec fn Tally.total(self) -> Int { @causes.values().sum(cause => cause.units) }

spec fn Tally.times(self, changes: List<Change>) -> Int { @causes.get(changes)?.times else 0 }

spec fn Tally.units(self, changes: List<Change>) -> Int { @causes.get(changes)?.units else 0 }

// It has the widths and pairs of the first `count` glyphs, and nothing else.
spec fn Tally.has_measurements(self, was: Font, now: Font, run: [Glyph], count: Int) -> Bool {
  every changes: List<Change> {
    if changes is [change] {
      @times(changes) == uses(change, was, now, run, count)
        and @units(changes) == @times(changes) * size_of(change)
    } else {
      @times(changes) == 0
    }
  }
}

spec fn Tally.differs_by_ligatures(self, before: Tally, runs: Runs) -> Bool {
  every changes: List<Change> {
    @causes.get(changes) == before.causes.get(changes)
      or every change in changes { runs.is_ligature_change(change) }
  }
}

proof fn shares_are_fair(runs: Runs, measured: Tally, tally: Tally) {
  require measured.has_measurements(runs.was, runs.now, runs.new_run, runs.new_run.size)
  require tally.differs_by_ligatures(measured, runs)
  claim every _, cause in tally.causes { runs.is_fair(cause) }
  claim every change: Change { runs.uses(change) == 0 or tally.units([change]) != 0 }
}
