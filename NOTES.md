# Notes

## Open questions
- **Is a spacing change that moves no sample a fix?** The spec names only removals and widths as
  always breaking, so it is. It could still move a customer's text, so the report lists the changes
  that no sample tries, and the release notes make no promise about them. A new ligature of old
  characters is an addition on the same terms.
- **Is a ligature a character?** Here it counts as one: removing it, or changing its width, is
  always breaking. So is changing the units per em, which rescales every width.
- **Which release decides the verdict?** The one shipped last. Otherwise every build after one
  breaking release would be breaking for good. Each earlier release gets its own verdict in the
  report. But a character that was removed, and comes back at another width, is breaking.
- **What is a build that changes no measurement?** A fix, since the spec has only three classes.

## Rules that must always hold
1. If I remove a character or alter a shipped width, even by one unit, the build is breaking,
   whatever my samples do.
2. If I regroup the spacing tables and every pair ends up as it was, nothing has changed.
3. I'm told of every change in a measurement, and of none that didn't happen.
4. If a line break in one of my samples moves, the build is breaking.
5. Every moved break is traced to changes that really happened, and they account for the move to
   the last font unit.
6. A shipped release is never changed or lost, and a breaking one is never saved unless I say so.
