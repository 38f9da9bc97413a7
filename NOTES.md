# Notes

## Open questions
- **Is a spacing change that moves no sample a fix?** The spec names only removals and widths as
  always breaking, so it is. It could still move a customer's text, so the report lists the changes
  that no sample tries, and the release notes make no promise about them. A new ligature of old
  characters is an addition on the same terms.
- **Is a ligature a character?** Here it counts as one: removing it, or changing its width, is
  always breaking. So is changing the units per em, which rescales every width.
- **Which release decides the verdict?** The one shipped last. Otherwise every build after one
  breaking release would be breaking for good. Each earlier release gets its own verdict in the
  report. But a character that was removed, and comes back at another width, is breaking.
- **What is a build that changes no measurement?** A fix, since the spec has only three classes.

## Rules that must always hold
1. If I remove a character or alter a shipped width, even by one unit, the build is breaking,
   whatever my samples do.
2. If I regroup the spacing tables and every pair ends up as it was, nothing has changed.
3. I'm told of every change in a measurement, and of none that didn't happen.
4. If a line break in one of my samples moves, the build is breaking.
5. Every moved break is traced to changes that really happened, and they account for the move to
   the last font unit.
6. A shipped release is never changed or lost, and a breaking one is never saved unless I say so.
7. The release notes promise that line breaks stay only if that's so for all the text that they
   speak of, and not just for my samples. They warn of each earlier release that the build
   breaks.

## Other rules
- Numbers have OpenType's ranges: widths 0 to 65,535, spacing -32,768 to 32,767, and units per em 16
  to 16,384. A fraction is refused, never rounded. Sizes and columns are 0.01 to 1,000,000, with at
  most two decimals.
- A repeated row, a glyph in two groups of one side, or a pair or ligature with a glyph that has no
  width is refused. So is a build with no characters or no samples. Only the first mistake is
  reported.
- A ligature can't join a space. Glyphs are known by their characters, so there are no alternates.
- The pairs of an added or removed glyph belong to that change, and aren't listed as spacing changes.
- A sample's character that either font lacks is set as a stand-in: as wide in both as in the font
  that has it, or else half an em, and never spaced or joined. The report names these, for each
  release. If the em has changed, the width is scaled and rounded down, and the em is blamed for the
  difference.
- Text isn't normalized, so `ä` and `a` with a combining mark are different. A no-break space is a
  character like any other.
- In the samples, a run of spaces or tabs is one space. Any line that looks blank ends a paragraph,
  and invisible characters around a heading are ignored.
- A line that fits exactly fits. A word that's wider than its column gets a line of its own.
- Each column of a heading counts as a sample. Samples aren't saved: only the build's are used.
- Ligatures that change side by side in a word are blamed together.
- A font is known by its name, ignoring case and how accents were typed. A name with no releases is
  refused except by `ship --first`, so that a typing mistake can't pass as a new font. A first
  release is recorded as an addition.
- A version is a label that can be shipped once. Releases are ordered by when they were shipped, so
  enter a back catalogue from oldest to newest.
- An unreadable, missing or stray file among a font's releases stops any command that needs them.
  So does another font's release, a version that's there twice, or a saved ligature whose character
  has no width. If someone deletes the newest file by hand, that can't be noticed.
- If two runs ship the same font at once, the one that's overtaken saves nothing and says so.
