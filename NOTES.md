# Notes

## Open questions
- Should two new ligatures side by side be listed under "In no sample" too? With a new `f_i`, `fifi`
  loses the spacing of `i` before `f`. For now a new ligature is only paired with the glyphs that both
  fonts have, so that isn't listed.

## Rules that must always hold
1. If I remove a character or alter a shipped width, even by one unit, the build is breaking,
   whatever my samples do.
2. If I regroup the spacing tables and every pair ends up as it was, nothing has changed.
3. I'm told of every change in a measurement, and of none that didn't happen. Only the release notes
   may leave any out, and only the slight respacing that I ask them to.
4. If a line break in one of my samples moves, the build is breaking.
5. Every moved break is traced to changes that really happened, and they account for the move to
   the last font unit. In a range, that's for the narrowest column that moves.
6. A shipped release is never changed or lost, and neither are its samples. A breaking one is never
   saved unless I say so.
7. The release notes promise that line breaks stay only if that's so for all the text that they
   speak of, and not just for my samples. They warn of each earlier release that the build
   breaks.
8. If a paragraph that I've ever shipped with a font breaks differently in the build than in some
   release, the build is breaking from that release, whatever its own samples now say.
9. Leaving out a repeated paragraph never changes a verdict or a warning.
10. A range's verdict, and the columns said to move, are exactly what I'd get by writing out each of
    its columns, even if the em has changed.
11. A range's summary names only changes that really happened.
12. A pair that differs from the latest release by more than the N of `--omit-spacing` is always in
    the notes, with its true numbers. Without the option, every respaced pair is.
13. A valid N never changes whether `ship` accepts a build, or the measurements, samples and verdict
    that it saves.
14. Every release that has been or can be shipped still opens, with its samples as they were saved.
15. Characters that I can't see never hide a heading or a blank line.
16. While the archive has a readable release of a font, no build of it ships as a first release.
17. `--omit-spacing` shortens only the list of pairs. The verdict, the sentence about line breaks and
    the warning are those of the real build.

## Other rules
- A respacing that moves no sample is a fix, and a new ligature of old characters that moves none is
  an addition. The release notes make no promise about either. A pair counts as tried if it's
  anywhere in a sample, even where no break could move: in a short line, or in Chinese text with no
  spaces.
- A ligature counts as a character: removing it, or changing its width, is always breaking. So is
  changing the units per em.
- The release shipped last decides the verdict, and each earlier one gets its own in the report. But
  a character that was removed, and comes back at another width, is breaking.
- A character that comes back is compared in font units, whatever the em. So after the em is doubled,
  it's an addition at its old number, and breaking at twice that.
- A build that changes no measurement is a fix.
- A font can't be renamed. Under a new name it's a new font, with no releases.
- A number that's edited by hand in the archive, or a deleted newest release, need not be noticed.
- Numbers have OpenType's ranges: widths 0 to 65,535, spacing -32,768 to 32,767, and units per em 16
  to 16,384. A fraction is refused, never rounded. Sizes and columns are 0.01 to 1,000,000, with at
  most two decimals.
- A repeated row, a glyph in two groups of one side, or a pair or ligature with a glyph that has no
  width is refused. So is a build with no characters or no samples. Only the first mistake is
  reported.
- A ligature can't join a space. Glyphs are known by their characters, so there are no alternates.
- The pairs of an added or removed glyph belong to that change, and aren't listed as spacing changes.
  A new ligature's are only ever listed under "In no sample", whether or not the ligature is too.
- Slight respacing isn't added up over releases, so a pair that drifts by at most N each time may
  never be in the notes.
- A sample's character that either font lacks is set as a stand-in: as wide in both as in the font
  that has it, or else half an em, and never spaced or joined. The report names these, for each
  release. If the em has changed, the width is scaled and rounded down, and the em is blamed for the
  difference.
- Text isn't normalized, so `ä` and `a` with a combining mark are different. A no-break space is a
  character like any other, and so are a thin space and Unicode's line and paragraph separators.
- In the samples, a run of spaces or tabs is one space. Other invisible characters in a line of text
  are set like any character.
- Whether a line ends like a heading is judged as it looks: any white space or U+2800 in its size and
  columns counts as a space, and other invisible characters as nothing.
- A line that fits exactly fits. A word that's wider than its column gets a line of its own.
- Each column of a heading counts as a sample, and so does each range. In a headline, a saved one
  counts if a paragraph that wasn't left out moves.
- A range's ends are lengths in the same unit, the first less than the second, with no spaces.
  Anything else, or a range as a size, is refused like a bad length.
- In a summary, the change with the highest count comes first, and ties go by the line's text, in
  code point order. Changes that are blamed together get a line each.
- "The same lines move" is said of a range only if the same columns move too, even beyond the five
  stretches that are printed, with the same changes and counts.
- Neither time nor the archive grows with the mere number of columns in a range.
- Ligatures that change side by side in a word are blamed together.
- A font is known by its name, ignoring case and how accents were typed. A name with no releases is
  refused except by `ship --first`, so that a typing mistake can't pass as a new font. A first
  release is recorded as an addition.
- A version is a label that can be shipped once. Releases are ordered by when they were shipped, so
  enter a back catalogue from oldest to newest.
- An unreadable, missing or stray file among a font's releases stops any command that needs them.
  So does another font's release, a version that's there twice, a saved ligature whose character has
  no width, or saved samples that no build could have had, such as a column of zero, a range that
  runs backwards or an empty list. Samples that any earlier version of the program accepted are fine.
- A misplaced release is looked for in every file that has `.json` in its name, in any case, and isn't
  hidden. That's at any depth of the archive, hidden folders included. Only the first is reported.
- A link that leads out of a build's folder, or out of the archive, is refused.
- If two runs ship the same font at once, the one that's overtaken saves nothing and says so.
