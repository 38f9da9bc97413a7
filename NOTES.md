# Notes

## Rules that must always hold
1. If I remove a character or alter a shipped width, even by one unit, the build is breaking,
   whatever my samples do.
2. If I regroup the spacing tables and every pair ends up as it was, nothing has changed.
3. I'm told of every change in a measurement, with its true numbers, and of none that didn't happen.
   Only the release notes may leave any out, and only the pairs that differ from the latest release
   by at most the N of `--omit-spacing`. A valid N shortens that list and does nothing else: the
   verdict, the sentence about line breaks, the warning, whether `ship` accepts the build, and the
   measurements and samples that it saves are those of the real build.
4. If a paragraph breaks differently in the build than in some release, the build is breaking from
   that release. That goes for the build's samples, and for every paragraph that I've ever shipped
   with the font, whatever the build's own samples now say.
5. Every moved break is traced to changes that really happened, and they account for the move to
   the last font unit. In a range, that's for the narrowest column that moves.
6. A shipped release is never changed or lost. Whichever version of the program shipped it, it still
   opens, with its samples as they were saved. A breaking one is never saved unless I say so.
7. The release notes promise that line breaks stay only if that's so for all the text that they
   speak of, and not just for my samples. They warn of each earlier release that the build
   breaks.
8. Leaving out a repeated paragraph never changes a verdict or a warning.
9. A range's verdict, and the columns said to move, are exactly what I'd get by writing out each of
   its columns, even if the em has changed.
10. A range's summary names only changes that really happened.
11. Characters that I can't see never hide a heading or a blank line.
12. While the archive has a readable release of a font, no build of it ships as a first release.

## Other rules
### Tables
- Numbers have OpenType's ranges: widths 0 to 65,535, spacing -32,768 to 32,767, and units per em 16
  to 16,384. A fraction is refused, never rounded.
- A repeated row, a glyph in two groups of one side, or a pair or ligature with a glyph that has no
  width is refused. So is a build with no characters. Only the first mistake is reported.
- A ligature can't join a space. Glyphs are known by their characters, so there are no alternates.

### Samples
- Sizes and columns are 0.01 to 1,000,000, with at most two decimals. A range's ends are lengths in
  the same unit, the first less than the second, with no spaces. Anything else, or a range as a size,
  is refused like a bad length.
- Whether a line ends like a heading is judged as it looks: any white space or U+2800 in its size and
  columns counts as a space, and other invisible characters as nothing.
- In a line of text, a run of spaces or tabs is one space. Other invisible characters are set like
  any character, even a no-break space, a thin space and Unicode's line and paragraph separators.
  Text isn't normalized, so `ä` and `a` with a combining mark are different.
- A stand-in is as wide as in the font that has the character, or else half an em, and is never
  spaced or joined. If the em has changed, the width is scaled and rounded down, and the em is blamed
  for the difference.
- A line that fits exactly fits. A word that's wider than its column gets a line of its own.

### The report and the notes
- A character that comes back is compared in font units, whatever the em. So after the em is doubled,
  it's an addition at its old number, and breaking at twice that.
- The pairs of an added or removed glyph belong to that change, and aren't listed as spacing changes.
  A new ligature's are only ever listed under "In no sample", whether or not the ligature is too.
- A pair counts as tried if it's anywhere in a sample, even where no break could move: in a short
  line, or in Chinese text with no spaces.
- Each column of a heading counts as a sample, and so does each range. In a headline, a saved one
  counts if a paragraph that wasn't left out moves.
- Ligatures that change side by side in a word are blamed together.
- In a summary, the change with the highest count comes first, and ties go by the line's text, in
  code point order. Changes that are blamed together get a line each.
- "The same lines move" is said of a range only if the same columns move too, even beyond the five
  stretches that are printed, with the same changes and counts.
- The notes promise nothing about line breaks after a respacing, or after a new ligature.
- Slight respacing isn't added up over releases, so a pair that drifts by at most N each time may
  never be in the notes.

### The archive
- A font is known by its name, ignoring case and how accents were typed, so under a new name it's a
  new font. A name with no releases is refused except by `ship --first`, so that a typing mistake
  can't pass as a new font. A first release is recorded as an addition.
- A version is only a label. Releases are ordered by when they were shipped, so enter a back
  catalogue from oldest to newest.
- A range is saved as its two ends, so the archive doesn't grow with the number of its columns.
- An unreadable, missing or stray file among a font's releases stops any command that needs them.
  So does another font's release, a version that's there twice, a saved ligature whose character has
  no width, or saved samples that no build could have had, such as a column of zero, a range that
  runs backwards or an empty list.
- A misplaced release is looked for in every file that has `.json` in its name, in any case, and isn't
  hidden. That's at any depth of the archive, hidden folders included. Only the first is reported.
- A link that leads out of a build's folder, or out of the archive, is refused.
- If two runs ship the same font at once, the one that's overtaken saves nothing and says so.
