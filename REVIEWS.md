# Reviews

## 2027-01-09, at 91184bf
One bug was found. All that follows was seen on the built program.

Most of the inputs use this font, with 1000 units per em and no ligatures. widths.txt has `space 250`,
`T 600` and `a 500`, and release 1's kerning.txt has `T a -100`.

### Bug: a line that looks blank may not end a paragraph, so a breaking build ships as a fix
**Input.** Ship release 1 with these samples, where `<U+200F>` is a line with only that character.
It's an invisible direction mark, such as pasted Hebrew or Arabic text can carry.

    == S | 10pt | 23pt
    aaaa
    <U+200F>
    Ta Ta

Then `check` and `ship` build 2, which has the same samples and `T a -20`.

**The right answer** is a breaking change, with exit code 1 from both. NOTES.md says "Any line that
looks blank ends a paragraph", so `Ta Ta` is a paragraph. It's 2,250 units wide in release 1 and
2,410 in the build, in a column of 2,300, so its break moves (rule 4). The program does give that
answer if the line is empty, or has only U+00A0, U+200B or U+3000.

**What it did.** `check` exits with 0 and says "F 2 is a fix: it respaces 1 pair, and reflows no
sample". `ship` saves the build without `--breaking`, and its notes say that no sample reflows. The
two paragraphs are set as one, with the mark as a word between them. The only hint is `U+200F` among
the stand-ins in `check`. U+200E, U+202C and the soft hyphen U+00AD give the same verdict.

### For the owner to decide
These look deliberate, or need a slip by the user, but each could hurt. The worst come first.
1. **A large respacing can be a fix, with no hint that it wasn't really tried.** With `T a 400` and
   the sample `Ta Ta` in 100mm, where no break could move, the pair isn't listed under "In no sample".
   The notes do say that a tight line elsewhere could move.
2. **Deleting the newest release isn't noticed.** Release 2 added `b 500`. With its file gone, a build
   with `b 510` shipped as an addition. Two files that had swapped names weren't noticed either.
   README.md advises version control, but this project's .gitignore ignores the default `releases`.
3. **A font's folder that's renamed hides its releases, except from `list`.** That includes a change
   only of case, or of how `ä` is encoded, which a copy between systems can make. `list` shows the
   font, but `check` says that it has no release and advises `ship --first`. That then saved a second
   "Säntis 1", with a character removed, as a first release.
4. **A mistyped heading becomes text.** After an earlier heading, `= B | 10pt | 23pt` and the `Ta Ta`
   below it are set in that heading's column, and build 2 above passes as a fix.
5. **Accents that are typed apart don't try the accented letter.** With `T ä` going from -100 to -20,
   and `Tä Tä` in 23pt written with U+0308, the build ships as a fix. `check` lists the pair as in no
   sample and the mark as a stand-in, but `ship` says neither.
6. **With `--omit-spacing`, the notes can be breaking and list no change** (NOTES.md's open question).
   `T a -99`, `Ta Ta` in 22.5pt and `--omit-spacing 1` give only the headline and "may reflow".
7. **Slight respacing isn't added up.** Three releases that each moved `T a` by 2, shipped with
   `--omit-spacing 2`, never mention the pair, though it moved by 6.
8. **A character that comes back after the em has changed is judged backwards.** `b` was 500 of 1000,
   and was removed as the em went to 2000. At 1000, its old size on the page, it's breaking. At 500,
   half that size, it's an addition.
9. **A very long paragraph in a very wide range is slow.** With every pair respaced, 20,000 words in
   one paragraph took 53 seconds in `0.01pt..1000000pt`, and 1.2 in `60mm..120mm`.

### Tried, with nothing else found
- About 2,000 random histories of four releases, against a separate typesetter, with groups,
  ligatures, stand-ins, changes of em and saved samples. Compared: every release's verdict, the exit
  code, the sums of traces, the number of a range's columns that move, the pairs that
  `--omit-spacing` keeps, and `history`. Ranges' summaries were compared with their columns written out.
- The edges and odd spellings of N, lengths, ranges and font names. `--omit-spacing x --omit-spacing 2`
  is accepted, which seems harmless.
- An archive with a file cut short or missing, a copy inside it, and links in and out of it and of a
  build. A full disk for the output. Four runs of `ship` at once, 40 times: just one saved each time.
- 100,000 words in `60mm..120mm`, in paragraphs of 100 (2 seconds, also with a new em) and in one (6).
