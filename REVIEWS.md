# Reviews

## 2027-01-09, at 91184bf
One bug was found. All that follows was seen on the built program.

Most of the inputs use this font, with 1000 units per em and no ligatures. widths.txt has `space 250`,
`T 600` and `a 500`, and release 1's kerning.txt has `T a -100`.

### Bug: a line that looks blank may not end a paragraph, so a breaking build ships as a fix
**Input.** Ship release 1 with these samples, where `<U+200F>` is a line with only that character.
It's an invisible direction mark, such as pasted Hebrew or Arabic text can carry.

    == S | 10pt | 23pt
    aaaa
    <U+200F>
    Ta Ta

Then `check` and `ship` build 2, which has the same samples and `T a -20`.

**The right answer** is a breaking change, with exit code 1 from both. NOTES.md says "Any line that
looks blank ends a paragraph", so `Ta Ta` is a paragraph. It's 2,250 units wide in release 1 and
2,410 in the build, in a column of 2,300, so its break moves (rule 4). The program does give that
answer if the line is empty, or has only U+00A0, U+200B or U+3000.

**What it did.** `check` exits with 0 and says "F 2 is a fix: it respaces 1 pair, and reflows no
sample". `ship` saves the build without `--breaking`, and its notes say that no sample reflows. The
two paragraphs are set as one, with the mark as a word between them. The only hint is `U+200F` among
the stand-ins in `check`. U+200E, U+202C and the soft hyphen U+00AD give the same verdict.

### For the owner to decide
These look deliberate, or need a slip by the user, but each could hurt. The worst come first.
1. **A large respacing can be a fix, with no hint that it wasn't really tried.** With `T a 400` and
   the sample `Ta Ta` in 100mm, where no break could move, the pair isn't listed under "In no sample".
   The notes do say that a tight line elsewhere could move.
2. **Deleting the newest release isn't noticed.** Release 2 added `b 500`. With its file gone, a build
   with `b 510` shipped as an addition. Two files that had swapped names weren't noticed either.
   README.md advises version control, but this project's .gitignore ignores the default `releases`.
3. **A font's folder that's renamed hides its releases, except from `list`.** That includes a change
   only of case, or of how `ä` is encoded, which a copy between systems can make. `list` shows the
   font, but `check` says that it has no release and advises `ship --first`. That then saved a second
   "Säntis 1", with a character removed, as a first release.
4. **A mistyped heading becomes text.** After an earlier heading, `= B | 10pt | 23pt` and the `Ta Ta`
   below it are set in that heading's column, and build 2 above passes as a fix.
5. **Accents that are typed apart don't try the accented letter.** With `T ä` going from -100 to -20,
   and `Tä Tä` in 23pt written with U+0308, the build ships as a fix. `check` lists the pair as in no
   sample and the mark as a stand-in, but `ship` says neither.
6. **With `--omit-spacing`, the notes can be breaking and list no change** (NOTES.md's open question).
   `T a -99`, `Ta Ta` in 22.5pt and `--omit-spacing 1` give only the headline and "may reflow".
7. **Slight respacing isn't added up.** Three releases that each moved `T a` by 2, shipped with
   `--omit-spacing 2`, never mention the pair, though it moved by 6.
8. **A character that comes back after the em has changed is judged backwards.** `b` was 500 of 1000,
   and was removed as the em went to 2000. At 1000, its old size on the page, it's breaking. At 500,
   half that size, it's an addition.
9. **A very long paragraph in a very wide range is slow.** With every pair respaced, 20,000 words in
   one paragraph took 53 seconds in `0.01pt..1000000pt`, and 1.2 in `60mm..120mm`.

### Tried, with nothing else found
- About 2,000 random histories of four releases, against a separate typesetter, with groups,
  ligatures, stand-ins, changes of em and saved samples. Compared: every release's verdict, the exit
  code, the sums of traces, the number of a range's columns that move, the pairs that
  `--omit-spacing` keeps, and `history`. Ranges' summaries were compared with their columns written out.
- The edges and odd spellings of N, lengths, ranges and font names. `--omit-spacing x --omit-spacing 2`
  is accepted, which seems harmless.
- An archive with a file cut short or missing, a copy inside it, and links in and out of it and of a
  build. A full disk for the output. Four runs of `ship` at once, 40 times: just one saved each time.
- 100,000 words in `60mm..120mm`, in paragraphs of 100 (2 seconds, also with a new em) and in one (6).

## 2027-01-09, second review, at 61a895e
One new bug was found. The code hasn't changed, so the bug above is still open too. All that follows
was seen on the built program, with the same small font unless it says otherwise.

### Bug: a control character hides a heading, so a breaking build ships as a fix
**Input.** Ship release 1 with these samples. `<U+001A>` is that one byte, the end-of-file mark that
some Windows tools add, and which can be left in the middle when two files are joined.

    == A | 10pt | 100mm
    aaaa

    <U+001A>== B | 10pt | 23pt
    Ta Ta

Then `check` and `ship` build 2, which has the same samples and `T a -20`.

**The right answer** is a breaking change, with exit code 1 from both. NOTES.md says "invisible
characters around a heading are ignored", so `Ta Ta` is set in 23pt, where its break moves (rule 4).
The program does give that answer without the byte, or with U+FEFF or U+200E in its place. A refusal
that names the line, as font.txt gives for a control character, would at least be safe.

**What it did.** `check` exits with 0 and says "F 2 is a fix: it respaces 1 pair, and reflows no
sample". `ship` saves the build without `--breaking`, and its notes say that no sample reflows.
Heading B and its text are set as a paragraph of A, in 100mm. The only hint is `U+001A`, `=` and `|`
among the stand-ins in `check`. Every control character that isn't white space does the same (U+0000,
U+0008, U+0010, U+007F and so on), and so do U+FFF9 to U+FFFC and the blank U+2800. After the heading,
the same characters are refused with exit code 2.

### More for the owner to decide
These look deliberate, or need a slip by the user, but each could hurt. The worst come first.
1. **A new ligature's spacing is never listed as untried.** Release 1 has `f 300`, `i 200` and
   `i a -100`. Build 2 adds `f_i 500`, so `fia` loses that spacing, and `fia fia` moves in 21pt. With
   a sample that has only `fi`, it's an addition, and nothing is under "In no sample". The report is
   the same with `f_i a 400`. The notes do say that a tight line elsewhere could move.
2. **An invisible character in a sample's text is set half an em wide,** if the font lacks it. With
   a soft hyphen, U+200B, U+200E or U+FEFF in `Ta Ta` at 23pt, the line is too long in both fonts, so
   build 2 passes as a fix. `check` names the stand-in, but `ship` doesn't.
3. **`notes` for a version that's been shipped compares it with itself.** After release 2 was shipped
   with `a 510` as breaking, `notes 2` printed "F 2: a fix" and "No measurement has changed", without
   the width. It did warn those updating from 1. Neither `notes` nor `check` says that the version
   has been shipped. `history` has the true notes.
4. **Joining a file that has no last line end hides the next heading.** `aaaa== B | 10pt | 23pt` is
   taken for text, and build 2 passes as a fix. So it does with only U+2029 before the `==`.
5. **A first release can't be tried before it's saved for good.** `check` and `notes` refuse it, and
   `ship --first` names no stand-ins. It accepted a font with no `space`, and samples with none of
   the font's characters. Adding `space 250` later was an addition, whose notes say that documents
   keep their line breaks if they use only the old characters.
6. **An update to an older line is judged against the newer one.** After 1 and a breaking 2, a 1.1
   that only adds `b` to 1 is breaking. Its notes list `width of a: 510 → 500`, which is no change for
   its customers, and 2.1's then list `removed character b`.
7. **Time and the report grow with the square of the releases,** if each brings new samples. With 48
   releases, each with 500 new words in `60mm..120mm` and all 2,704 pairs of 52 letters respaced,
   `check` took 14 seconds and printed about 150 MB, for a build that changed nothing.
8. **A version can seem to be shipped twice.** `1`, and `1` followed by U+00A0 or U+200B, are
   different labels that look alike in `list`.
9. **`list` prints nothing and exits with 0** if `--archive` is mistyped, or if `releases` is a link
   that leads nowhere, as to a drive that isn't mounted.

### Tried, with nothing else found
- 3,000 random pairs of fonts with overlapping ligatures, against a separate typesetter, for the
  printed text that the first review didn't compare: the `was` and `now` lines, which lines follow
  the one above, the word that moves, the order of causes and which work against the move, "In no
  sample", and the counts in the headline.
- 6,000 samples files made of control, invisible and heading-like characters. Each was refused, or
  was shipped and then loaded again from the archive. Every control, format and space character,
  before and after a heading.
- An archive that was written in turn by four earlier versions of the program (3899b09, 87a766e,
  fd807fa and 769bbe4). Today's reads it all, and 87a766e refuses the files that are too new for it.
- `ship` killed at a random moment about 200 times, and stopped by a limit on file size. The archive
  stayed readable, with no stray file.
- Near misses of `--breaking`, an empty or repeated `--archive`, a linked archive, relative paths,
  and files in Latin-1, in UTF-16 or full of zeros.
- 20,000 short paragraphs in a range, 10,000 headings, 200 columns in one heading, a word of 500,000
  letters, and ranges with a new em: 3 seconds at most. Unchanged groups that stand for 100 million
  pairs took 10.
