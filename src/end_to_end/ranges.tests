// Ranges of columns: their summaries, and how they're saved.
import server/scenarios { CommandResult, run_command }
import ../main { on_machine, refused, saved_text }
import ./builds { plain, write_alp }

const tight_range = "== Tight | 10pt | 20pt..40pt\nTa Ta Ta\n"

const exact_trace = """
      was  1 | Ta Ta
      now  1 | Ta
      now  2 | Ta
      Line 1 has no room for "Ta", which fitted with 0 units to spare and is now 160 over:
        +160  spacing of T before a: -100 → -20 (2 times)
      Line 2 moves because line 1 did.
      Line 2 has no room for "Ta", which would have fitted with 0 units to spare and is now 160 over:
        +160  spacing of T before a: -100 → -20 (2 times)
  """

test "a range that moves is summed up, and its narrowest column that moves is traced"
    with scenarios {
  on_machine(() => {
    write_alp("1.0", -100, tight_range)
    write_alp("1.1", -20, tight_range)
    expect run_command("ship 1.0 --first").exit_code == 0
    once = """
      Alp 1.1 is a breaking change: it respaces 1 pair, and reflows 1 sample.

      Changes since 1.0
        spacing of T before a: -100 → -20

      Samples, compared with 1.0
        "Tight", 10pt in 20pt..40pt, moves in 400 of 2,001 columns
          at 22.5pt..24.09pt, 35pt..37.39pt
          spacing of T before a: -100 → -20, in 400 columns

        "Tight", 10pt in 22.5pt, paragraph 1
      {exact_trace}

      """
    expect run_command("check 1.1") == CommandResult { exit_code: 1, stdout: once }
    write_alp("1.1", -20, "== Wide | 10pt | 0.01pt..1000000pt 30pt 20pt..22.5pt\nTa Ta Ta\n")
    thrice = """
      Alp 1.1 is a breaking change: it respaces 1 pair, and reflows 3 samples.

      Changes since 1.0
        spacing of T before a: -100 → -20

      Samples, compared with 1.0
        "Wide", 10pt in 0.01pt..1000000pt, moves in 400 of 100,000,000 columns
          at 22.5pt..24.09pt, 35pt..37.39pt
          spacing of T before a: -100 → -20, in 400 columns

        "Wide", 10pt in 22.5pt, paragraph 1
      {exact_trace}

        "Wide", 10pt in 20pt..22.5pt, moves in 1 of 251 columns
          at 22.5pt
          spacing of T before a: -100 → -20, in 1 column

        "Wide", 10pt in 22.5pt, paragraph 1
      {exact_trace}

        "Tight" from 1.0, 10pt in 20pt..40pt, moves in 400 of 2,001 columns
          at 22.5pt..24.09pt, 35pt..37.39pt
          spacing of T before a: -100 → -20, in 400 columns

        "Tight" from 1.0, 10pt in 22.5pt, paragraph 1
      {exact_trace}

      """
    expect run_command("check 1.1") == CommandResult { exit_code: 1, stdout: thrice }
  })
}

test "a summary has five stretches, and every paragraph's causes by their counts" with scenarios {
  on_machine(() => {
    write_alp("1.0", -100, plain)
    samples = "== Proof | 10pt | 7mm..25mm\noo ao oo Tao\n\nTa oo Ta ao Ta oo\n"
    write_alp("1.1", -20, samples, more_pairs: "o o -30\na o 40\n")
    expect run_command("ship 1.0 --first").exit_code == 0
    expected = """
      Alp 1.1 is a breaking change: it respaces 3 pairs, and reflows 1 sample.

      Changes since 1.0
        spacing of T before a: -100 → -20
        spacing of a before o: 0 → 40
        spacing of o before o: 0 → -30

      Samples, compared with 1.0
        "Proof", 10pt in 7mm..25mm, moves in 310 of 1,801 columns
          at 7.94mm..8.36mm, 9.71mm..10.01mm, 12.28mm..12.8mm, 16.76mm..17.35mm, 18.53mm..18.87mm and 1 more
          spacing of T before a: -100 → -20, in 303 columns
          spacing of a before o: 0 → 40, in 303 columns
          spacing of o before o: 0 → -30, in 7 columns

        "Proof", 10pt in 7.94mm, paragraph 1
          was  1 | oo ao
          now  1 | oo
          now  2 | ao
          Line 1 has no room for "ao", which fitted with 0 units to spare and is now 10 over:
             +40  spacing of a before o: 0 → 40
             -30  spacing of o before o: 0 → -30, which works against the move
          Line 2 moves because line 1 did.
          Line 2 has no room for "oo", which would have fitted with 0 units to spare and is now 10 over:
             +40  spacing of a before o: 0 → 40
             -30  spacing of o before o: 0 → -30, which works against the move

        "Proof", 10pt in 7.94mm, paragraph 2
          was  1 | Ta oo
          was  2 | Ta ao
          was  3 | Ta oo
          now  1 | Ta
          now  2 | oo
          now  3 | Ta
          now  4 | ao
          now  5 | Ta
          now  6 | oo
          Line 1 has no room for "oo", which fitted with 0 units to spare and is now 50 over:
             +80  spacing of T before a: -100 → -20
             -30  spacing of o before o: 0 → -30, which works against the move
          Line 2 moves because line 1 did.
          Line 2 has no room for "Ta", which would have fitted with 0 units to spare and is now 50 over:
             +80  spacing of T before a: -100 → -20
             -30  spacing of o before o: 0 → -30, which works against the move
          Line 3 has no room for "ao", which fitted with 0 units to spare and is now 120 over:
             +80  spacing of T before a: -100 → -20
             +40  spacing of a before o: 0 → 40
          Line 4 moves because line 3 did.
          Line 4 has no room for "Ta", which would have fitted with 0 units to spare and is now 120 over:
             +80  spacing of T before a: -100 → -20
             +40  spacing of a before o: 0 → 40
          Line 5 has no room for "oo", which fitted with 0 units to spare and is now 50 over:
             +80  spacing of T before a: -100 → -20
             -30  spacing of o before o: 0 → -30, which works against the move
          Line 6 moves because line 5 did.

      """
    expect run_command("check 1.1") == CommandResult { exit_code: 1, stdout: expected }
  })
}

test "a range is saved as its ends, and later builds are set in it" with scenarios {
  on_machine(() => {
    write_alp("1.0", -100, tight_range)
    write_alp("1.1", -20, "== Plain | 10pt | 30pt\nTa Ta Ta\n")
    write_alp("1.2", -20, plain)
    expect run_command("ship 1.0 --first") == CommandResult {
      stdout: "Alp 1.0: the first release\n\nIt has 4 characters and 0 ligatures.\n",
    }

    // Later versions of the program have to read this too.
    expect saved_text("releases/alp/0001.json")
      .contains(`"column":{"amount":20.00,"unit":"pt"},"up_to":40.00,"paragraphs"`)
    expect run_command("ship 1.1") == CommandResult {
      exit_code: 1,
      stderr: "reflow: Alp 1.1 is a breaking change. To ship it anyway, add --breaking\n",
    }

    expect run_command("ship 1.1 --breaking").exit_code == 0
    expect run_command("notes 1.2").stdout.contains("may reflow if you're updating from 1.0.\n")
    expect run_command("check 1.2").stdout.contains(
      "From 1.0 it's a breaking change: it respaces 1 pair, and reflows 1 sample.\n"
        + "  \"Tight\" from 1.0, 10pt in 20pt..40pt, moves in 400 of 2,001 columns\n"
        + "    at 22.5pt..24.09pt, 35pt..37.39pt\n"
    )
  })
}

test "a range that doesn't move prints nothing, and a bad one is refused" with scenarios {
  on_machine(() => {
    write_alp("1.0", -100, plain)
    write_alp("1.1", -20, "== Near | 10pt | 20pt..22.49pt 24.1pt..34.99pt\nTa Ta Ta\n")
    expect run_command("ship 1.0 --first").exit_code == 0
    expected = """
      Alp 1.1 is a fix: it respaces 1 pair, and reflows no sample.

      Changes since 1.0
        spacing of T before a: -100 → -20

      Samples, compared with 1.0
        No line break moves.

      """
    expect run_command("check 1.1") == CommandResult { stdout: expected }
    write_alp("1.1", -20, "== Mixed | 10pt | 60mm..400pt\nTa Ta Ta\n")
    expect run_command("check 1.1") == refused(
      `samples.txt:1: "60mm..400pt" isn't a length from 0.01 to 1000000, such as 9.5pt or 60mm, `
        + "or a range of them in one unit, narrowest first, such as 60mm..120mm"
    )
  })
}
