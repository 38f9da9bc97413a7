// These tests run the real main on a simulated machine.
import json
import server/scenarios {
  CommandResult, check_all_or_nothing, check_concurrent, read_file, run_command, write_file,
}
import ./end_to_end/builds {
  alp_saved_earlier, letters, plain, with_builds, write_alp, write_build,
}
import ./end_to_end/drafts { Draft, reflows_any }

pub fn on_machine(scene: fn()) { scenarios.run(main, autostart: false, scene) }

pub fn refused(message: Str) -> CommandResult {
  CommandResult { exit_code: 2, stderr: "reflow: {message}\n" }
}

test "a breaking change is only shipped on request" with scenarios {
  with_builds(() => {
    expect run_command("ship 1.0.1").exit_code == 0
    expect run_command("ship 1.1").exit_code == 0
    expect run_command("ship 2.0") == CommandResult {
      exit_code: 1,
      stderr: "reflow: Säntis 2.0 is a breaking change. To ship it anyway, add --breaking\n",
    }

    expect run_command("list").stdout == "Säntis: 1.0 (addition), 1.0.1 (fix), 1.1 (addition)\n"
    expect run_command("ship 2.0 --breaking").exit_code == 0
    expect run_command("list").stdout.ends_with("1.1 (addition), 2.0 (breaking)\n")
  })
}

test "a character that's back at another width is only shipped on request" with scenarios {
  with_builds(() => {
    write_build("3", widths: letters.replace("z 2", ""))
    expect run_command("ship 3 --breaking").exit_code == 0
    write_build("4", widths: letters.replace("z 2", "z 3"))
    expect run_command("ship 4").exit_code == 1
    expect run_command("ship 4 --breaking").stdout
      .contains("Breaking\n  width of z, last shipped in 1.0: 2 → 3\n")
    expect run_command("list").stdout == "Säntis: 1.0 (addition), 3 (breaking), 4 (breaking)\n"
  })
}

test "a mistyped flag ships nothing" with scenarios {
  with_builds(() => {
    expect run_command("ship 1.1 --braking").exit_code == 2
    expect run_command("list").stdout == "Säntis: 1.0 (addition)\n"
  })
}

pub fn saved_text(path: Str) -> Text { read_file(path) else panic("it was shipped") }

pub fn damage(message: Str) -> CommandResult { refused("the archive is damaged: {message}") }

pub fn headline(arguments: Str) -> Text {
  outcome = run_command(arguments)
  "{outcome.exit_code} {outcome.stdout.lines()[0]}"
}

test "the notes that were drafted are printed by ship, and kept" with scenarios {
  with_builds(() => {
    drafted = run_command("notes 1.1")
    expect drafted.stdout.starts_with("Säntis 1.1: an addition\n")
    expect run_command("ship 1.1") == drafted
    first = "Säntis 1.0: the first release\n\nIt has 5 characters and 0 ligatures.\n"
    expect run_command("history säntis") == CommandResult { stdout: "{drafted.stdout}\n\n{first}" }
    expect run_command("history Rigi")
      == refused("the archive has no release of Rigi. To save its first, use ship --first")
    expect run_command("history ''").exit_code == 2
  })
}

const tight = "== Tight | 10pt | 23pt\nTa Ta Ta\n"

const tight_trace = """
      was  1 | Ta Ta
      now  1 | Ta
      now  2 | Ta
      Line 1 has no room for "Ta", which fitted with 50 units to spare and is now 110 over:
        +160  spacing of T before a: -100 → -20 (2 times)
      Line 2 moves because line 1 did.
      Line 2 has no room for "Ta", which would have fitted with 50 units to spare and is now 110 over:
        +160  spacing of T before a: -100 → -20 (2 times)
  """

test "dropping a sample doesn't hide a reflow from an earlier release" with scenarios {
  on_machine(() => {
    write_alp("1.0", -100, plain)
    write_alp("2.0", -20, plain + tight)
    write_alp("2.1", -20, plain)
    expect run_command("ship 1.0 --first") == CommandResult {
      stdout: "Alp 1.0: the first release\n\nIt has 4 characters and 0 ligatures.\n",
    }

    breaking = """
      Alp 2.0: a breaking change

      Documents set in 1.0 may reflow. Check their line breaks after you update.

      Spacing
        spacing of T before a: -100 → -20

      """
    expect run_command("ship 2.0 --breaking") == CommandResult { stdout: breaking }
    warned = """
      Alp 2.1: a fix

      No measurement has changed, so documents set in 2.0 keep their line breaks.
      Documents may reflow if you're updating from 1.0.

      """
    expect run_command("notes 2.1") == CommandResult { stdout: warned }
    traced = """
      Alp 2.1 is a fix: no measurement has changed since 2.0.

      Samples, compared with 2.0
        No line break moves.

      From 1.0 it's a breaking change: it respaces 1 pair, and reflows 1 sample.
        "Tight" from 2.0, 10pt in 23pt, paragraph 1
      {tight_trace}

      """
    expect run_command("check 2.1") == CommandResult { stdout: traced }
    expect run_command("ship 2.1") == CommandResult { stdout: warned }
  })
}

const proof_sheet = "== Proof | 10pt | 23pt 40pt\nTa Ta Ta\n\noo oo oo\n\nTa oo Ta\n"

test "deleting or rewording a sample doesn't let a breaking build ship" with scenarios {
  on_machine(() => {
    write_alp("1.0", -100, proof_sheet)
    write_alp("1.1", -20, each(plain, proof_sheet.replace("Ta", "To")))
    expect run_command("ship 1.0 --first").exit_code == 0
    expect run_command("ship 1.1") == CommandResult {
      exit_code: 1,
      stderr: "reflow: Alp 1.1 is a breaking change. To ship it anyway, add --breaking\n",
    }
  })
}

test "a saved sample is traced after the build's, without the paragraphs that repeat"
    with scenarios {
  on_machine(() => {
    write_alp("1.0", -100, proof_sheet)
    write_alp("1.1", -20, "== Short | 10.0pt | 23.00pt\nTa Ta Ta\n")
    expect run_command("ship 1.0 --first").exit_code == 0
    expected = """
      Alp 1.1 is a breaking change: it respaces 1 pair, and reflows 2 samples.

      Changes since 1.0
        spacing of T before a: -100 → -20

      Samples, compared with 1.0
        "Short", 10pt in 23pt, paragraph 1
      {tight_trace}

        "Proof" from 1.0, 10pt in 23pt, paragraph 3
          was  1 | Ta oo
          now  1 | Ta
          now  2 | oo
          Line 1 has no room for "oo", which fitted with 50 units to spare and is now 30 over:
             +80  spacing of T before a: -100 → -20
          Line 2 moves because line 1 did.
          Line 2 has no room for "Ta", which would have fitted with 50 units to spare and is now 30 over:
             +80  spacing of T before a: -100 → -20

      """
    expect run_command("check 1.1") == CommandResult { exit_code: 1, stdout: expected }
  })
}

test "a saved sample tries its pairs and ligatures, and has its stand-ins named" with scenarios {
  on_machine(() => {
    write_alp("1.0", -100, "== Wide | 10pt | 99pt\nTa aa ß")
    write_alp("1.1", -20, plain, ligatures: "a_a 900\nT_T 900")
    expect run_command("ship 1.0 --first").exit_code == 0
    expected = """
      In no sample, and could still move a customer's line breaks
        new ligature T_T
        spacing of T before a_a: -100 → 0
        spacing of T_T before a: -100 → 0

      Set as stand-ins, since 1.0 or this build lacks them
        ß

      """
    expect run_command("check 1.1").stdout.ends_with(expected)
    write_file("1.1/samples.txt", "")
    expect run_command("check 1.1") == refused("samples.txt: there are no samples")
  })
}

test "a release that was saved without samples has none, and is never rewritten" with scenarios {
  on_machine(() => {
    saved = alp_saved_earlier(none)
    write_file("releases/alp/0001.json", saved)
    write_alp("1.1", -20, plain)
    expected = """
      Alp 1.1 is a fix: it respaces 1 pair, and reflows no sample.

      Changes since 1.0
        spacing of T before a: -100 → -20

      Samples, compared with 1.0
        No line break moves.

      In no sample, and could still move a customer's line breaks
        spacing of T before a: -100 → -20

      """
    expect run_command("check 1.1") == CommandResult { stdout: expected }
    write_alp("2.0", -20, tight)
    expect run_command("ship 2.0 --breaking").exit_code == 0
    expect run_command("notes 1.1").stdout.contains("updating from 1.0.")
    expect read_file("releases/alp/0001.json") == saved
  })
}

test "samples that were misread when they were shipped are set as they were saved" with scenarios {
  on_machine(() => {
    misread = `[{"title":"A","size":{"amount":10.00,"unit":"pt"},`
      + `"column":{"amount":100.00,"unit":"mm"},"paragraphs":[`
      + `{"number":1,"words":["aaaa"]},{"number":2,"words":["\u001a==","B","|","10pt","|","23pt",`
      + `"aaaa","\u200f","Ta","Ta"]},{"number":3,"words":["\u200f"]}]}]`
    write_file("releases/alp/0001.json", alp_saved_earlier(misread))
    write_alp(
      "1.1",
      -20,
      "== A | 10pt | 100mm\naaaa\n\n\u{1a}== B | 10pt | 23pt\naaaa\n\u{200f}\nTa Ta",
    )
    expected = """
      Alp 1.1 is a breaking change: it respaces 1 pair, and reflows 1 sample.

      Changes since 1.0
        spacing of T before a: -100 → -20

      Samples, compared with 1.0
        "B", 10pt in 23pt, paragraph 2
          was  1 | Ta Ta
          now  1 | Ta
          now  2 | Ta
          Line 1 has no room for "Ta", which fitted with 50 units to spare and is now 110 over:
            +160  spacing of T before a: -100 → -20 (2 times)
          Line 2 moves because line 1 did.

      Set as stand-ins, since 1.0 or this build lacks them
        U+001A 0 1 2 3 = B p t | U+200F

      """
    expect run_command("check 1.1") == CommandResult { exit_code: 1, stdout: expected }
  })
}

const tight_range = "== Tight | 10pt | 20pt..40pt\nTa Ta Ta\n"

const exact_trace = """
      was  1 | Ta Ta
      now  1 | Ta
      now  2 | Ta
      Line 1 has no room for "Ta", which fitted with 0 units to spare and is now 160 over:
        +160  spacing of T before a: -100 → -20 (2 times)
      Line 2 moves because line 1 did.
      Line 2 has no room for "Ta", which would have fitted with 0 units to spare and is now 160 over:
        +160  spacing of T before a: -100 → -20 (2 times)
  """

test "a range that moves is summed up, and its narrowest column that moves is traced"
    with scenarios {
  on_machine(() => {
    write_alp("1.0", -100, tight_range)
    write_alp("1.1", -20, tight_range)
    expect run_command("ship 1.0 --first").exit_code == 0
    once = """
      Alp 1.1 is a breaking change: it respaces 1 pair, and reflows 1 sample.

      Changes since 1.0
        spacing of T before a: -100 → -20

      Samples, compared with 1.0
        "Tight", 10pt in 20pt..40pt, moves in 400 of 2,001 columns
          at 22.5pt..24.09pt, 35pt..37.39pt
          spacing of T before a: -100 → -20, in 400 columns

        "Tight", 10pt in 22.5pt, paragraph 1
      {exact_trace}

      """
    expect run_command("check 1.1") == CommandResult { exit_code: 1, stdout: once }
    write_alp("1.1", -20, "== Wide | 10pt | 0.01pt..1000000pt 30pt 20pt..22.5pt\nTa Ta Ta\n")
    thrice = """
      Alp 1.1 is a breaking change: it respaces 1 pair, and reflows 3 samples.

      Changes since 1.0
        spacing of T before a: -100 → -20

      Samples, compared with 1.0
        "Wide", 10pt in 0.01pt..1000000pt, moves in 400 of 100,000,000 columns
          at 22.5pt..24.09pt, 35pt..37.39pt
          spacing of T before a: -100 → -20, in 400 columns

        "Wide", 10pt in 22.5pt, paragraph 1
      {exact_trace}

        "Wide", 10pt in 20pt..22.5pt, moves in 1 of 251 columns
          at 22.5pt
          spacing of T before a: -100 → -20, in 1 column

        "Wide", 10pt in 22.5pt, paragraph 1
      {exact_trace}

        "Tight" from 1.0, 10pt in 20pt..40pt, moves in 400 of 2,001 columns
          at 22.5pt..24.09pt, 35pt..37.39pt
          spacing of T before a: -100 → -20, in 400 columns

        "Tight" from 1.0, 10pt in 22.5pt, paragraph 1
      {exact_trace}

      """
    expect run_command("check 1.1") == CommandResult { exit_code: 1, stdout: thrice }
  })
}

test "a summary has five stretches, and every paragraph's causes by their counts" with scenarios {
  on_machine(() => {
    write_alp("1.0", -100, plain)
    samples = "== Proof | 10pt | 7mm..25mm\noo ao oo Tao\n\nTa oo Ta ao Ta oo\n"
    write_alp("1.1", -20, samples, more_pairs: "o o -30\na o 40\n")
    expect run_command("ship 1.0 --first").exit_code == 0
    expected = """
      Alp 1.1 is a breaking change: it respaces 3 pairs, and reflows 1 sample.

      Changes since 1.0
        spacing of T before a: -100 → -20
        spacing of a before o: 0 → 40
        spacing of o before o: 0 → -30

      Samples, compared with 1.0
        "Proof", 10pt in 7mm..25mm, moves in 310 of 1,801 columns
          at 7.94mm..8.36mm, 9.71mm..10.01mm, 12.28mm..12.8mm, 16.76mm..17.35mm, 18.53mm..18.87mm and 1 more
          spacing of T before a: -100 → -20, in 303 columns
          spacing of a before o: 0 → 40, in 303 columns
          spacing of o before o: 0 → -30, in 7 columns

        "Proof", 10pt in 7.94mm, paragraph 1
          was  1 | oo ao
          now  1 | oo
          now  2 | ao
          Line 1 has no room for "ao", which fitted with 0 units to spare and is now 10 over:
             +40  spacing of a before o: 0 → 40
             -30  spacing of o before o: 0 → -30, which works against the move
          Line 2 moves because line 1 did.
          Line 2 has no room for "oo", which would have fitted with 0 units to spare and is now 10 over:
             +40  spacing of a before o: 0 → 40
             -30  spacing of o before o: 0 → -30, which works against the move

        "Proof", 10pt in 7.94mm, paragraph 2
          was  1 | Ta oo
          was  2 | Ta ao
          was  3 | Ta oo
          now  1 | Ta
          now  2 | oo
          now  3 | Ta
          now  4 | ao
          now  5 | Ta
          now  6 | oo
          Line 1 has no room for "oo", which fitted with 0 units to spare and is now 50 over:
             +80  spacing of T before a: -100 → -20
             -30  spacing of o before o: 0 → -30, which works against the move
          Line 2 moves because line 1 did.
          Line 2 has no room for "Ta", which would have fitted with 0 units to spare and is now 50 over:
             +80  spacing of T before a: -100 → -20
             -30  spacing of o before o: 0 → -30, which works against the move
          Line 3 has no room for "ao", which fitted with 0 units to spare and is now 120 over:
             +80  spacing of T before a: -100 → -20
             +40  spacing of a before o: 0 → 40
          Line 4 moves because line 3 did.
          Line 4 has no room for "Ta", which would have fitted with 0 units to spare and is now 120 over:
             +80  spacing of T before a: -100 → -20
             +40  spacing of a before o: 0 → 40
          Line 5 has no room for "oo", which fitted with 0 units to spare and is now 50 over:
             +80  spacing of T before a: -100 → -20
             -30  spacing of o before o: 0 → -30, which works against the move
          Line 6 moves because line 5 did.

      """
    expect run_command("check 1.1") == CommandResult { exit_code: 1, stdout: expected }
  })
}

test "a range is saved as its ends, and later builds are set in it" with scenarios {
  on_machine(() => {
    write_alp("1.0", -100, tight_range)
    write_alp("1.1", -20, "== Plain | 10pt | 30pt\nTa Ta Ta\n")
    write_alp("1.2", -20, plain)
    expect run_command("ship 1.0 --first") == CommandResult {
      stdout: "Alp 1.0: the first release\n\nIt has 4 characters and 0 ligatures.\n",
    }

    // Later versions of the program have to read this too.
    expect saved_text("releases/alp/0001.json")
      .contains(`"column":{"amount":20.00,"unit":"pt"},"up_to":40.00,"paragraphs"`)
    expect run_command("ship 1.1") == CommandResult {
      exit_code: 1,
      stderr: "reflow: Alp 1.1 is a breaking change. To ship it anyway, add --breaking\n",
    }

    expect run_command("ship 1.1 --breaking").exit_code == 0
    expect run_command("notes 1.2").stdout.contains("may reflow if you're updating from 1.0.\n")
    expect run_command("check 1.2").stdout.contains(
      "From 1.0 it's a breaking change: it respaces 1 pair, and reflows 1 sample.\n"
        + "  \"Tight\" from 1.0, 10pt in 20pt..40pt, moves in 400 of 2,001 columns\n"
        + "    at 22.5pt..24.09pt, 35pt..37.39pt\n"
    )
  })
}

test "a range that doesn't move prints nothing, and a bad one is refused" with scenarios {
  on_machine(() => {
    write_alp("1.0", -100, plain)
    write_alp("1.1", -20, "== Near | 10pt | 20pt..22.49pt 24.1pt..34.99pt\nTa Ta Ta\n")
    expect run_command("ship 1.0 --first").exit_code == 0
    expected = """
      Alp 1.1 is a fix: it respaces 1 pair, and reflows no sample.

      Changes since 1.0
        spacing of T before a: -100 → -20

      Samples, compared with 1.0
        No line break moves.

      """
    expect run_command("check 1.1") == CommandResult { stdout: expected }
    write_alp("1.1", -20, "== Mixed | 10pt | 60mm..400pt\nTa Ta Ta\n")
    expect run_command("check 1.1") == refused(
      `samples.txt:1: "60mm..400pt" isn't a length from 0.01 to 1000000, such as 9.5pt or 60mm, `
        + "or a range of them in one unit, narrowest first, such as 60mm..120mm"
    )
  })
}

const round_widths = "space 250\nT 600\na 500\ne 500\no 500\n"

fn write_round(version: Str, rules: Str, widths: Str = round_widths) {
  kerning = "right @round = a e o\n{rules}\n"
  samples = "== Tight | 10pt | 23pt\nTa Ta\n"
  write_build(version, widths, kerning, "Alp", units_per_em: 1000, samples: samples)
}

test "slight respacing is left out of the notes that are drafted, shipped and kept" with scenarios {
  on_machine(() => {
    drift = "T e -102\na T 2\no T -3"
    write_round("1.0", "T @round -100")
    write_round("1.1", "T @round -140\n{drift}")
    write_round("2.0", "T @round -141\n{drift}", round_widths.replace("o 500", "o 501\nu 520"))
    first = "Alp 1.0: the first release\n\nIt has 5 characters and 0 ligatures.\n"
    expect run_command("ship 1.0 --first --omit-spacing 2") == CommandResult { stdout: first }
    whole = """
      Alp 1.1: a fix

      No width has changed since 1.0 and no sample reflows, but a tight line elsewhere could.

      Spacing
        spacing of T before a o: -100 → -140
        spacing of T before e: -100 → -102
        spacing of a before T: 0 → 2
        spacing of o before T: 0 → -3

      """
    expect run_command("notes 1.1") == CommandResult { stdout: whole }
    expect run_command("notes 1.1 --omit-spacing 0") == CommandResult { stdout: whole }
    shorter = """
      Alp 1.1: a fix

      No width has changed since 1.0 and no sample reflows, but a tight line elsewhere could.

      Spacing
        spacing of T before a o: -100 → -140
        spacing of o before T: 0 → -3

      """
    expect run_command("notes 1.1 --omit-spacing 2") == CommandResult { stdout: shorter }
    expect run_command("ship 1.1 --omit-spacing 2") == CommandResult { stdout: shorter }
    expect run_command("history Alp") == CommandResult { stdout: "{shorter}\n\n{first}" }
    no_spacing = """
      Alp 2.0: a breaking change

      Documents set in 1.1 may reflow. Check their line breaks after you update.
      Documents may also reflow if you're updating from 1.0.

      Breaking
        width of o: 500 → 501

      Added
        new character u

      """
    expect run_command("notes 2.0 --omit-spacing 2") == CommandResult { stdout: no_spacing }

    // The option wasn't remembered, and the pairs that it left out were saved as they are.
    expect run_command("notes 2.0").stdout
      == "{no_spacing}\nSpacing\n  spacing of T before a o: -140 → -141\n"
  })
}

test "a slight respacing that moves a break is still only shipped on request" with scenarios {
  with_builds(() => {
    option = "--omit-spacing {each(1, 65_535)}"
    expect run_command("ship 2.0 {option}").exit_code == 1
    expected = """
      Säntis 2.0: a breaking change

      Documents set in 1.0 may reflow. Check their line breaks after you update.

      """
    expect run_command("ship 2.0 {option} --breaking") == CommandResult { stdout: expected }
    expect run_command("list").stdout == "Säntis: 1.0 (addition), 2.0 (breaking)\n"
  })
}

test "--omit-spacing takes only a whole number from 0 to 65535" with scenarios {
  with_builds(() => {
    for command in ["notes 1.1", "ship 1.1", "--archive other ship 1.1 --first"] {
      for value in [
        "1.5", "2.0", "-1", "65536", "99999999999999999999", "1e2", "0x10", "two", "''", "",
      ] {
        outcome = run_command("{command} --omit-spacing {value}")
        expect outcome.exit_code == 2 and outcome.stdout.is_empty()
        expect outcome.stderr.lines()[0].contains("--omit-spacing")
      }
    }

    expect run_command("list").stdout == "Säntis: 1.0 (addition)\n"
    expect run_command("--archive other list") == CommandResult {}
  })
}

test "check doesn't know --omit-spacing" with scenarios {
  with_builds(() => {
    outcome = run_command("check 1.1 --omit-spacing 2")
    expect outcome.exit_code == 2 and outcome.stdout.is_empty()
    expect outcome.stderr.contains("unknown option --omit-spacing")
  })
}

test "a build is breaking from just the releases in which a paragraph, new or shipped, moves" (
  drafts: [Draft; 4],
) with scenarios {
  on_machine(() => {
    for at, draft in drafts { draft.write("{at}") }
    expect run_command("ship 0 --first").exit_code == 0
    for at in 1..drafts.size {
      broken = List
        .filled_by(at, was => was)
        .filter(was => reflows_any(drafts[was].sketch(), drafts[at].sketch(), drafts[..at + 1]))
      is_breaking = broken.has(at - 1)
      expect run_command("check {at}").exit_code == if is_breaking { 1 } else { 0 }
      shipped = run_command("ship {at}{if is_breaking { " --breaking" } else { "" }}")
      expect shipped.exit_code == 0
      warned = broken.filter(was => was < at - 1).reversed().map(was => "{was}").join(", ")
      (_, warning) = shipped.stdout.cut_text("updating from ")
      expect (warning?.cut('.').0 else "") == warned
    }
  })
}

test "--omit-spacing changes neither what's accepted nor anything saved but the notes" (
  drafts: [Draft; 2],
  is_breaking_allowed: Bool,
) with scenarios {
  on_machine(() => {
    option = "--omit-spacing {each(2, 65_535)}"
    flag = if is_breaking_allowed { " --breaking" } else { "" }
    for at, draft in drafts {
      draft.write("{at}")
      command = "ship {at}{if at == 0 { " --first" } else { flag }}"
      expect run_command("--archive shorter {command} {option}").exit_code
        == run_command(command).exit_code
      file = "säntis/000{at + 1}.json"
      expect without_notes("shorter/{file}") == without_notes("releases/{file}")
    }
  })
}

fn without_notes(path: Str) -> Entry? {
  Entry { ..json.decode_saved<Entry>(try read_file(path)), notes: [] }
}

// After 1.1, shipping 1.0.1 would remove a character.
table Concurrent | arguments: Str {
  ship_fix       | "ship 1.0.1"
  ship_addition  | "ship 1.1"
  check          | "check 1.0.1"
  list           | "list"
}

test "two commands at once act as if one ran after the other" (
  first: Concurrent,
  second: Concurrent,
) with scenarios {
  with_builds(() => check_concurrent(first.arguments, second.arguments, reads: ["list"], busy: [
    "meanwhile",
  ]))
}

test "whatever fails, a release is saved whole or not at all" with scenarios {
  with_builds(() => { check_all_or_nothing("ship 1.1", reads: ["list"]) })
}

test "whatever fails, a first release is saved whole or not at all" with scenarios {
  with_builds(() => {
    write_build("9", name: "Rigi")
    check_all_or_nothing("ship 9 --first", reads: ["list"])
  })
}

test "two first releases at once act as if one was shipped after the other" with scenarios {
  with_builds(() => {
    write_build("8", name: "Rigi")
    write_build("9", name: each("Rigi", "Pilatus"))
    check_concurrent("ship 8 --first", "ship 9 --first", reads: ["list"], busy: ["meanwhile"])
  })
}
