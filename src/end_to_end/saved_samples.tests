// A sample that's been shipped is set in every later build.
import server/scenarios { CommandResult, read_file, run_command, write_file }
import ../main { on_machine, refused }
import ./builds { alp_saved_earlier, plain, write_alp }
import ./drafts { Draft, reflows_any }

const tight = "== Tight | 10pt | 23pt\nTa Ta Ta\n"

const tight_trace = """
      was  1 | Ta Ta
      now  1 | Ta
      now  2 | Ta
      Line 1 has no room for "Ta", which fitted with 50 units to spare and is now 110 over:
        +160  spacing of T before a: -100 → -20 (2 times)
      Line 2 moves because line 1 did.
      Line 2 has no room for "Ta", which would have fitted with 50 units to spare and is now 110 over:
        +160  spacing of T before a: -100 → -20 (2 times)
  """

test "dropping a sample doesn't hide a reflow from an earlier release" with scenarios {
  on_machine(() => {
    write_alp("1.0", -100, plain)
    write_alp("2.0", -20, plain + tight)
    write_alp("2.1", -20, plain)
    expect run_command("ship 1.0 --first") == CommandResult {
      stdout: "Alp 1.0: the first release\n\nIt has 4 characters and 0 ligatures.\n",
    }

    breaking = """
      Alp 2.0: a breaking change

      Documents set in 1.0 may reflow. Check their line breaks after you update.

      Spacing
        spacing of T before a: -100 → -20

      """
    expect run_command("ship 2.0 --breaking") == CommandResult { stdout: breaking }
    warned = """
      Alp 2.1: a fix

      No measurement has changed, so documents set in 2.0 keep their line breaks.
      Documents may reflow if you're updating from 1.0.

      """
    expect run_command("notes 2.1") == CommandResult { stdout: warned }
    traced = """
      Alp 2.1 is a fix: no measurement has changed since 2.0.

      Samples, compared with 2.0
        No line break moves.

      From 1.0 it's a breaking change: it respaces 1 pair, and reflows 1 sample.
        "Tight" from 2.0, 10pt in 23pt, paragraph 1
      {tight_trace}

      """
    expect run_command("check 2.1") == CommandResult { stdout: traced }
    expect run_command("ship 2.1") == CommandResult { stdout: warned }
  })
}

const proof_sheet = "== Proof | 10pt | 23pt 40pt\nTa Ta Ta\n\noo oo oo\n\nTa oo Ta\n"

test "deleting or rewording a sample doesn't let a breaking build ship" with scenarios {
  on_machine(() => {
    write_alp("1.0", -100, proof_sheet)
    write_alp("1.1", -20, each(plain, proof_sheet.replace("Ta", "To")))
    expect run_command("ship 1.0 --first").exit_code == 0
    expect run_command("ship 1.1") == CommandResult {
      exit_code: 1,
      stderr: "reflow: Alp 1.1 is a breaking change. To ship it anyway, add --breaking\n",
    }
  })
}

test "a saved sample is traced after the build's, without the paragraphs that repeat"
    with scenarios {
  on_machine(() => {
    write_alp("1.0", -100, proof_sheet)
    write_alp("1.1", -20, "== Short | 10.0pt | 23.00pt\nTa Ta Ta\n")
    expect run_command("ship 1.0 --first").exit_code == 0
    expected = """
      Alp 1.1 is a breaking change: it respaces 1 pair, and reflows 2 samples.

      Changes since 1.0
        spacing of T before a: -100 → -20

      Samples, compared with 1.0
        "Short", 10pt in 23pt, paragraph 1
      {tight_trace}

        "Proof" from 1.0, 10pt in 23pt, paragraph 3
          was  1 | Ta oo
          now  1 | Ta
          now  2 | oo
          Line 1 has no room for "oo", which fitted with 50 units to spare and is now 30 over:
             +80  spacing of T before a: -100 → -20
          Line 2 moves because line 1 did.
          Line 2 has no room for "Ta", which would have fitted with 50 units to spare and is now 30 over:
             +80  spacing of T before a: -100 → -20

      """
    expect run_command("check 1.1") == CommandResult { exit_code: 1, stdout: expected }
  })
}

test "a saved sample tries its pairs and ligatures, and has its stand-ins named" with scenarios {
  on_machine(() => {
    write_alp("1.0", -100, "== Wide | 10pt | 99pt\nTa aa ß")
    write_alp("1.1", -20, plain, ligatures: "a_a 900\nT_T 900")
    expect run_command("ship 1.0 --first").exit_code == 0
    expected = """
      In no sample, and could still move a customer's line breaks
        new ligature T_T
        spacing of T before a_a: -100 → 0
        spacing of T_T before a: -100 → 0

      Set as stand-ins, since 1.0 or this build lacks them
        ß

      """
    expect run_command("check 1.1").stdout.ends_with(expected)
    write_file("1.1/samples.txt", "")
    expect run_command("check 1.1") == refused("samples.txt: there are no samples")
  })
}

test "a release that was saved without samples has none, and is never rewritten" with scenarios {
  on_machine(() => {
    saved = alp_saved_earlier(none)
    write_file("releases/alp/0001.json", saved)
    write_alp("1.1", -20, plain)
    expected = """
      Alp 1.1 is a fix: it respaces 1 pair, and reflows no sample.

      Changes since 1.0
        spacing of T before a: -100 → -20

      Samples, compared with 1.0
        No line break moves.

      In no sample, and could still move a customer's line breaks
        spacing of T before a: -100 → -20

      """
    expect run_command("check 1.1") == CommandResult { stdout: expected }
    write_alp("2.0", -20, tight)
    expect run_command("ship 2.0 --breaking").exit_code == 0
    expect run_command("notes 1.1").stdout.contains("updating from 1.0.")
    expect read_file("releases/alp/0001.json") == saved
  })
}

test "samples that were misread when they were shipped are set as they were saved" with scenarios {
  on_machine(() => {
    misread = `[{"title":"A","size":{"amount":10.00,"unit":"pt"},`
      + `"column":{"amount":100.00,"unit":"mm"},"paragraphs":[`
      + `{"number":1,"words":["aaaa"]},{"number":2,"words":["\u001a==","B","|","10pt","|","23pt",`
      + `"aaaa","\u200f","Ta","Ta"]},{"number":3,"words":["\u200f"]}]}]`
    write_file("releases/alp/0001.json", alp_saved_earlier(misread))
    write_alp(
      "1.1",
      -20,
      "== A | 10pt | 100mm\naaaa\n\n\u{1a}== B | 10pt | 23pt\naaaa\n\u{200f}\nTa Ta",
    )
    expected = """
      Alp 1.1 is a breaking change: it respaces 1 pair, and reflows 1 sample.

      Changes since 1.0
        spacing of T before a: -100 → -20

      Samples, compared with 1.0
        "B", 10pt in 23pt, paragraph 2
          was  1 | Ta Ta
          now  1 | Ta
          now  2 | Ta
          Line 1 has no room for "Ta", which fitted with 50 units to spare and is now 110 over:
            +160  spacing of T before a: -100 → -20 (2 times)
          Line 2 moves because line 1 did.

      Set as stand-ins, since 1.0 or this build lacks them
        U+001A 0 1 2 3 = B p t | U+200F

      """
    expect run_command("check 1.1") == CommandResult { exit_code: 1, stdout: expected }
  })
}

test "a build is breaking from just the releases in which a paragraph, new or shipped, moves" (
  drafts: [Draft; 4],
) with scenarios {
  on_machine(() => {
    for at, draft in drafts { draft.write("{at}") }
    expect run_command("ship 0 --first").exit_code == 0
    for at in 1..drafts.size {
      broken = List
        .filled_by(at, was => was)
        .filter(was => reflows_any(drafts[was].sketch(), drafts[at].sketch(), drafts[..at + 1]))
      is_breaking = broken.has(at - 1)
      expect run_command("check {at}").exit_code == if is_breaking { 1 } else { 0 }
      shipped = run_command("ship {at}{if is_breaking { " --breaking" } else { "" }}")
      expect shipped.exit_code == 0
      warned = broken.filter(was => was < at - 1).reversed().map(was => "{was}").join(", ")
      (_, warning) = shipped.stdout.cut_text("updating from ")
      expect (warning?.cut('.').0 else "") == warned
    }
  })
}
