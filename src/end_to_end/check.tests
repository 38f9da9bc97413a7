// The report that `check` prints, and its exit code.
import server/scenarios { CommandResult, run_command, write_file }
import ../main { headline, on_machine, refused }
import ./builds { eiger_widths, letters, with_builds, with_eiger, write_build, write_eiger }

test "check gives each verdict with its reason" with scenarios {
  with_builds(() => {
    expect headline("check 1.0") == "0 Säntis 1.0 is a fix: no measurement has changed since 1.0."
    expect headline("check 1.0.1")
      == "0 Säntis 1.0.1 is a fix: it respaces 1 pair, and reflows no sample."
    expect headline("check 1.1")
      == "0 Säntis 1.1 is an addition: it adds 1 glyph, and reflows no sample."
    write_build("3", widths: letters.replace("z 2", ""))
    expect headline("check 3")
      == "1 Säntis 3 is a breaking change: it removes 1 glyph, and reflows no sample."
    expect run_command("ship 3 --breaking").exit_code == 0
    write_build("4", widths: letters.replace("z 2", "z 3"))
    expect headline("check 4")
      == "1 Säntis 4 is a breaking change: it alters 1 shipped width, adds 1 glyph, and reflows no sample."
    expect run_command("check 4").stdout.contains("  width of z, last shipped in 1.0: 2 → 3\n")
    expect run_command("--archive other check 1.1")
      == refused("the archive has no release of Säntis. To save its first, use ship --first")
  })
}

test "check finds no change in spacing that's only regrouped" with scenarios {
  with_eiger(() => {
    write_eiger("1.1", kerning: "i f -30\nleft @T = T\n@T a -100\n@T o -7\nT o -100\na a 0\n")
    expected = """
      Eiger 1.1 is a fix: no measurement has changed since 1.0.

      Samples, compared with 1.0
        No line break moves.

      """
    expect run_command("check 1.1") == CommandResult { stdout: expected }
  })
}

test "check judges a character that's back by the width that it last had" with scenarios {
  with_eiger(() => {
    write_eiger("2.0", eiger_widths.replace("o 500\n", ""), "T a -100\ni f -30\n")
    removal = """
      Eiger 2.0: a breaking change

      Documents set in 1.0 may reflow. Check their line breaks after you update.

      Breaking
        removed character o

      """
    expect run_command("ship 2.0 --breaking") == CommandResult { stdout: removal }
    write_eiger("2.1", eiger_widths.replace("o 500", "o 510"))
    expected = """
      Eiger 2.1 is a breaking change: it alters 1 shipped width, adds 1 glyph, and reflows no sample.

      Changes since 2.0
        new character o

      Back at another width
        width of o, last shipped in 1.0: 500 → 510

      Samples, compared with 2.0
        No line break moves.

      From 1.0 it's a breaking change: it alters 1 shipped width, and reflows no sample.

      """
    expect run_command("check 2.1") == CommandResult { exit_code: 1, stdout: expected }
    expect run_command("list")
      == CommandResult { stdout: "Eiger: 1.0 (addition), 2.0 (breaking)\n" }
  })
}

test "check traces a moved break, exits with 1 and saves nothing" with scenarios {
  with_builds(() => {
    write_build("3", kerning: "f i 2\na space -1")
    expected = """
      Säntis 3 is a breaking change: it respaces 2 pairs, and reflows 1 sample.

      Changes since 1.0
        spacing of a before space: 0 → -1
        spacing of f before i: 0 → 2

      Samples, compared with 1.0
        "Test", 100pt in 7pt, paragraph 1
          was  1 | a fi
          now  1 | a
          now  2 | fi
          Line 1 has no room for "fi", which fitted with 0 units to spare and is now 1 over:
              +2  spacing of f before i: 0 → 2
              -1  spacing of a before space: 0 → -1, which works against the move
          Line 2 moves because line 1 did.

      """
    expect run_command("check 3") == CommandResult { exit_code: 1, stdout: expected }
    expect run_command("list").stdout == "Säntis: 1.0 (addition)\n"
  })
}

test "check traces a moved break to a change of em" with scenarios {
  with_eiger(() => {
    write_eiger("2.0", units_per_em: 900)
    expected = """
      Eiger 2.0 is a breaking change: it changes the units per em, and reflows 1 sample.

      Changes since 1.0
        units per em: 1000 → 900

      Samples, compared with 1.0
        "Tight", 10pt in 23pt, paragraph 1
          was  1 | Ta Ta
          now  1 | Ta
          now  2 | Ta
          Line 1 has no room for "Ta", which fitted with 50 units to spare and is now 180 over:
            +230  units per em: 1000 → 900
          Line 2 moves because line 1 did.

      """
    expect run_command("check 2.0") == CommandResult { exit_code: 1, stdout: expected }
  })
}

test "check traces a moved break to a new ligature" with scenarios {
  with_eiger(() => {
    write_eiger("1.1", ligatures: "f_i 560\n", samples: "== Joined | 10pt | 13pt\nfi fi\n")
    expected = """
      Eiger 1.1 is a breaking change: it adds 1 glyph, and reflows 1 sample.

      Changes since 1.0
        new ligature f_i

      Samples, compared with 1.0
        "Joined", 10pt in 13pt, paragraph 1
          was  1 | fi fi
          now  1 | fi
          now  2 | fi
          Line 1 has no room for "fi", which fitted with 50 units to spare and is now 70 over:
            +120  new ligature f_i (2 times)
          Line 2 moves because line 1 did.

      In no sample, and could still move a customer's line breaks
        spacing of f_i before f: -30 → 0
        spacing of i before f_i: -30 → 0

      """
    expect run_command("check 1.1") == CommandResult { exit_code: 1, stdout: expected }
  })
}

test "check says what the samples leave untried" with scenarios {
  with_builds(() => {
    write_build("1.0.1", kerning: "z z -1", samples: "== Test | 1pt | 1pt\naß")
    expected = """
      In no sample, and could still move a customer's line breaks
        spacing of z before z: 0 → -1

      Set as stand-ins, since 1.0 or this build lacks them
        ß

      """
    expect run_command("check 1.0.1").stdout.ends_with(expected)
  })
}

test "check lists a new ligature's spacing that no sample tries" with scenarios {
  on_machine(() => {
    widths = "space 250\nT 600\na 500\nf 300\ni 200\n"
    kerning = "T a -100\ni a -100\ni T -40\nT f -30\n"
    samples = "== L | 10pt | 100mm\nfi fiT\n"
    write_build("1.0", widths, kerning, "Alp", samples: samples)
    joined = "{kerning}T f_i -30\na f_i 20\n"
    write_build("1.1", widths, joined, "Alp", ligatures: "f_i 500\n", samples: samples)
    expect run_command("ship 1.0 --first").exit_code == 0
    expected = """
      Alp 1.1 is an addition: it adds 1 glyph, and reflows no sample.

      Changes since 1.0
        new ligature f_i

      Samples, compared with 1.0
        No line break moves.

      In no sample, and could still move a customer's line breaks
        spacing of a before f_i: 0 → 20
        spacing of f_i before a: -100 → 0

      """
    expect run_command("check 1.1") == CommandResult { stdout: expected }
    expect run_command("notes 1.1").stdout.ends_with("could.\n\nAdded\n  new ligature f_i\n")

    // Once it's in the latest release, it's no longer new.
    expect run_command("ship 1.1").exit_code == 0
    expect not run_command("check 1.1").stdout.contains("In no sample")
  })
}

test "check names the stand-ins of an earlier release" with scenarios {
  with_builds(() => {
    expect run_command("ship 1.1").exit_code == 0
    write_file("1.1/samples.txt", "== Test | 1pt | 1pt\nab")
    expected = """
      From 1.0 it's an addition: it adds 1 glyph, and reflows no sample.

      Set as stand-ins, since 1.0 or this build lacks them
        b

      """
    expect run_command("check 1.1").stdout.ends_with(expected)
  })
}

test "check sets the samples in every saved release" with scenarios {
  with_builds(() => {
    expect run_command("ship 1.0.1").exit_code == 0
    expect run_command("ship 2.0 --breaking").exit_code == 0
    outcome = run_command("check 2.0")
    expect outcome.exit_code == 0
    expect outcome.stdout.contains("compared with 2.0\n  No line break moves.\n")
    expect outcome.stdout.contains(
      "From 1.0.1 it's a breaking change: it respaces 2 pairs, and reflows 1 sample.\n  \"Test\""
    )
    expect outcome.stdout.ends_with(
      "From 1.0 it's a breaking change: it respaces 1 pair, and reflows 1 sample.\n"
        + "  The same lines move as from 1.0.1, for the same reasons.\n"
    )
  })
}
