// What the archive keeps, and how a font's releases are found and ordered.
import server/scenarios { CommandResult, run_command, write_file }
import ../main { headline, refused }
import ./builds { with_builds, write_build }

test "every kind of measurement comes back from the archive" with scenarios {
  with_builds(() => {
    kerning = "left @l = a f\nright @r = i z\n@l @r -1\n@l a -2\nz @r -3\nf_i a 4"
    write_build("3", kerning: kerning, ligatures: "f_i 3", units_per_em: 2048)
    expect run_command("ship 3 --breaking").exit_code == 0
    expect headline("check 3") == "0 Säntis 3 is a fix: no measurement has changed since 3."
    expect headline("check 1.0")
      == "1 Säntis 1.0 is a breaking change: it changes the units per em, removes 1 glyph, "
        + "respaces 8 pairs, and reflows 1 sample."
  })
}

// An earlier version of the program saved this file, in this folder. Never write it anew.
const saved_earlier: [u8] = embed "golden/0001.json"

test "a release that an earlier version saved is still found, and means the same" with scenarios {
  with_builds(() => {
    write_file("releases/a%2Eb%2F50%25/0001.json", saved_earlier)
    kerning = "f i -1\nf f -2\ni i -3\nf_i f 4"
    write_build("2", "space 1\nf 2\ni 3", kerning, name: "A.B/50%", ligatures: "f_i 4")
    expect headline("check 2") == "0 A.B/50% 2 is a fix: no measurement has changed since 1."
  })
}

test "the latest release is the one shipped last, whatever its version" with scenarios {
  with_builds(() => {
    for version in reverse 2..=12 {
      write_build("{version}")
      expect headline("ship {version}") == "0 Säntis {version}: a fix"
    }

    expect headline("check 1.0") == "0 Säntis 1.0 is a fix: no measurement has changed since 2."
  })
}

test "each font has its own releases, and a mistyped name isn't a new font" with scenarios {
  with_builds(() => {
    write_build("9", name: "../Santis")
    expect run_command("ship 9")
      == refused("the archive has no release of ../Santis. To save its first, use ship --first")
    expect run_command("ship 9 --first").exit_code == 0
    write_build("9", widths: "a 9", name: "SA\u{308}NTIS")
    expect run_command("ship 9").exit_code == 1
    expect run_command("list").stdout == "../Santis: 9 (addition)\nSäntis: 1.0 (addition)\n"
    expect run_command("--archive other list") == CommandResult {}
    expect run_command("--archive other ship 2.0 --first").exit_code == 0
    expect run_command("--archive other list").stdout == "Säntis: 2.0 (addition)\n"
  })
}
