// Builds that are refused, and samples whose headings or blank lines are hard to see.
import server/scenarios { remove_file, run_command, write_file }
import ../main { headline, on_machine, refused }
import ./builds {
  eiger_widths, plain, with_builds, with_eiger, write_alp, write_build, write_eiger,
}

test "a build with a mistake or a missing table is refused" with scenarios {
  with_builds(() => {
    write_build("3", kerning: "\na b -1")
    expect run_command("ship 3") == refused("kerning.txt:2: b has no width")
    write_file("3/font.txt", "version 3")
    expect run_command("ship 3") == refused(`font.txt: there's no "name" line`)
    write_build("3")
    remove_file("3/kerning.txt")
    expect run_command("ship 3") == refused(`"3/kerning.txt": no such file or folder`)
  })
}

test "a width with a fraction is refused, even with --breaking" with scenarios {
  with_eiger(() => {
    write_eiger("2.1", eiger_widths.replace("a 500", "a 500.5"))
    expect run_command("ship 2.1 --breaking")
      == refused(`widths.txt:3: "500.5" isn't a whole number from 0 to 65535`)
    expect run_command("list").stdout == "Eiger: 1.0 (addition)\n"
  })
}

test "a build with no characters is refused" with scenarios {
  with_builds(() => {
    write_build("9", widths: each("", "// widths\n\n"), name: "Rigi")
    expect run_command("ship 9 --first") == refused("widths.txt: there are no characters")
    expect run_command("list").stdout == "Säntis: 1.0 (addition)\n"
  })
}

// In 1.1, "Ta Ta" moves only if the lines before it make it a paragraph of its own, in 23pt.
fn with_lines_before_ta(lines: Str, scene: fn()) {
  on_machine(() => {
    write_alp("1.0", -100, plain)
    write_alp("1.1", -20, "== A | 10pt | 100mm\naaaa\n\n{lines}\nTa Ta\n")
    expect run_command("ship 1.0 --first").exit_code == 0
    scene()
  })
}

const one_reflow = "1 Alp 1.1 is a breaking change: it respaces 1 pair, and reflows 1 sample."

test "the end-of-file mark of a joined file doesn't hide a heading" with scenarios {
  with_lines_before_ta("\u{1a}== B | 10pt | 23pt", () => {
    expect headline("check 1.1") == one_reflow
    expect run_command("ship 1.1").exit_code == 1
  })
}

test "a mistyped heading is refused" with scenarios {
  with_lines_before_ta(each("= B | 10pt | 23pt 20mm..30mm", "aaaa== B | 10pt | 23pt"), () => {
    expect run_command("{each("check", "notes", "ship")} 1.1")
      == refused(`samples.txt:4: this line ends like a heading, but doesn't begin with "=="`)
  })
}

test "a line with only a direction mark ends a paragraph" with scenarios {
  with_lines_before_ta("== B | 10pt | 23pt\naaaa\n\u{200f}", () => {
    expect headline("check 1.1") == one_reflow
    expect run_command("ship 1.1").exit_code == 1
  })
}
