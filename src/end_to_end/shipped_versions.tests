// A version can only be shipped once.
import server/scenarios { CommandResult, read_file, run_command }
import ../main { on_machine, refused }
import ./builds { letters, with_builds, write_build }
import ./drafts { Draft }

test "a shipped release can't be replaced" with scenarios {
  with_builds(() => {
    saved = read_file("releases/säntis/0001.json") else panic("1.0 was shipped")
    write_build("1.0", widths: "a 9")
    expect run_command("ship 1.0 --breaking") == refused("Säntis 1.0 has already been shipped")
    expect run_command("ship 2.0 --first") == refused("Säntis already has a first release")
    expect read_file("releases/säntis/0001.json") == saved
  })
}

test "a version that's been shipped gets no new notes, and check says so" with scenarios {
  with_builds(() => {
    write_build("3", widths: letters.replace("z 2", "z 3"))
    expect run_command("ship 3 --breaking").exit_code == 0
    expect run_command("notes 3")
      == refused("Säntis 3 has already been shipped. To read its notes, use history")
    expected = """
      Säntis 1.0 is a breaking change: it alters 1 shipped width, and reflows no sample.
      Säntis 1.0 has already been shipped, so this build needs a new version.

      Changes since 3
        width of z: 3 → 2

      Samples, compared with 3
        No line break moves.

      From 1.0 it's a fix: no measurement has changed since 1.0.

      """
    expect run_command("check 1.0") == CommandResult { exit_code: 1, stdout: expected }
  })
}

type DraftNumber = Int where 0 <= it <= 3

// Three drafts are shipped, as 0, 1 and 2. Then any draft is given any version, or a new one.
test "a version that's taken is refused by notes, and adds just a line to check" (
  drafts: [Draft; 4],
  measured_as: DraftNumber,
  version: DraftNumber,
) with scenarios {
  on_machine(() => {
    for at in 0..3 {
      drafts[at].write("{at}")
      expect run_command("ship {at} {if at == 0 { "--first" } else { "--breaking" }}").exit_code
        == 0
    }

    drafts[measured_as].write("new")
    drafts[measured_as].write("{version}")
    unshipped = run_command("check new")
    (verdict, some(rest)) = unshipped.stdout.replace("Säntis new", "Säntis {version}").cut('\n')
      else panic("it has a headline")
    taken = "Säntis {version} has already been shipped"
    notice = if version < 3 { "{taken}, so this build needs a new version.\n" } else { "" }
    expect run_command("check {version}")
      == CommandResult { exit_code: unshipped.exit_code, stdout: "{verdict}\n{notice}{rest}" }
    drafted = run_command("notes {version}")
    if version < 3 {
      expect drafted == refused("{taken}. To read its notes, use history")
    } else {
      expect drafted == run_command("ship 3 --breaking")
    }
  })
}
