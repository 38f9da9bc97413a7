// What `ship` accepts, and the notes that it keeps.
import server/scenarios { CommandResult, run_command }
import ../main { refused }
import ./builds { letters, with_builds, write_build }

test "a breaking change is only shipped on request" with scenarios {
  with_builds(() => {
    expect run_command("ship 1.0.1").exit_code == 0
    expect run_command("ship 1.1").exit_code == 0
    expect run_command("ship 2.0") == CommandResult {
      exit_code: 1,
      stderr: "reflow: Säntis 2.0 is a breaking change. To ship it anyway, add --breaking\n",
    }

    expect run_command("list").stdout == "Säntis: 1.0 (addition), 1.0.1 (fix), 1.1 (addition)\n"
    expect run_command("ship 2.0 --breaking").exit_code == 0
    expect run_command("list").stdout.ends_with("1.1 (addition), 2.0 (breaking)\n")
  })
}

test "a character that's back at another width is only shipped on request" with scenarios {
  with_builds(() => {
    write_build("3", widths: letters.replace("z 2", ""))
    expect run_command("ship 3 --breaking").exit_code == 0
    write_build("4", widths: letters.replace("z 2", "z 3"))
    expect run_command("ship 4").exit_code == 1
    expect run_command("ship 4 --breaking").stdout
      .contains("Breaking\n  width of z, last shipped in 1.0: 2 → 3\n")
    expect run_command("list").stdout == "Säntis: 1.0 (addition), 3 (breaking), 4 (breaking)\n"
  })
}

test "a mistyped flag ships nothing" with scenarios {
  with_builds(() => {
    expect run_command("ship 1.1 --braking").exit_code == 2
    expect run_command("list").stdout == "Säntis: 1.0 (addition)\n"
  })
}

test "the notes that were drafted are printed by ship, and kept" with scenarios {
  with_builds(() => {
    drafted = run_command("notes 1.1")
    expect drafted.stdout.starts_with("Säntis 1.1: an addition\n")
    expect run_command("ship 1.1") == drafted
    first = "Säntis 1.0: the first release\n\nIt has 5 characters and 0 ligatures.\n"
    expect run_command("history säntis") == CommandResult { stdout: "{drafted.stdout}\n\n{first}" }
    expect run_command("history Rigi")
      == refused("the archive has no release of Rigi. To save its first, use ship --first")
    expect run_command("history ''").exit_code == 2
  })
}
