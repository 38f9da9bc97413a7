// Leaving slight respacing out of the release notes.
import json
import server/scenarios { CommandResult, read_file, run_command }
import ../archive { Entry }
import ../main { on_machine }
import ./builds { with_builds, write_build }
import ./drafts { Draft }

const round_widths = "space 250\nT 600\na 500\ne 500\no 500\n"

fn write_round(version: Str, rules: Str, widths: Str = round_widths) {
  kerning = "right @round = a e o\n{rules}\n"
  samples = "== Tight | 10pt | 23pt\nTa Ta\n"
  write_build(version, widths, kerning, "Alp", units_per_em: 1000, samples: samples)
}

test "slight respacing is left out of the notes that are drafted, shipped and kept" with scenarios {
  on_machine(() => {
    drift = "T e -102\na T 2\no T -3"
    write_round("1.0", "T @round -100")
    write_round("1.1", "T @round -140\n{drift}")
    write_round("2.0", "T @round -141\n{drift}", round_widths.replace("o 500", "o 501\nu 520"))
    first = "Alp 1.0: the first release\n\nIt has 5 characters and 0 ligatures.\n"
    expect run_command("ship 1.0 --first --omit-spacing 2") == CommandResult { stdout: first }
    whole = """
      Alp 1.1: a fix

      No width has changed since 1.0 and no sample reflows, but a tight line elsewhere could.

      Spacing
        spacing of T before a o: -100 → -140
        spacing of T before e: -100 → -102
        spacing of a before T: 0 → 2
        spacing of o before T: 0 → -3

      """
    expect run_command("notes 1.1") == CommandResult { stdout: whole }
    expect run_command("notes 1.1 --omit-spacing 0") == CommandResult { stdout: whole }
    shorter = """
      Alp 1.1: a fix

      No width has changed since 1.0 and no sample reflows, but a tight line elsewhere could.

      Spacing
        spacing of T before a o: -100 → -140
        spacing of o before T: 0 → -3

      """
    expect run_command("notes 1.1 --omit-spacing 2") == CommandResult { stdout: shorter }
    expect run_command("ship 1.1 --omit-spacing 2") == CommandResult { stdout: shorter }
    expect run_command("history Alp") == CommandResult { stdout: "{shorter}\n\n{first}" }
    no_spacing = """
      Alp 2.0: a breaking change

      Documents set in 1.1 may reflow. Check their line breaks after you update.
      Documents may also reflow if you're updating from 1.0.

      Breaking
        width of o: 500 → 501

      Added
        new character u

      """
    expect run_command("notes 2.0 --omit-spacing 2") == CommandResult { stdout: no_spacing }

    // The option wasn't remembered, and the pairs that it left out were saved as they are.
    expect run_command("notes 2.0").stdout
      == "{no_spacing}\nSpacing\n  spacing of T before a o: -140 → -141\n"
  })
}

test "a slight respacing that moves a break is still only shipped on request" with scenarios {
  with_builds(() => {
    option = "--omit-spacing {each(1, 65_535)}"
    expect run_command("ship 2.0 {option}").exit_code == 1
    expected = """
      Säntis 2.0: a breaking change

      Documents set in 1.0 may reflow. Check their line breaks after you update.

      """
    expect run_command("ship 2.0 {option} --breaking") == CommandResult { stdout: expected }
    expect run_command("list").stdout == "Säntis: 1.0 (addition), 2.0 (breaking)\n"
  })
}

test "--omit-spacing takes only a whole number from 0 to 65535" with scenarios {
  with_builds(() => {
    for command in ["notes 1.1", "ship 1.1", "--archive other ship 1.1 --first"] {
      for value in [
        "1.5", "2.0", "-1", "65536", "99999999999999999999", "1e2", "0x10", "two", "''", "",
      ] {
        outcome = run_command("{command} --omit-spacing {value}")
        expect outcome.exit_code == 2 and outcome.stdout.is_empty()
        expect outcome.stderr.lines()[0].contains("--omit-spacing")
      }
    }

    expect run_command("list").stdout == "Säntis: 1.0 (addition)\n"
    expect run_command("--archive other list") == CommandResult {}
  })
}

test "check doesn't know --omit-spacing" with scenarios {
  with_builds(() => {
    outcome = run_command("check 1.1 --omit-spacing 2")
    expect outcome.exit_code == 2 and outcome.stdout.is_empty()
    expect outcome.stderr.contains("unknown option --omit-spacing")
  })
}

test "--omit-spacing changes neither what's accepted nor anything saved but the notes" (
  drafts: [Draft; 2],
  is_breaking_allowed: Bool,
) with scenarios {
  on_machine(() => {
    option = "--omit-spacing {each(2, 65_535)}"
    flag = if is_breaking_allowed { " --breaking" } else { "" }
    for at, draft in drafts {
      draft.write("{at}")
      command = "ship {at}{if at == 0 { " --first" } else { flag }}"
      expect run_command("--archive shorter {command} {option}").exit_code
        == run_command(command).exit_code
      file = "säntis/000{at + 1}.json"
      expect without_notes("shorter/{file}") == without_notes("releases/{file}")
    }
  })
}

fn without_notes(path: Str) -> Entry? {
  Entry { ..json.decode_saved<Entry>(try read_file(path)), notes: [] }
}
