// These tests run the real main on a simulated machine.
import json
import server/scenarios {
  CommandResult, check_all_or_nothing, check_concurrent, read_file, run_command,
}
import ./end_to_end/builds { letters, with_builds, write_build }
import ./end_to_end/drafts { Draft }

pub fn on_machine(scene: fn()) { scenarios.run(main, autostart: false, scene) }

pub fn refused(message: Str) -> CommandResult {
  CommandResult { exit_code: 2, stderr: "reflow: {message}\n" }
}

test "a breaking change is only shipped on request" with scenarios {
  with_builds(() => {
    expect run_command("ship 1.0.1").exit_code == 0
    expect run_command("ship 1.1").exit_code == 0
    expect run_command("ship 2.0") == CommandResult {
      exit_code: 1,
      stderr: "reflow: Säntis 2.0 is a breaking change. To ship it anyway, add --breaking\n",
    }

    expect run_command("list").stdout == "Säntis: 1.0 (addition), 1.0.1 (fix), 1.1 (addition)\n"
    expect run_command("ship 2.0 --breaking").exit_code == 0
    expect run_command("list").stdout.ends_with("1.1 (addition), 2.0 (breaking)\n")
  })
}

test "a character that's back at another width is only shipped on request" with scenarios {
  with_builds(() => {
    write_build("3", widths: letters.replace("z 2", ""))
    expect run_command("ship 3 --breaking").exit_code == 0
    write_build("4", widths: letters.replace("z 2", "z 3"))
    expect run_command("ship 4").exit_code == 1
    expect run_command("ship 4 --breaking").stdout
      .contains("Breaking\n  width of z, last shipped in 1.0: 2 → 3\n")
    expect run_command("list").stdout == "Säntis: 1.0 (addition), 3 (breaking), 4 (breaking)\n"
  })
}

test "a mistyped flag ships nothing" with scenarios {
  with_builds(() => {
    expect run_command("ship 1.1 --braking").exit_code == 2
    expect run_command("list").stdout == "Säntis: 1.0 (addition)\n"
  })
}

pub fn saved_text(path: Str) -> Text { read_file(path) else panic("it was shipped") }

pub fn damage(message: Str) -> CommandResult { refused("the archive is damaged: {message}") }

pub fn headline(arguments: Str) -> Text {
  outcome = run_command(arguments)
  "{outcome.exit_code} {outcome.stdout.lines()[0]}"
}

test "the notes that were drafted are printed by ship, and kept" with scenarios {
  with_builds(() => {
    drafted = run_command("notes 1.1")
    expect drafted.stdout.starts_with("Säntis 1.1: an addition\n")
    expect run_command("ship 1.1") == drafted
    first = "Säntis 1.0: the first release\n\nIt has 5 characters and 0 ligatures.\n"
    expect run_command("history säntis") == CommandResult { stdout: "{drafted.stdout}\n\n{first}" }
    expect run_command("history Rigi")
      == refused("the archive has no release of Rigi. To save its first, use ship --first")
    expect run_command("history ''").exit_code == 2
  })
}

const round_widths = "space 250\nT 600\na 500\ne 500\no 500\n"

fn write_round(version: Str, rules: Str, widths: Str = round_widths) {
  kerning = "right @round = a e o\n{rules}\n"
  samples = "== Tight | 10pt | 23pt\nTa Ta\n"
  write_build(version, widths, kerning, "Alp", units_per_em: 1000, samples: samples)
}

test "slight respacing is left out of the notes that are drafted, shipped and kept" with scenarios {
  on_machine(() => {
    drift = "T e -102\na T 2\no T -3"
    write_round("1.0", "T @round -100")
    write_round("1.1", "T @round -140\n{drift}")
    write_round("2.0", "T @round -141\n{drift}", round_widths.replace("o 500", "o 501\nu 520"))
    first = "Alp 1.0: the first release\n\nIt has 5 characters and 0 ligatures.\n"
    expect run_command("ship 1.0 --first --omit-spacing 2") == CommandResult { stdout: first }
    whole = """
      Alp 1.1: a fix

      No width has changed since 1.0 and no sample reflows, but a tight line elsewhere could.

      Spacing
        spacing of T before a o: -100 → -140
        spacing of T before e: -100 → -102
        spacing of a before T: 0 → 2
        spacing of o before T: 0 → -3

      """
    expect run_command("notes 1.1") == CommandResult { stdout: whole }
    expect run_command("notes 1.1 --omit-spacing 0") == CommandResult { stdout: whole }
    shorter = """
      Alp 1.1: a fix

      No width has changed since 1.0 and no sample reflows, but a tight line elsewhere could.

      Spacing
        spacing of T before a o: -100 → -140
        spacing of o before T: 0 → -3

      """
    expect run_command("notes 1.1 --omit-spacing 2") == CommandResult { stdout: shorter }
    expect run_command("ship 1.1 --omit-spacing 2") == CommandResult { stdout: shorter }
    expect run_command("history Alp") == CommandResult { stdout: "{shorter}\n\n{first}" }
    no_spacing = """
      Alp 2.0: a breaking change

      Documents set in 1.1 may reflow. Check their line breaks after you update.
      Documents may also reflow if you're updating from 1.0.

      Breaking
        width of o: 500 → 501

      Added
        new character u

      """
    expect run_command("notes 2.0 --omit-spacing 2") == CommandResult { stdout: no_spacing }

    // The option wasn't remembered, and the pairs that it left out were saved as they are.
    expect run_command("notes 2.0").stdout
      == "{no_spacing}\nSpacing\n  spacing of T before a o: -140 → -141\n"
  })
}

test "a slight respacing that moves a break is still only shipped on request" with scenarios {
  with_builds(() => {
    option = "--omit-spacing {each(1, 65_535)}"
    expect run_command("ship 2.0 {option}").exit_code == 1
    expected = """
      Säntis 2.0: a breaking change

      Documents set in 1.0 may reflow. Check their line breaks after you update.

      """
    expect run_command("ship 2.0 {option} --breaking") == CommandResult { stdout: expected }
    expect run_command("list").stdout == "Säntis: 1.0 (addition), 2.0 (breaking)\n"
  })
}

test "--omit-spacing takes only a whole number from 0 to 65535" with scenarios {
  with_builds(() => {
    for command in ["notes 1.1", "ship 1.1", "--archive other ship 1.1 --first"] {
      for value in [
        "1.5", "2.0", "-1", "65536", "99999999999999999999", "1e2", "0x10", "two", "''", "",
      ] {
        outcome = run_command("{command} --omit-spacing {value}")
        expect outcome.exit_code == 2 and outcome.stdout.is_empty()
        expect outcome.stderr.lines()[0].contains("--omit-spacing")
      }
    }

    expect run_command("list").stdout == "Säntis: 1.0 (addition)\n"
    expect run_command("--archive other list") == CommandResult {}
  })
}

test "check doesn't know --omit-spacing" with scenarios {
  with_builds(() => {
    outcome = run_command("check 1.1 --omit-spacing 2")
    expect outcome.exit_code == 2 and outcome.stdout.is_empty()
    expect outcome.stderr.contains("unknown option --omit-spacing")
  })
}

test "--omit-spacing changes neither what's accepted nor anything saved but the notes" (
  drafts: [Draft; 2],
  is_breaking_allowed: Bool,
) with scenarios {
  on_machine(() => {
    option = "--omit-spacing {each(2, 65_535)}"
    flag = if is_breaking_allowed { " --breaking" } else { "" }
    for at, draft in drafts {
      draft.write("{at}")
      command = "ship {at}{if at == 0 { " --first" } else { flag }}"
      expect run_command("--archive shorter {command} {option}").exit_code
        == run_command(command).exit_code
      file = "säntis/000{at + 1}.json"
      expect without_notes("shorter/{file}") == without_notes("releases/{file}")
    }
  })
}

fn without_notes(path: Str) -> Entry? {
  Entry { ..json.decode_saved<Entry>(try read_file(path)), notes: [] }
}

// After 1.1, shipping 1.0.1 would remove a character.
table Concurrent | arguments: Str {
  ship_fix       | "ship 1.0.1"
  ship_addition  | "ship 1.1"
  check          | "check 1.0.1"
  list           | "list"
}

test "two commands at once act as if one ran after the other" (
  first: Concurrent,
  second: Concurrent,
) with scenarios {
  with_builds(() => check_concurrent(first.arguments, second.arguments, reads: ["list"], busy: [
    "meanwhile",
  ]))
}

test "whatever fails, a release is saved whole or not at all" with scenarios {
  with_builds(() => { check_all_or_nothing("ship 1.1", reads: ["list"]) })
}

test "whatever fails, a first release is saved whole or not at all" with scenarios {
  with_builds(() => {
    write_build("9", name: "Rigi")
    check_all_or_nothing("ship 9 --first", reads: ["list"])
  })
}

test "two first releases at once act as if one was shipped after the other" with scenarios {
  with_builds(() => {
    write_build("8", name: "Rigi")
    write_build("9", name: each("Rigi", "Pilatus"))
    check_concurrent("ship 8 --first", "ship 9 --first", reads: ["list"], busy: ["meanwhile"])
  })
}
