// The command line, the steps of each command, and the exit codes.
import cli
import io
import printf
import system
import ./archive
import ./build { Build }
import ./release { Release }
import ./release_notes { Tolerance }
import ./report
import ./rows { Mistake }
import ./shipping
import ./verdicts

// Decides whether a new build of a font would move line breaks in customers' documents.
data Options {
  archive: cli.File?,  // the folder of saved releases (default: releases)
  command: Command,
}

type Command =
  | check(build: cli.File)         // classify a build, and trace each line break that it moves
  | notes(build: cli.File, Notes)  // draft release notes for a build
  | ship(build: cli.File, Ship)    // save a build as a release
  | history(font: Text)            // print the notes of a font's releases, newest first
  | list                           // list the fonts that have been shipped, and their releases

data Notes {
  omit_spacing: Tolerance = 0,  // leave out pairs that are respaced by at most N font units
}

data Ship {
  first: Bool,                  // it's the font's first release
  breaking: Bool,               // ship it even if it's a breaking change
  omit_spacing: Tolerance = 0,  // leave out of the notes pairs respaced by at most N font units
}

Options is cli.Cli { archive as "--archive DIR", command as "COMMAND" }
Notes is cli.Cli { omit_spacing as "--omit-spacing N" }
Ship is cli.Cli { omit_spacing as "--omit-spacing N" }

const exit_breaking: u8 = 1
const exit_error: u8 = 2
const exit_output_lost: u8 = 3

// Nothing but `ship` writes, and all that it can do is add a file.
claim never uses files except [files.read, io.make_folders, io.save_new]
claim never uses io.save_new except [archive.add]
claim never uses archive.add except [ship]

// The run ends with this code and message.
data Stop { code: u8, message: Text }

fn check(archive_folder: Path, build_folder: Path) -> u8 {
  claim if succeeds {
    last build.read returned candidate
      and last load_releases returned shipped
      and result == if is_breaking(candidate, shipped) { 1 } else { 0 }
  }

  candidate = build.read(build_folder)
  releases = releases_to_compare(archive_folder, candidate)
  review = verdicts.review(releases, candidate.font, candidate.samples)
  print(report.write(candidate, releases, review))
  if review.verdict is :breaking { exit_breaking } else { 0 }
}

spec fn is_breaking(candidate: Build, shipped: [Release]) -> Bool {
  verdicts.due_verdict(shipped, candidate.font, candidate.samples) is :breaking
}

fn notes(archive_folder: Path, build_folder: Path, options: Notes) {
  claim before print(lines) {
    last build.read returned candidate
      and last load_releases returned shipped
      and release_notes.lists_notable_pairs(lines, shipped, candidate.font, options.omit_spacing)
  }

  // A version has one set of notes, so none are drafted once it's been shipped.
  claim before print(_) {
    last build.read returned candidate
      and last load_releases returned shipped
      and every release in shipped { release.version != candidate.version }
  }

  candidate = build.read(build_folder)
  releases = releases_to_compare(archive_folder, candidate)
  if candidate.is_shipped(releases) {
    fail refusal("{candidate.title()} has already been shipped. To read its notes, use history")
  }

  review = verdicts.review(releases, candidate.font, candidate.samples)
  print(release_notes.draft(candidate.title(), review, options.omit_spacing))
}

fn releases_to_compare(archive_folder: Path, candidate: Build) -> List<Release> {
  claim before load_releases(folder, name) { folder == archive_folder and name == candidate.name }

  releases = load_releases(archive_folder, candidate.name)
  if releases.is_empty() { fail never_shipped(candidate.name) }
  releases
}

fn ship(archive_folder: Path, build_folder: Path, options: Ship) {
  // What it reads: the given build, and that font's releases in the given archive.
  claim before build.read(folder) { folder == build_folder }
  claim before load_releases(folder, name) {
    folder == archive_folder and last build.read returned candidate and name == candidate.name
  }

  // What it saves: only a build that may ship, as it was read, with the verdict and the notes that
  // it's due. It goes after the releases that it was compared with.
  claim before archive.add(folder, shipped_count, entry) {
    last build.read returned candidate
      and last load_releases returned shipped
      and may_ship(candidate, shipped, options.first, options.breaking)
      and shipping.is_entry_for(entry, shipped, candidate, options.omit_spacing)
      and folder == archive_folder
      and shipped_count == shipped.size
  }

  // It refuses no other build, and only succeeds once the build is saved.
  claim if last build.read returned candidate and last load_releases returned shipped {
    (archive.add called) == may_ship(candidate, shipped, options.first, options.breaking)
  }

  claim if succeeds { archive.add returned _ }

  // However verdicts are defined, it takes `--breaking` to lose a glyph, a width or the em.
  claim before archive.add(_, _, entry) {
    last load_releases returned shipped
      and (options.breaking or shipping.is_compatible(shipped, entry.release))
  }

  candidate = build.read(build_folder)
  releases = load_releases(archive_folder, candidate.name)
  if candidate.is_shipped(releases) { fail refusal("{candidate.title()} has already been shipped") }
  if releases.is_empty() and not options.first { fail never_shipped(candidate.name) }
  if not releases.is_empty() and options.first {
    fail refusal("{candidate.name} already has a first release")
  }

  entry = shipping.draft_entry(releases, candidate, options.omit_spacing)
  if entry.verdict is :breaking and not options.breaking {
    fail Stop {
      code: exit_breaking,
      message: "{candidate.title()} is a breaking change. To ship it anyway, add --breaking",
    }
  }

  archive.add(archive_folder, releases.size, entry)
  print(entry.notes)
}

// `--omit-spacing` has no say in this.
spec fn may_ship(candidate: Build, shipped: [Release], first: Bool, breaking: Bool) -> Bool {
  first == shipped.is_empty()
    and (breaking or not is_breaking(candidate, shipped))
    and every release in shipped { release.version != candidate.version }
}

fn history(archive_folder: Path, name: Str) {
  entries = archive.load(archive_folder, name)
  if entries.is_empty() { fail never_shipped(name) }
  var lines = List<Text>()
  for entry in reverse entries {
    if not lines.is_empty() { lines += ["", ""] }
    lines.extend(entry.notes)
  }

  print(lines)
}

fn list(archive_folder: Path) {
  var lines = List<Text>()
  for folder in archive.font_folders(archive_folder) {
    entries = archive.load_folder(archive_folder, folder)
    latest = entries.last() else continue
    versions = entries.map(entry => "{entry.release.version} ({entry.verdict.name})")
    lines.push("{latest.name}: {versions.join(", ")}")
  }

  print(lines)
}

fn load_releases(archive_folder: Path, name: Str) -> List<Release> {
  claim before archive.load(folder, font_name) { folder == archive_folder and font_name == name }
  claim if succeeds {
    last archive.load returned entries and identical(result, entries.map(entry => entry.release))
  }

  var releases = List<Release>()
  for entry in take archive.load(archive_folder, name) { releases.push(take entry.release) }
  releases
}

fn refusal(message: Str) -> Stop { Stop { code: exit_error, message } }

// Otherwise a mistyped name, or the wrong archive, would let any build pass as a new font.
fn never_shipped(name: Str) -> Stop {
  refusal("the archive has no release of {name}. To save its first, use ship --first")
}

fn print(lines: [Text]) {
  io.with_stdout(add => {
    for line in lines { add(printf.replace_control_chars(line) + "\n") }
  }) catch e {
    fail Stop { code: exit_output_lost, message: "the output is incomplete: {e}" }
  }
}

fn run(options: Options) -> u8 {
  archive_folder: Path = if options.archive is some(folder) { folder.path() } else { "releases" }
  match options.command {
    :check(folder) => return check(archive_folder, folder.path())
    :notes(folder, notes_options) => notes(archive_folder, folder.path(), notes_options)
    :ship(folder, ship_options) => ship(archive_folder, folder.path(), ship_options)
    :history(name) => history(archive_folder, name)
    :list => list(archive_folder)
  }

  0
}

fn main() -> u8 {
  options = cli.read<Options>("reflow") catch e { return cli.report(e) }
  run(options) catch failure {
    stop = match failure {
      Stop(given) => given
      Mistake(mistake) => refusal(mistake.describe())
      io.Error(error) => refusal("{error}")
      archive.Damage(damage) => refusal("the archive is damaged: {damage.message}")
      archive.Overtaken(_) => refusal("another release was shipped meanwhile, so this one wasn't")
    }

    io.report(stop.code, "reflow: {system.unquoted_line(stop.message)}")
  }
}
