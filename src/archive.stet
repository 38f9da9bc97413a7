// The saved releases. Each font has a folder, with a file for each release: 0001.json, 0002.json
// and so on. A file is written once and never touched again.
import io
import json { Json }
import unicode
import ./release { Release }
import ./saved_samples
import ./typesetting
import ./verdicts { Verdict }

pub data Entry { name: Text, verdict: Verdict, notes: List<Text>, release: Release }
pub Entry is Json { is_saved = true }

claim every entry: Entry { json.try_decode<Entry>(json.encode(entry)) == entry }

pub data Damage { message: Text }

// Another run saved a release of the same font, after this one had read the archive.
pub data Overtaken {}

// Names that differ only in case, or in how an accent was typed, are the same font.
fn folder_name(font_name: Str) -> Text {
  unicode.name_key(font_name).replace("%", "%25").replace("/", "%2F").replace(".", "%2E")
}

fn file_name(number: Int) -> Text { "{number.zero_pad(4)}.json" }

// The entries are all of this font, each with a version of its own, a width for every character
// that its ligatures join, and no samples that a build couldn't have had.
spec fn is_history_of(font_name: Str, entries: [Entry]) -> Bool {
  every at, entry in entries {
    unicode.name_key(entry.name) == unicode.name_key(font_name)
      and (every earlier in entries[..at] { earlier.release.version != entry.release.version })
      and (if entry.release.samples is some(saved) { saved_samples.could_be_supplied(saved) })
      and every glyph, _ in entry.release.font.widths {
        typesetting.can_write(entry.release.font, glyph)
      }
  }
}

// Returns a font's releases in the order that they were shipped.
pub fn load(archive: Path, font_name: Str) -> List<Entry> {
  claim if succeeds { is_history_of(font_name, result) }

  folder = folder_name(font_name)
  entries = read_entries(archive, folder)
  if entries.is_empty() { check_none_misplaced(archive, font_name) }
  check_history(folder, font_name, entries)
  entries
}

// A font whose folder was renamed or moved would otherwise pass as a new one. What can't be read is
// passed over, so that one font's damage doesn't stop work on the others.
fn check_none_misplaced(archive: Path, font_name: Str) {
  folder = folder_name(font_name)

  // Its own folder is left out, since another run may just have shipped into it.
  found = io.walk(
    archive,
    enter: below => below != folder,
    on_failure: (_, _) => {},
  ) catch io.Error { reason: :missing, .. } {
    return
  }

  for file in found {
    name = file.name.cut_last('/').1 else file.name
    if file.stat.kind is not :file or is_hidden(name) { continue }
    if not name.lower_ascii().contains(".json") { continue }
    entry = json.decode_saved<Entry>(io.read(file.path)) catch _ { continue }
    if folder_name(entry.name) != folder { continue }
    looks_right = unicode.nfc(file.name).starts_with("{folder}/")
    hint = if looks_right { ", with its accents encoded as here" } else { "" }
    fail Damage {
      message: "{file.name} is a release of {entry.name}, whose folder has to be named {folder}{hint}",
    }
  }
}

// Returns the folders that `load_folder` can be given. Like it, this follows links.
pub fn font_folders(archive: Path) -> List<Text> {
  names = io.list_names(archive) catch io.Error { reason: :missing, .. } { return [] }
  var folders = List<Text>()
  for name in names {
    if is_hidden(name) { continue }
    stat = io.stat("{archive}/{name}")
      else fail Damage { message: "{name} is a link that leads nowhere" }
    if stat.kind is :folder { folders.push(name) }
  }

  folders
}

pub fn load_folder(archive: Path, folder: Str) -> List<Entry> {
  claim if succeeds { result.is_empty() or is_history_of(result[0].name, result) }

  entries = read_entries(archive, folder)
  if entries.first() is some(first) { check_history(folder, first.name, entries) }
  entries
}

// A file that decodes may still have been copied from elsewhere, or edited.
fn check_history(folder: Str, font_name: Str, entries: [Entry]) {
  claim if succeeds { is_history_of(font_name, entries) }

  for at, entry in entries {
    file = "{folder}/{file_name(at + 1)}"
    Release { version, font, samples: saved } = entry.release
    if unicode.name_key(entry.name) != unicode.name_key(font_name) {
      fail Damage { message: "{file}: it's {entry.name}, and not {font_name}" }
    }

    if entries[..at].any(earlier => earlier.release.version == version) {
      fail Damage { message: "{file}: it repeats version {version}" }
    }

    if not font.widths.all((glyph, _) => font.has_characters(glyph)) {
      fail Damage { message: "{file}: a ligature joins a character that has no width" }
    }

    if saved is some(supplied) and not saved_samples.could_be_supplied(supplied) {
      fail Damage { message: "{file}: no build could have had its samples" }
    }
  }
}

fn read_entries(archive: Path, folder: Str) -> List<Entry> {
  listed = io.list_names("{archive}/{folder}") catch io.Error { reason: :missing, .. } { return [] }
  names = listed.filter(name => not is_hidden(name))
  var entries = List<Entry>()
  for number in 1..=names.size {
    name = file_name(number)

    // A gap or a stray file may be a release that would otherwise be overlooked.
    if not names.has(name) {
      fail Damage { message: "expected {name} among the files in {folder}: {names.join(", ")}" }
    }

    saved = io.read("{archive}/{folder}/{name}")
    entry = json.decode_saved<Entry>(saved) catch e {
      fail Damage { message: "{folder}/{name}: {e}" }
    }

    entries.push(entry)
  }

  entries
}

fn is_hidden(name: Str) -> Bool { name.starts_with(".") }

// Saves the release that follows the `shipped_count` that it was compared with. If that place has
// been taken since, nothing is saved, so no lock is needed.
pub fn add(archive: Path, shipped_count: Int, entry: Entry) {
  claim before io.save_new(_, contents) { contents == json.encode(entry) + "\n" }
  claim if succeeds { io.save_new returned _ }

  folder: Path = "{archive}/{folder_name(entry.name)}"
  io.make_folders(folder)
  io.save_new(
    "{folder}/{file_name(shipped_count + 1)}",
    json.encode(entry) + "\n",
  ) catch io.Error { reason: :exists, .. } {
    fail Overtaken {}
  }
}
