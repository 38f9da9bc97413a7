// Releases that are in the archive, but not in their font's folder.
import server/scenarios { read_file, remove_file, run_command, write_file }
import ../main { damage, headline, saved_text }
import ./builds { letters, with_builds, write_build }

fn move_file(from: Str, to: Str) {
  write_file("releases/{to}", saved_text("releases/{from}"))
  remove_file("releases/{from}")
}

test "renaming a font's folder doesn't let it have a second first release" with scenarios {
  with_builds(() => {
    move_file("säntis/0001.json", "säntis-old/0001.json")
    write_build("3", widths: letters.replace("z 2", ""))
    for command in ["check 3", "notes 3", "history Säntis", "ship 3", "ship 3 --first"] {
      expect run_command(command) == damage(
        "säntis-old/0001.json is a release of Säntis, whose folder has to be named säntis"
      )
    }

    expect run_command("list").stdout == "Säntis: 1.0 (addition)\n"
  })
}

test "a folder's name may look right, and have an accent that's encoded another way"
    with scenarios {
  with_builds(() => {
    move_file("säntis/0001.json", "sa\u{308}ntis/0001.json")
    expect run_command("check 1.1") == damage(
      "sa\u{308}ntis/0001.json is a release of Säntis, whose folder has to be named säntis, "
        + "with its accents encoded as here"
    )
  })
}

// Wherever a person, or a copy between systems, may put a release.
table Place  | folder: Str {
  renamed    | "old/"
  capital    | "Säntis/"
  decomposed | "sa\u{308}ntis/"
  hidden     | ".säntis/"
  nested     | "attic/säntis/"
  foreign    | "rigi/"
  loose      | ""
}

table FileName | text: Str {
  first        | "0001.json"
  after_gap    | "0007.json"
  capitals     | "0001.JSON"
  backup       | "0002.json.bak"
}

// What else may be lying in the archive. None of it is a readable release of Säntis.
type Clutter = other_font | cut_short | not_a_release | not_text

fn write_clutter(clutter: [(Place, FileName, Clutter)], release: Str) {
  for (place, file, kind) in clutter {
    write_file("releases/{place.folder}{file.text}", match kind {
      :other_font => copy release.replace("Säntis", "Rigi").bytes
      :cut_short => copy release.first_chars(40).bytes
      :not_a_release => copy `{"name":"Säntis"}`.bytes
      :not_text => [0xff, 0]
    })
  }
}

test "a font has a first release just if the archive has a readable one, wherever it is" (
  clutter: [(Place, FileName, Clutter); 4],
  kept: (Place, FileName)?,
) with scenarios {
  with_builds(() => {
    release = saved_text("releases/säntis/0001.json")
    remove_file("releases/säntis/0001.json")
    write_clutter(clutter, release)
    write_build("3", name: "SA\u{308}NTIS")
    some((place, file)) = kept else {
      expect headline("ship 3 --first") == "0 SA\u{308}NTIS 3: the first release"
      expect run_command("check 1.1").exit_code == 0
      return
    }

    path = "{place.folder}{file.text}"
    write_file("releases/{path}", release)
    for command in ["check 3", "notes 3", "history säntis", "ship 3", "ship 3 --first"] {
      outcome = run_command(command)
      expect outcome.exit_code == 2 and outcome.stdout.is_empty()
      expect outcome.stderr.contains(": {path} is ") and outcome.stderr.contains(" named säntis")
    }

    expect read_file("releases/säntis/0001.json") is none
  })
}
