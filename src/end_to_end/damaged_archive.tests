// Files in the archive that were cut short, copied or edited.
import server/scenarios { remove_file, run_command, write_file }
import ../main { damage, refused, saved_text }
import ./builds { letters, with_builds, write_build }

test "a damaged archive is never taken for a shorter one" with scenarios {
  with_builds(() => {
    write_file("releases/säntis/.DS_Store", "")
    expect run_command("ship 1.0.1").exit_code == 0
    write_file("releases/säntis/0002.json", `{"name":"Sän`)
    damaged = run_command("ship 1.1")
    expect damaged.exit_code == 2
    expect damaged.stderr.starts_with("reflow: the archive is damaged: säntis/0002.json: ")
    remove_file("releases/säntis/0001.json")
    expect run_command("ship 1.1")
      == refused("the archive is damaged: expected 0001.json among the files in säntis: 0002.json")
  })
}

test "another font's release is never taken for this one's" with scenarios {
  with_builds(() => {
    wider = letters.replace("z 2", "z 3")
    write_build("9", widths: wider, name: "Rigi")
    expect run_command("ship 9 --first").exit_code == 0
    write_build("3", widths: wider)
    rigi = saved_text("releases/rigi/0001.json")
    write_file("releases/säntis/0002.json", rigi)
    expect run_command("ship 3") == damage("säntis/0002.json: it's Rigi, and not Säntis")
    remove_file("releases/säntis/0002.json")
    write_file("releases/säntis/0001.json", rigi)
    expect run_command("ship 3") == damage("säntis/0001.json: it's Rigi, and not Säntis")
  })
}

test "a copy of an old release is never taken for the latest" with scenarios {
  with_builds(() => {
    expect run_command("ship 1.1").exit_code == 0
    write_file("releases/säntis/0003.json", saved_text("releases/säntis/0001.json"))
    expect run_command("ship 1.0.1") == damage("säntis/0003.json: it repeats version 1.0")
  })
}

test "a saved font that has lost a ligature's letter is refused" with scenarios {
  with_builds(() => {
    saved = saved_text("releases/säntis/0001.json")
    write_file("releases/säntis/0001.json", saved.replace(`"i":2`, `"fi":3`))
    expect run_command("check 1.1")
      == damage("säntis/0001.json: a ligature joins a character that has no width")
  })
}

// The samples of 1.0, as they're saved. Later versions of the program have to read these too.
const saved_samples = `[{"title":"Test","size":{"amount":100.00,"unit":"pt"},`
  + `"column":{"amount":7.00,"unit":"pt"},"paragraphs":[{"number":1,"words":["a","fi","aa"]}]}]`

fn edit_saved_samples(from: Str, to: Str) {
  saved = saved_text("releases/säntis/0001.json")
  expect saved.contains(saved_samples) and saved_samples.contains(from)
  write_file(
    "releases/säntis/0001.json",
    saved.replace(saved_samples, saved_samples.replace(from, to)),
  )
}

test "saved samples that no build could have had are refused" with scenarios {
  with_builds(() => {
    (from, to) = each(
      (saved_samples, "[]"),
      (`{"number":1,"words":["a","fi","aa"]}`, ""),
      (`"a","fi","aa"`, ""),
      (`"a","fi","aa"`, `"\u00a0"`),
      (`"fi"`, `""`),
      (`"fi"`, `"f i"`),
      (`"fi"`, `"f\ni"`),
      (`"a"`, `"==a"`),
      (`"a"`, `"\u200e==a"`),
      (`"Test"`, `""`),
      (`"Test"`, `"Te|st"`),
      (`"Test"`, `"Te\nst"`),
      (`"number":1`, `"number":2`),
      (`"title"`, `"from_version":"0","title"`),
      (`"paragraphs"`, `"up_to":7.00,"paragraphs"`),
      (`"paragraphs"`, `"up_to":6.99,"paragraphs"`),
      (`"paragraphs"`, `"up_to":null,"paragraphs"`),
    )
    edit_saved_samples(from, to)
    for command in ["check 1.1", "notes 1.1", "ship 1.1", "history säntis", "list"] {
      expect run_command(command) == damage("säntis/0001.json: no build could have had its samples")
    }
  })
}

test "a saved length that no build could have had is refused, and so are null samples"
    with scenarios {
  with_builds(() => {
    (from, to) = each(
      ("7.00", "0"),
      ("100.00", "-1"),
      ("7.00", "7.001"),
      ("7.00", "1000000.01"),
      (`"pt"`, `"in"`),
      (saved_samples, "null"),
      (`"paragraphs"`, `"up_to":1000000.01,"paragraphs"`),
      (`"paragraphs"`, `"up_to":7.001,"paragraphs"`),
    )
    edit_saved_samples(from, to)
    outcome = run_command("ship 1.1")
    expect outcome.exit_code == 2
    expect outcome.stderr.starts_with(
      `reflow: the archive is damaged: säntis/0001.json: "release.samples`
    )
  })
}
