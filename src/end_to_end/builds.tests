// The builds that the tests of the commands write.
import server/scenarios { CommandResult, run_command, write_file }
import ../main { on_machine }

pub const letters = "space 1\na 2\nf 2\ni 2\nz 2\n"

// The folder is named after the version. The default sample's first line is exactly full.
pub fn write_build(
  version: Str,
  widths: Str = letters,
  kerning: Str = "",
  name: Str = "Säntis",
  ligatures: Str = "",
  units_per_em: Int = 100,
  samples: Str = "== Test | 100pt | 7pt\na fi aa\n",
) {
  write_file("{version}/font.txt", "name {name}\nversion {version}\nunits-per-em {units_per_em}\n")
  write_file("{version}/widths.txt", widths)
  write_file("{version}/ligatures.txt", ligatures)
  write_file("{version}/kerning.txt", kerning)
  write_file("{version}/samples.txt", samples)
}

// Runs a scene on a machine where 1.0 has been shipped, and there's a build of each kind.
pub fn with_builds(scene: fn()) {
  on_machine(() => {
    write_build("1.0")
    write_build("1.0.1", kerning: "z z -1")
    write_build("1.1", widths: "{letters}b 2")
    write_build("2.0", kerning: "f i 1")
    expect run_command("ship 1.0 --first").exit_code == 0
    scene()
  })
}

pub const plain = "== Plain | 10pt | 30pt\noo oo oo\n"

// At 10pt, "Ta Ta" fits in 23pt if T before a is spaced by -100, and not if it's spaced by -20.
pub fn write_alp(
  version: Str,
  spacing: Int,
  samples: Str,
  ligatures: Str = "",
  more_pairs: Str = "",
) {
  widths = "space 250\nT 600\na 500\no 500\n"
  write_build(version, widths, "T a {spacing}\n{more_pairs}", "Alp", ligatures, 1000, samples)
}

// Alp 1.0, with T before a at -100, as an earlier version of the program saved it.
pub fn alp_saved_earlier(samples_json: Str?) -> Text {
  samples_field = if samples_json is some(list) { `,"samples":` + list } else { "" }
  `{"name":"Alp","verdict":"addition","notes":["Alp 1.0: the first release","",`
    + `"It has 4 characters and 0 ligatures."],"release":{"version":"1.0","font":{`
    + `"units_per_em":1000,"widths":{" ":250,"T":600,"a":500,"o":500},"kerning":{`
    + `"left_groups":{},"right_groups":{},"glyph_rules":{"T":{"by_glyph":{"a":-100},`
    + `"by_group":{}}},"group_rules":{}}}`
    + samples_field
    + `}}`
}

pub const eiger_widths = "space 250\nT 600\na 500\no 500\nf 300\ni 200\n"

// The defaults are those of Eiger 1.0.
pub fn write_eiger(
  version: Str,
  widths: Str = eiger_widths,
  kerning: Str = "right @round = a o\nT @round -100\ni f -30\n",
  ligatures: Str = "",
  units_per_em: Int = 1000,
  samples: Str = "== Tight | 10pt | 23pt\nTa Ta\n",
) {
  write_build(version, widths, kerning, "Eiger", ligatures, units_per_em, samples)
}

// Runs a scene on a machine where Eiger 1.0 has been shipped.
pub fn with_eiger(scene: fn()) {
  on_machine(() => {
    write_eiger("1.0")
    expect run_command("ship 1.0 --first") == CommandResult {
      stdout: "Eiger 1.0: the first release\n\nIt has 6 characters and 0 ligatures.\n",
    }

    scene()
  })
}
