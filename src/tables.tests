fn mistake_in(read: fn() fails Mistake) -> Text {
  read() catch mistake {
    return "{mistake.file.file_name}:{mistake.line else 0}: {mistake.message}"
  }

  "no mistake"
}

fn header_mistake(text: Str) -> Text {
  mistake_in(() => { _ = read_header(text) })
}

fn width_mistake(characters: Str, ligatures: Str = "") -> Text {
  mistake_in(() => { _ = read_widths(characters, ligatures) })
}

test "a header names the font" {
  expect read_header("version 1.0\nname Säntis  Text // a comment\nunits-per-em 1000\n")
    == Header { name: "Säntis Text", version: "1.0", units_per_em: 1000 }
}

test "mistakes in a header" {
  expect header_mistake("name A\nversion 1") == `font.txt:0: there's no "units-per-em" line`
  expect header_mistake("name A\n\nname B") == "font.txt:3: name is given twice"
  expect header_mistake("name A\u{1b}") == "font.txt:1: a control character is here"
  expect header_mistake("units-per-em 0") == `font.txt:1: "0" isn't a whole number from 16 to 16384`
  expect header_mistake("version 1 beta")
    == `font.txt:1: expected "name NAME", "version WORD" or "units-per-em NUMBER"`
}

test "widths are read with any line ends, and # and / are characters" {
  text = "\u{feff}// widths\n# 600\n/\t300\n\nf 0 // none\ni 65535\n"
  widths = read_widths(text.replace("\n", each("\n", "\r\n", "\r")), "f_i 540")
  expect widths.entry_list().map(entry => "{entry.key}={entry.value}").join(" ")
    == "#=600 /=300 f=0 i=65535 fi=540"
}

test "a width is a whole number, and is never rounded" {
  width = each("500.5", "500.0", "-1", "65536", "5e2", "99999999999999999999")
  expect width_mistake("a {width}")
    == "widths.txt:1: \"{width}\" isn't a whole number from 0 to 65535"
}

test "mistakes in the widths and the ligatures" {
  expect width_mistake("a") == "widths.txt:1: expected a glyph and its width"
  expect width_mistake("a 1\nU+0061 1") == "widths.txt:2: a already has a width"
  expect width_mistake("aacute 1")
    == `widths.txt:1: "aacute" isn't a glyph: write one as A, U+00C4, space or f_i`
  expect width_mistake("f_i 1") == "widths.txt:1: a ligature belongs in ligatures.txt"
  expect width_mistake("", "f 1") == "ligatures.txt:1: a character belongs in widths.txt"
  expect width_mistake("f 1", "f_i 1") == "ligatures.txt:1: i has no width"
  expect width_mistake("f 1\nspace 1", "f_space 1")
    == "ligatures.txt:1: a ligature can't join a space"
}
