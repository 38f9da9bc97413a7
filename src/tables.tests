fn mistake_in(read: fn() fails Mistake) -> Text {
  read() catch mistake {
    return "{mistake.file.file_name}:{mistake.line else 0}: {mistake.message}"
  }

  "no mistake"
}

fn header_mistake(text: Str) -> Text {
  mistake_in(() => { _ = read_header(text) })
}

fn width_mistake(characters: Str, ligatures: Str = "") -> Text {
  mistake_in(() => { _ = read_widths(characters, ligatures) })
}

test "a header names the font" {
  expect read_header("version 1.0\nname Säntis  Text // a comment\nunits-per-em 1000\n")
    == Header { name: "Säntis Text", version: "1.0", units_per_em: 1000 }
}

test "mistakes in a header" {
  expect header_mistake("name A\nversion 1") == `font.txt:0: there's no "units-per-em" line`
  expect header_mistake("name A\n\nname B") == "font.txt:3: name is given twice"
  expect header_mistake("name A\u{1b}") == "font.txt:1: a control character is here"
  expect header_mistake("units-per-em 0") == `font.txt:1: "0" isn't a whole number from 16 to 16384`
  expect header_mistake("version 1 beta")
    == `font.txt:1: expected "name NAME", "version WORD" or "units-per-em NUMBER"`
}

test "widths are read with any line ends, and # and / are characters" {
  text = "\u{feff}// widths\n# 600\n/\t300\n\nf 0 // none\ni 65535\n"
  widths = read_widths(text.replace("\n", each("\n", "\r\n", "\r")), "f_i 540")
  expect widths.entry_list().map(entry => "{entry.key}={entry.value}").join(" ")
    == "#=600 /=300 f=0 i=65535 fi=540"
}

test "a width is a whole number, and is never rounded" {
  width = each("500.5", "500.0", "-1", "65536", "5e2", "99999999999999999999")
  expect width_mistake("a {width}")
    == "widths.txt:1: \"{width}\" isn't a whole number from 0 to 65535"
}

test "mistakes in the widths and the ligatures" {
  expect width_mistake("a") == "widths.txt:1: expected a glyph and its width"
  expect width_mistake("a 1\nU+0061 1") == "widths.txt:2: a already has a width"
  expect width_mistake("aacute 1")
    == `widths.txt:1: "aacute" isn't a glyph: write one as A, U+00C4, space or f_i`
  expect width_mistake("f_i 1") == "widths.txt:1: a ligature belongs in ligatures.txt"
  expect width_mistake("", "f 1") == "ligatures.txt:1: a character belongs in widths.txt"
  expect width_mistake("f 1", "f_i 1") == "ligatures.txt:1: i has no width"
  expect width_mistake("f 1\nspace 1", "f_space 1")
    == "ligatures.txt:1: a ligature can't join a space"
}

fn kerning_of(text: Str) -> Kerning {
  read_kerning(text, read_widths("A 1\nÄ 1\nV 1\nW 1\n@ 1", "A_A 1"))
}

fn kerning_mistake(text: Str) -> Text {
  mistake_in(() => { _ = kerning_of(text) })
}

test "the more specific rule wins, in whatever order the rows come" {
  rules = ["Ä W 0", "Ä @V -20", "@A W -30", "@A @V -40"]
  first = each(0..4)
  var lines = ["left @A = A Ä", "right @V = V W"] + rules[first..]
  if each(true, false) { lines.reverse() }
  table = kerning_of(lines.join("\n"))
  expect table.between("Ä", "W") == [0, -20, -30, -40][first]
  expect table.between("A", "V") == -40
  expect table.between("V", "A") == 0
}

test "ligatures and the at sign can be spaced" {
  table = kerning_of("A_A V -5\n@ @ +7")
  expect table.between("AA", "V") == -5
  expect table.between("@", "@") == 7
}

test "mistakes in the spacing" {
  expect kerning_mistake("A V") == "kerning.txt:1: expected a pair and its spacing"
  expect kerning_mistake("A x -5") == "kerning.txt:1: x has no width"
  expect kerning_mistake("A V -5\nA V -5") == "kerning.txt:2: A V already has a spacing"
  expect kerning_mistake("A V -0.5")
    == `kerning.txt:1: "-0.5" isn't a whole number from -32768 to 32767`
  expect kerning_mistake("left @A A") == `kerning.txt:1: expected "left @NAME = GLYPHS"`
  expect kerning_mistake("left A = A") == `kerning.txt:1: "A" isn't a group's name, such as @round`
  expect kerning_mistake("left @A = A\nleft @A = Ä")
    == "kerning.txt:2: there's already a left group @A"
  expect kerning_mistake("right @A = A\nright @B = A")
    == "kerning.txt:2: A is already in the right group @A"
  expect kerning_mistake("left @A = A\nV @A -5")
    == "kerning.txt:2: there's no group @A for that side of a pair"
}
