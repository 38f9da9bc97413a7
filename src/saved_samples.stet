// Checks the samples that were saved with a release, so that damage to the archive is noticed.
//
// This looks like the job of reading samples.txt, but must share no code with it. A shipped release
// has to open for good, so nothing here may get stricter when the reader does.
import unicode
import ./samples { Sample }

// Whether this version of the program, or any earlier one, could have read these from a file.
pub fn could_be_supplied(samples: [Sample]) -> Bool {
  not samples.is_empty() and samples.all(could_be_sample)
}

fn could_be_sample(sample: Sample) -> Bool {
  could_be_title(sample.title)
    and could_be_columns(sample)
    and sample.from_version is none
    and not sample.paragraphs.is_empty()
    and every at, paragraph in sample.paragraphs {
      paragraph.number == at + 1 and could_be_paragraph(paragraph.words)
    }
}

fn could_be_columns(sample: Sample) -> Bool {
  match sample.up_to {
    none => true
    some(none) => false  // The archive has a null, which `ship` never saves.
    some(some(widest)) => sample.column.amount < widest
  }
}

fn could_be_title(title: Str) -> Bool {
  not title.is_blank() and not title.has('|') and title.words().list().join(" ") == title
}

// Only what every version has taken for a blank line or a heading is ruled out.
fn could_be_paragraph(words: [Text]) -> Bool {
  text = words.join(" ")
  trimmed = unicode.trim_where(text, each => each.is_space() or unicode.is_default_ignorable(each))
  not text.is_blank()
    and not trimmed.starts_with("==")
    and words.all(word => word.words().first() == word)
}
