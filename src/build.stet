// The folder that a designer supplies for a release.
import io
import ./font { Font }
import ./release { Release }
import ./rows { File, Mistake }
import ./sample_file
import ./samples { Sample }
import ./tables

pub data Build { name: Text, version: Text, font: Font, samples: List<Sample> }

pub fn Build.title(self) -> Text { "{@name} {@version}" }

pub fn Build.is_shipped(self, releases: [Release]) -> Bool {
  releases.any(release => release.version == @version)
}

// Every file has to be there, so that a misnamed one isn't taken for an empty table.
pub fn read(folder: Path) -> Build {
  claim if succeeds { not result.font.widths.is_empty() }

  header = tables.read_header(read_file(folder, :font))
  widths = tables.read_widths(read_file(folder, :widths), read_file(folder, :ligatures))
  if widths.is_empty() {
    fail Mistake { file: :widths, line: none, message: "there are no characters" }
  }

  kerning = tables.read_kerning(read_file(folder, :kerning), widths)
  Build {
    name: header.name,
    version: header.version,
    font: Font { units_per_em: header.units_per_em, widths, kerning },
    samples: sample_file.read(read_file(folder, :samples)),
  }
}

fn read_file(folder: Path, file: File) -> Text { io.read_text("{folder}/{file.file_name}") }
