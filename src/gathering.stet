// Gathers the samples that a build is judged by: its own, and all that its font has shipped.
import ./samples { Paragraph, Sample, Setting }
import ./verdicts { Release }

// The build's samples come first, and whole. The saved ones follow, newest release first, without
// the paragraphs that came earlier. So samples that never change are set only once.
pub fn gather(releases: [Release], own: [Sample]) -> List<Sample> {
  var gathered = copy own, seen = Set<Setting>()
  for sample in own {
    for paragraph in sample.paragraphs { seen.add(sample.setting_of(paragraph)) }
  }

  for release in reverse releases {
    for sample in release.saved_samples() {
      paragraphs = new_paragraphs(sample, edit seen)
      if paragraphs.is_empty() { continue }
      gathered.push(Sample { ..sample, paragraphs, from_version: release.version })
    }
  }

  gathered
}

fn new_paragraphs(sample: Sample, edit seen: Set<Setting>) -> List<Paragraph> {
  var paragraphs = List<Paragraph>()
  for paragraph in sample.paragraphs {
    if seen.add(sample.setting_of(paragraph)) { paragraphs.push(paragraph) }
  }

  paragraphs
}
