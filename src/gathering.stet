// Gathers the samples that a build is judged by: its own, and all that its font has shipped.
import ./release { Release }
import ./samples { Paragraph, Sample, Setting }

// The build's samples and every release's, with nothing left out.
pub spec fn all_samples(releases: [Release], own: [Sample]) -> [Sample] {
  claim every sample: Sample {
    result.has(sample)
      == (own.has(sample) or any release in releases { release.saved_samples().has(sample) })
  }

  own + releases.flat_map(release => release.saved_samples())
}

pub spec fn has_setting(samples: [Sample], setting: Setting) -> Bool {
  any sample in samples { sample.has_setting(setting) }
}

// The build's samples come first, and whole. The saved ones follow, newest release first, without
// the paragraphs that came earlier. So samples that never change are set only once.
pub fn gather(releases: [Release], own: [Sample]) -> List<Sample> {
  claim result.size >= own.size and result[..own.size] == own
  claim every setting: Setting {
    has_setting(result, setting) == has_setting(all_samples(releases, own), setting)
  }

  var gathered = copy own, seen = Set<Setting>()
  for sample in own {
    for paragraph in sample.paragraphs { seen.add(sample.setting_of(paragraph)) }
  }

  for at, release in reverse releases {
    invariant every setting: Setting { seen.has(setting) == has_setting(gathered, setting) }
    invariant every setting: Setting {
      seen.has(setting)
        == (has_setting(own, setting)
          or any newer in releases[at..] { has_setting(newer.saved_samples(), setting) })
    }

    for sample in release.saved_samples() {
      invariant every setting: Setting { seen.has(setting) == has_setting(gathered, setting) }

      paragraphs = new_paragraphs(sample, edit seen)
      if paragraphs.is_empty() { continue }
      gathered.push(Sample { ..sample, paragraphs, from_version: release.version })
    }
  }

  gathered
}

fn new_paragraphs(sample: Sample, edit seen: Set<Setting>) -> List<Paragraph> {
  claim every setting: Setting {
    seen.has(setting) == ((old seen).has(setting) or sample.has_setting(setting))
  }

  claim every setting: Setting {
    seen.has(setting)
      == ((old seen).has(setting)
        or any paragraph in result { sample.setting_of(paragraph) == setting })
  }

  var paragraphs = List<Paragraph>()
  for paragraph in sample.paragraphs {
    if seen.add(sample.setting_of(paragraph)) { paragraphs.push(paragraph) }
  }

  paragraphs
}
