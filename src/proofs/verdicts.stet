// Why a verdict can be worked out from the list of changes, and from samples without their repeats.
part of verdicts

pub proof fn breaking_changes_are_found(was: Font, now: Font, found: [Change]) {
  require every change: Change { found.has(change) == changes.happened(change, was, now) }
  claim found.any(is_always_breaking) == not keeps_widths(was, now)

  prove was.units_per_em == now.units_per_em
    or found.has(:units_per_em(was.units_per_em, now.units_per_em))
  prove every glyph, width in was.widths {
    if now.widths.get(glyph) is some(after) {
      after == width or found.has(:width(glyph, width, after))
    } else {
      found.has(:removed(glyph))
    }
  }
}

proof fn additions_are_found(was: Font, now: Font, found: [Change]) {
  require every change: Change { found.has(change) == changes.happened(change, was, now) }
  claim found.any(change => change is :added(_)) == not adds_nothing(was, now)

  prove every glyph, _ in now.widths { was.widths.has(glyph) or found.has(:added(glyph)) }
}

// Leaving out the repeated paragraphs changes no release's verdict.
pub proof fn gathering_keeps_verdicts(releases: [Release], font: Font, own: [Sample]) {
  spec gathered = gathering.gather(releases, own)
  spec all = gathering.all_samples(releases, own)
  claim every release in releases {
    keeps_breaks(release.font, font, gathered) == keeps_breaks(release.font, font, all)
      and verdict_from(release.font, font, gathered) == verdict_from(release.font, font, all)
  } by {
    // Each list has the other's settings, so a break that moves in one moves in both.
    repeats_add_nothing(release.font, font, gathered, all)
    repeats_add_nothing(release.font, font, all, gathered)
  }
}

// Only the paragraphs' settings matter, and not how often or under what title each comes.
proof fn repeats_add_nothing(was: Font, now: Font, samples: [Sample], repeats: [Sample]) {
  require every setting: Setting {
    if gathering.has_setting(repeats, setting) { gathering.has_setting(samples, setting) }
  }

  claim if keeps_breaks(was, now, samples) { keeps_breaks(was, now, repeats) }

  if keeps_breaks(was, now, samples) {
    prove every repeat in repeats { ranges.keeps_every_column(was, now, repeat) } by {
      prove every paragraph in repeat.paragraphs {
        ranges.keeps_paragraph(was, now, repeat, paragraph.words)
      } by {
        spec setting = repeat.setting_of(paragraph)
        if samples.first_where(sample => sample.has_setting(setting)) is some(first) {
          ranges.settings_decide(was, now, first, repeat, paragraph)
        }
      }
    }
  }
}
