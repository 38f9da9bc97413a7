// A version of a font that has been shipped, as later builds are compared with it.
import json { Json }
import ./font { Font }
import ./samples { Sample }

// Earlier versions of this program saved no samples.
pub data Release { version: Text, font: Font, samples: List<Sample>? = none }
pub Release is Json { null_is_none = false }

pub fn Release.saved_samples(self) -> [Sample] {
  if @samples is some(saved) { saved } else { [] }
}
