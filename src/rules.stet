// What callers declare. A Masker follows the secrets and markers, and a Cover follows the prompts.
import ./matcher { Pattern }

// These hide what follows each `open`, up to the end of the next `close`. They don't nest.
pub data Markers { open: Pattern, close: Pattern }

pub data Rules {
  secrets: List<Pattern> = [],
  markers: List<Markers> = [],
  prompts: List<Pattern> = [],
}
