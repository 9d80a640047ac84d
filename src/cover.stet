// Covers the bytes of one direction that are private because of when they were relayed. It decides
// each byte as it's relayed and holds none back, so nothing that happens later can change it.
import ./mask { mask_byte }

// How the session stands at the moment that a chunk is relayed.
pub data Cues { is_hiding: Bool }

// Returns a copy of the chunk, with a mask for each byte that's covered.
pub fn covered(chunk: [u8], cues: Cues) -> List<u8> {
  if cues.is_hiding { List.filled(chunk.size, mask_byte) } else { copy chunk }
}
