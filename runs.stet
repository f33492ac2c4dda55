// Clears and copies runs of bytes. Blocks come in sizes that a processor can't predict, so a short
// run is covered by a fixed number of overlapping steps, with no branch on how long it is.

const short_run = 128

// Clears all but the first 16 bytes, and may clear some of those too.
pub inline fn clear_after_16(edit bytes: [u8]) {
  require bytes.size >= 32
  claim every at in 16..bytes.size { bytes[at] == 0 }

  if bytes.size > 16 + short_run {
    bytes[16..].fill(0)
    return
  }

  last = bytes.size - 32
  clear_32(edit bytes, min(16, last))
  clear_32(edit bytes, min(48, last))
  clear_32(edit bytes, min(80, last))
  clear_32(edit bytes, last)
}

inline fn clear_32(edit bytes: [u8], at: Size) { bytes[at..at + 32].fill(0) }

pub inline fn copy_run(edit to: [u8], from: [u8]) {
  require to.size == from.size
  claim to == from

  if from.size < 16 or from.size > short_run {
    to.copy_from(from)
    return
  }

  last = from.size - 16
  copy_from_each_end(edit to, from, 0)
  copy_from_each_end(edit to, from, min(16, last))
  copy_from_each_end(edit to, from, min(32, last))
  copy_from_each_end(edit to, from, min(48, last))
}

// Copies the 16 bytes that are this far from the start, and those that are this far from the end.
inline fn copy_from_each_end(edit to: [u8], from: [u8], distance: Size) {
  to[distance..distance + 16].copy_from(from[distance..distance + 16])
  at = from.size - 16 - distance
  to[at..at + 16].copy_from(from[at..at + 16])
}
