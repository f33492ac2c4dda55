// The format of a saved heap, which README.md describes: a header, an entry for each block, all
// their contents, and a checksum.

import crc
import ./blocks { Place }
import ./region { Extent }

// These are the bytes "SVPT".
const magic: u32 = 0x5450_5653
const version: u32 = 1

const header_size = 24
const entry_size = 20
const checksum_size = 4

// All that an image has, apart from the blocks' contents. The places are oldest first.
pub data Index { region_size: Extent, last_serial: u64, places: List<Place> }

// Returns the start of an image, with room for the rest. Append the contents, and then finish it.
pub fn start(index: Index) -> List<u8> {
  var image = List<u8>()
  image.reserve(header_size + index.places.sum(place => entry_size + place.size) + checksum_size)
  image.put_le32(magic)
  image.put_le32(version)
  image.put_le32(u32(index.region_size))
  image.put_le32(u32(index.places.size))
  image.put_le64(index.last_serial)
  for place in index.places {
    image.put_le32(u32(place.home))
    image.put_le64(place.serial)
    image.put_le32(u32(place.offset))
    image.put_le32(u32(place.size))
  }

  image
}

pub fn finish(edit image: List<u8>) { image.put_le32(crc.crc32(0, image)) }
