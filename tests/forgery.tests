// Makes images as a stranger might, with any numbers and a correct checksum. It goes by README.md's
// description of the format, and uses none of the package's code.
import crc
import random { Rng }
import splitmix

pub data Entry { home: u32, serial: u64, offset: u32, size: u32 }

pub data Forgery {
  magic: Text = "SVPT",
  version: u32 = 2,
  region_size: u32,
  count: u32,
  last_serial: u64,
  entries: List<Entry>,
  contents: List<u8>,
}

// It's sound, but its blocks are scattered as no calls are likely to leave them.
pub fn Forgery.new(edit rng: Rng) -> Forgery {
  var serial = [u64(0), 1 << 32, (1 << 63) - 30][rng.below(3)]
  var entries = List<Entry>(), spans = List<(Int, Part)>()
  for i in 0..rng.below(7) {
    serial += u64(rng.between(1, 3))
    entries.push(Entry {
      home: 0,
      serial,
      offset: 0,
      size: u32(rng.below([1, 40, 150][rng.below(3)])),
    })

    if rng.chance(0.5) {
      spans.push((i, :whole))
    } else {
      spans.append([(i, :header), (i, :contents)])
    }
  }

  rng.shuffle(edit spans)
  var end = 0
  for (i, part) in spans {
    end += [0, 0, 16, 64, 1200][rng.below(5)]
    edit entry = entries[i]
    if part is not :contents { entry.home = u32(end) }
    end += 32
    if part is not :header {
      entry.offset = u32(end)
      end += Int(entry.size).round_up(16)
    }
  }

  Forgery {
    version: u32(rng.between(1, 2)),
    region_size: u32(end + [0, 16, 400][rng.below(3)]),
    count: u32(entries.size),
    last_serial: serial + u64(rng.below(3)),
    contents: rng.bytes(entries.sum(entry => Int(entry.size))),
    entries,
  }
}

type Part = whole | header | contents

// Changes one field, which may or may not leave it sound.
pub fn Forgery.tamper(edit self, edit rng: Rng) {
  if @entries.is_empty() or rng.chance(0.3) {
    match rng.below(7) {
      0 => @magic = "SVPU"
      1 => @version = near(@version, edit rng)
      2 => @region_size = u32(rng.below(Int(@region_size) + 32))
      3 => @count = near(@count, edit rng)
      4 => @last_serial = near_serial(@last_serial, edit rng)
      5 => @contents.push(0)
      else => { _ = @contents.pop() }
    }

    return
  }

  other = copy @entries[rng.below(@entries.size)]
  edit entry = @entries[rng.below(@entries.size)]
  match rng.below(6) {
    0 => entry.home = near(other.home, edit rng)
    1 => entry.home = near(other.offset, edit rng)
    2 => entry.offset = near(other.home, edit rng)
    3 => entry.offset = near(other.offset, edit rng)
    4 => entry.serial = near_serial(other.serial, edit rng)
    else => {
      entry.size = near(entry.size, edit rng)
      total = @entries.sum(each_entry => Int(each_entry.size))
      if total < 10_000 { @contents = rng.bytes(total) }
    }
  }
}

fn near(number: u32, edit rng: Rng) -> u32 {
  if rng.chance(0.2) {
    return [u32(0), 16, 32, 0xffff_ffe0, 0xffff_fff0, 0xffff_ffff][rng.below(6)]
  }

  u32.wrap(Int(number) + [-64, -32, -16, -1, 0, 1, 8, 16, 32, 64][rng.below(10)])
}

fn near_serial(serial: u64, edit rng: Rng) -> u64 {
  [serial -% 1, serial, serial +% 1, 0, (1 << 63) - 1, 1 << 63, u64.max_value()][rng.below(7)]
}

pub fn Forgery.is_sound(self) -> Bool {
  serials = @entries.map(entry => entry.serial)
  @magic == "SVPT"
    and 1 <= @version <= 2
    and @region_size % 16 == 0
    and @count == @entries.size
    and @contents.size == @entries.sum(entry => Int(entry.size))
    and @last_serial < 1 << 63
    and serials.all(serial => 0 < serial <= @last_serial)
    and serials.is_sorted()
    and Set.of(serials).size == serials.size
    and @uses_each_byte_once()
}

fn Forgery.uses_each_byte_once(self) -> Bool {
  var used = List.filled(@region_size, false)
  for entry in @entries {
    (home, offset) = (Int(entry.home), Int(entry.offset))
    if not use(edit used, offset - 32, offset + Int(entry.size).round_up(16)) { return false }
    if offset != home + 32 and not use(edit used, home, home + 32) { return false }
  }

  true
}

fn use(edit used: [Bool], from: Int, to: Int) -> Bool {
  if from < 0 or from % 16 != 0 or to > used.size or used[from..to].has(true) { return false }
  used[from..to].fill(true)
  true
}

pub fn Entry.handle(self) -> List<u8> { concat([@home.le_bytes(), @serial.le_bytes()]) }

pub fn Forgery.image(self) -> List<u8> {
  var image = copy @magic.bytes
  for number in [@version, @region_size, @count] { image.put_le32(number) }
  image.put_le64(@last_serial)
  for entry in @entries {
    image.append(entry.handle())
    for number in [entry.offset, entry.size] { image.put_le32(number) }
  }

  with_checksum(image + @contents, @version)
}

const image_crc = crc.Crc64.of(0xf230_fec0_ff2a_a14b)

pub fn with_checksum(bytes: [u8], version: u32) -> List<u8> {
  if version == 1 { return concat([bytes, crc.crc32(0, bytes).le_bytes()]) }
  concat([bytes, splitmix.mix(~image_crc.update_raw(~u64(0), bytes)).le_bytes()])
}
