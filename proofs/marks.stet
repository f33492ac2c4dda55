// Shows that each granule's mark is a bit of its own, past the region's bytes and the margin.
part of region

spec fn mark_word(size: Int, at: Int) -> Int { size + margin + at / bytes_per_mark_word * 8 }

pub spec fn mark_at(bytes: [u8], size: Int, at: Int) -> Bool {
  opaque
  0 <= at < size
    and at % granule == 0
    and mark_word(size, at) + 8 <= bytes.size
    and has_bit(bytes.load_le64(mark_word(size, at)), at / granule % 64)
}

pub spec fn Region.has_mark(self, at: Int) -> Bool { mark_at(@bytes, @size, at) }

// Nothing has changed but one mark.
pub spec fn Region.is_remarked(self, before: Region, span: Int, is_marked: Bool) -> Bool {
  @is_written(before, @size + margin, 1 << 40) and every at: Int {
    @has_mark(at) == if at == span { is_marked } else { before.has_mark(at) }
  }
}

proof fn one_mark_changes(before: [u8], after: [u8], size: Extent, span: Extent, is_marked: Bool) {
  spec word = mark_word(size, span)

  require before.size == after.size == size_with_marks(size), span < size, span % granule == 0
  require every at in 0..before.size { word <= at < word + 8 or after[at] == before[at] }
  require after.load_le64(word)
    == if is_marked {
      before.load_le64(word) | mark_of(span)
    } else {
      before.load_le64(word) & ~mark_of(span)
    }

  claim every at: Int {
    mark_at(after, size, at) == if at == span { is_marked } else { mark_at(before, size, at) }
  }

  claim every at: Int {
    size + margin <= at < 1 << 40 or byte_at(after, at) == byte_at(before, at)
  }
}

pub proof fn marks_are_kept(before: Region, after: Region) {
  require after.size == before.size,
    every at: Int {
      at < before.size + margin or after.byte(at) == before.byte(at)
    }

  claim every at: Int { after.has_mark(at) == before.has_mark(at) }

  prove every at in before.size + margin..before.bytes.size { after.bytes[at] == before.bytes[at] }
}
