// Says how a list of places and their contents describe a heap's blocks.
part of blocks

// These are all the blocks, and where they are.
pub spec fn has_places(views: Table<View>, places: [Place]) -> Bool {
  (every place in places { has_place(views, place) }) and every home: Int {
    if views.get(home).is_marked {
      any place in places { place.home == home }
    }
  }
}

pub spec fn has_place(views: Table<View>, place: Place) -> Bool {
  view = views.get(place.home)
  view.is_marked
    and view.head.serial == place.serial
    and view.head.offset() == place.offset
    and view.head.size() == place.size
}

// The total size of the first few blocks.
pub spec fn size_before(places: [Place], count: Int) -> Int {
  opaque

  decreases max(count, 0)
  claim result >= 0

  if 0 < count <= places.size { size_before(places, count - 1) + places[count - 1].size } else { 0 }
}

pub proof fn sizes_add_up(places: [Place], count: Int) {
  require 0 <= count <= places.size
  decreases count
  claim size_before(places, 0) == 0
  claim count == places.size
    or size_before(places, count + 1) == size_before(places, count) + places[count].size
  claim every i in 0..count {
    size_before(places, i) + places[i].size <= size_before(places, count)
  }

  if count > 0 { sizes_add_up(places, count - 1) }
}

// The block's contents are among these bytes, from this one on.
pub spec fn has_content(views: Table<View>, place: Place, bytes: [u8], start: Int) -> Bool {
  every at in 0..place.size {
    views.get(place.offset - header_size).byte(at) == byte_at(bytes, start + at)
  }
}

// The first few blocks' contents are there, one after another.
pub spec fn has_contents(
  views: Table<View>,
  places: [Place],
  count: Int,
  bytes: [u8],
  start: Int,
) -> Bool {
  every i in 0..min(count, places.size) {
    has_content(views, places[i], bytes, start + size_before(places, i))
  }
}

pub proof fn appending_keeps_contents(
  views: Table<View>,
  places: [Place],
  count: Int,
  before: [u8],
  after: [u8],
  start: Int,
) {
  require 0 <= count <= places.size, has_contents(views, places, count, before, start)
  require before.is_prefix_of(after), start + size_before(places, count) <= before.size
  claim has_contents(views, places, count, after, start)
}

// The size of the span that the block has here, or 0 if it has none.
pub spec fn Place.uses(self, at: Int) -> Int {
  if at == @offset - header_size { space_for(@size) } else if at == @home { header_size } else { 0 }
}

pub spec fn share_no_span(places: [Place]) -> Bool {
  every j in 0..places.size {
    every i in 0..j {
      places[i].uses(places[j].home) == 0 and places[i].uses(places[j].offset - header_size) == 0
    }
  }
}

spec fn Place.has_span_in(self, spans: [Span], at: Int) -> Bool {
  any span in spans { span.at == at and span.size == @uses(at) }
}

pub spec fn has_spans_for(spans: [Span], places: [Place]) -> Bool {
  opaque
  every place in places {
    place.has_span_in(spans, place.home) and place.has_span_in(spans, place.offset - header_size)
  }
}

pub spec fn has_places_for(places: [Place], spans: [Span]) -> Bool {
  opaque
  every span in spans {
    any place in places { place.uses(span.at) > 0 }
  }
}

// The spans that are in use are just those that these blocks take.
pub spec fn is_laid_out(region: Region, places: [Place]) -> Bool {
  share_no_span(places)
    and (every place in places {
      region.used(place.home) == place.uses(place.home)
        and region.used(place.offset - header_size) == space_for(place.size)
    })
    and every at: Int {
      if region.used(at) > 0 {
        any place in places { place.uses(at) > 0 }
      }
    }
}

// Every span is a block's, and is just as large as it has to be.
pub spec fn has_only_blocks(views: Table<View>, last_serial: Int) -> Bool {
  (every home: Int {
    if views.get(home).is_marked { is_whole_block(views, home, last_serial) }
  })
    and (every a: Int {
      every b: Int {
        if is_stored_at(views, a, views.get(b).head.storage()) and views.get(b).is_marked { a == b }
      }
    })
    and every span: Int {
      views.get(span).size == 0
        or views.get(span).is_marked
        or any home: Int { is_stored_at(views, home, span) }
    }
}

pub spec fn is_stored_at(views: Table<View>, home: Int, storage: Int) -> Bool {
  views.get(home).is_marked and views.get(home).head.storage() == storage
}

spec fn is_whole_block(views: Table<View>, home: Int, last_serial: Int) -> Bool {
  head = views.get(home).head
  storage = views.get(head.storage())
  0 <= home < regions.max_size
    and 0 <= head.storage() < regions.max_size
    and head.size() >= 0
    and storage.size == space_for(head.size())
    and (head.storage() == home or views.get(home).size == header_size and not storage.is_marked)
    and 0 < head.serial <= last_serial
    and storage.head.serial == head.serial
}

// The first few blocks have their headers, and there are no others.
spec fn Blocks.has_put_back(self, region: Region, places: [Place], count: Int) -> Bool {
  0 <= count <= places.size
    and (every span: Int { @view(span).size == region.used(span) })
    and (every i in 0..count {
      has_place(@views(), places[i])
        and @head(places[i].offset - header_size).serial == places[i].serial
    })
    and every home: Int {
      if @view(home).is_marked {
        any i in 0..count { places[i].home == home }
      }
    }
}

proof fn only_blocks_were_put_back(blocks: Blocks, region: Region, places: [Place]) {
  require region.is_valid(),
    is_laid_out(region, places),
    blocks.has_put_back(region, places, places.size)
  require every place in places { 0 < place.serial <= blocks.last_serial }
  claim has_only_blocks(blocks.views(), blocks.last_serial) and has_places(blocks.views(), places)

  regions.spans_are_apart(region)
}
