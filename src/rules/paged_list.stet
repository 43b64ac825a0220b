// A list that only grows, and that's quick to copy however long it is, since copies share their
// full pages. So a node can resend a long backlog as cheaply as a short one.

const page_size = 128

pub type PagedList<T: Copy + Owned + Equal> {
  pages: Frozen<List<Frozen<List<T>>>>,
  tail: List<T>,  // These don't fill a page yet.
  skipped: Size,  // This many items at the start of the pages aren't part of the list.
  pub readonly size: Size,
}
  claim every page in @pages.value { page.size == page_size }
  claim @tail.size < page_size and @skipped <= @pages.size * page_size
  claim @skipped + @size == @pages.size * page_size + @tail.size

pub spec fn PagedList.items(self) -> [T] {
  opaque

  claim result.size == @size

  range_list(0, @size).map(place => @stored(@skipped + place))
}

pub spec fn PagedList.has(self, item: T) -> Bool { @items().has(item) }

pub fn PagedList.new() -> PagedList<T> {
  claim result.size == 0

  PagedList { pages: Frozen.of([]), tail: [], skipped: 0, size: 0 }
}

pub fn PagedList.at(self, place: Int) -> read T {
  require 0 <= place < @size

  claim result == @items()[place]

  @stored(@skipped + place)
}

fn PagedList.stored(self, index: Int) -> read T {
  proved require 0 <= index < @skipped + @size

  claim never panics

  page = index / page_size
  if page < @pages.size {
    @pages.value[page].value[index % page_size]
  } else {
    @tail[index % page_size]
  }
}

pub fn PagedList.push(edit self, take item: T) {
  claim @items() == (old self).items() + [item]

  @tail.push(item)
  @size += 1
  if @tail.size == page_size {
    page = Frozen.of(@tail.take())
    @pages.edit_value(pages => pages.push(page))
  }
}

// Returns a copy of the items from this place on.
pub fn PagedList.rest_from(self, place: Size) -> PagedList<T> {
  require place <= @size

  claim result.items() == @items()[place..]

  size = @size - place
  if size > @tail.size { return PagedList { ..self, skipped: @skipped + place, size } }
  PagedList { pages: Frozen.of([]), tail: copy @tail[@tail.size - size..], skipped: 0, size }
}
