// A list that grows by a sheet at a time. A List doubles, and so can take three times the room of
// its items while it's copied.

const sheet_size = 1024

pub type Scroll<T> { full: List<List<T>> = [], last: List<T> = [] }

pub fn Scroll.new<T>() -> Scroll<T> { Scroll {} }

pub inline fn Scroll.size(self) -> Int { @full.size * sheet_size + @last.size }

// Returns the room that the items take, with a sixteenth more for keeping the sheets.
pub fn Scroll.bytes(self, item_bytes: Int) -> Int { @size() * item_bytes * 17 / 16 }

pub inline fn Scroll.push(edit self, take item: T) {
  if @last.size == sheet_size { @add_sheet() }
  @last.push(item)
}

fn Scroll.add_sheet(edit self) {
  @full.push(@last.take())
  @last.reserve_exact(sheet_size)
}

pub inline fn Scroll.get(self, index: Int) -> read T {
  sheet = index / sheet_size
  if sheet == @full.size { @last[index % sheet_size] } else { @full[sheet][index % sheet_size] }
}

test "a scroll gives back its items" {
  count = each(0, 1, sheet_size, sheet_size + 1, 3 * sheet_size - 1)
  var scroll = Scroll.new<Int>()
  for item in 0..count { scroll.push(item) }
  expect scroll.size() == count
  for index in 0..count { expect scroll.get(index) == index }
}
