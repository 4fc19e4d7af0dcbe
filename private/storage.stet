// The items of a stream, addressed by offset. They're kept in one block, so that any range of them
// can be copied in or out at once.

// `start` is the offset of the first item that's still in memory.
pub type Storage<Item: Owned + Copy> { pub readonly start: Int, items: List<Item> }

pub fn Storage.new() -> Storage<Item> { Storage { start: 0, items: [] } }

// The offset that the next item will get.
pub fn Storage.end(self) -> Int { @start + @items.size }

pub fn Storage.append(edit self, items: [Item]) { @items.extend(items) }

pub fn Storage.slice(self, start: Int, end: Int) -> [Item] {
  require @start <= start <= end <= @end()

  @items[start - @start..end - @start]
}

// Gives up the items before an offset. Freeing them means moving the rest to a new block, so that
// waits until they're at least half of all the items. Each move is then paid for by a freed item.
pub fn Storage.release_before(edit self, offset: Int) {
  require @start <= offset <= @end()

  released = offset - @start
  if released < @end() - offset { return }
  @items = @items.split_off(released)
  @start = offset
}
