// The items of a stream, addressed by offset. They're kept in one block, so that any range of them
// can be copied in or out at once.

pub type Storage<Item: Owned + Copy> {
  // The offset of the first item that's still in memory.
  pub readonly start: Int = 0,
  items: List<Item> = [],
  // The most items that the block has held since it was last shrunk.
  peak_size: Size = 0,
}

pub fn Storage.new() -> Storage<Item> { Storage {} }

// The offset that the next item will get.
pub fn Storage.end(self) -> Int { @start + @items.size }

pub fn Storage.append(edit self, items: [Item]) { @items.extend(items) }

pub fn Storage.slice(self, start: Int, end: Int) -> [Item] {
  require @start <= start <= end <= @end()

  @items[start - @start..end - @start]
}

// Gives up the items before an offset. Freeing them means moving the rest down, so that
// waits until they're at least half of all the items. Each move is then paid for by a freed item.
pub fn Storage.release_before(edit self, offset: Int) {
  require @start <= offset <= @end()

  released = offset - @start
  if released < @end() - offset { return }
  @peak_size = max(@peak_size, @items.size)
  @items.remove_range(0, released)
  @start = offset

  // A steady stream refills its block, and getting fresh memory each time would be slow. So the
  // block is only given back once it's nearly empty.
  if @items.size < @peak_size / 16 {
    @items.shrink_to_fit()
    @peak_size = @items.size
  }
}
