// The items of a stream, addressed by offset. They're kept in one block, so that any range of them
// can be copied in or out at once.

pub type Storage<Item: Owned + Copy> { items: List<Item> }

pub fn Storage.new() -> Storage<Item> { Storage { items: [] } }

// The offset that the next item will get.
pub fn Storage.end(self) -> Int { @items.size }

pub fn Storage.append(edit self, items: [Item]) { @items.extend(items) }

pub fn Storage.slice(self, start: Int, end: Int) -> [Item] {
  require 0 <= start <= end <= @end()

  @items[start..end]
}
