// The items of a stream, addressed by offset. They're kept in one block, so that any range of them
// can be copied in or out at once.

pub type Storage<Item: Owned + Copy> {
  // The offset of the first item that's still in memory.
  pub readonly start: Int = 0,
  // The offset that the next item will get.
  pub readonly end: Int = 0,
  items: List<Item> = [],
  // The most items that the block has held since it was last shrunk.
  peak_size: Size = 0,
  // What `stream()` returns. Only proofs have this, so it takes no memory.
  wrapped_stream: ProofOnly<List<Wrapped<Item>>> = proof_only([]),
}
  claim 0 <= @start and @start + @items.size == @end == @wrapped_stream.size
  claim identical(@items, unwrap(@wrapped_stream)[@start..])

// A Text or a List that's directly in a proof's list may be of any size, so it might not be an
// Item. One that's in a record has the limits of ordinary code.
data Wrapped<Item> { item: Item }

// This is a `map`, but the prover can't follow a claim's `map` whose closure returns `()`.
spec fn unwrap<Item: Owned + Copy>(all: [Wrapped<Item>]) -> [Item] {
  all.flat_map(wrapped => [wrapped.item])
}

// The latest item at every offset, freed or not.
pub spec fn Storage.stream(self) -> [Item] { unwrap(@wrapped_stream) }

pub fn Storage.new() -> Storage<Item> {
  claim result.start == 0 and result.stream().size == 0

  Storage {}
}

pub fn Storage.append(edit self, items: [Item]) {
  claim identical(@stream(), (old self).stream() + items) and @start == old @start

  @end = @end.checked_add(items.size) else panic("no stream reaches 2^63 items")
  @items.extend(items)
  @wrapped_stream = proof_only(@wrapped_stream + items.map(item => Wrapped { item }))
}

pub fn Storage.slice(self, start: Int, end: Int) -> [Item] {
  require @start <= start <= end <= @end
  claim identical(result, @stream()[start..end])

  @items[start - @start..end - @start]
}

// Copies items over the same number of items, starting at an offset.
pub fn Storage.overwrite(edit self, start: Int, items: [Item]) {
  require @start <= start <= @end - items.size
  spec before = old @stream()

  claim identical(@stream(), before[..start] + items + before[start + items.size..])
  claim @start == old @start and @end == old @end

  end = start + items.size
  for index, item in items { @items[start - @start + index] = item }
  @wrapped_stream = proof_only(
    @wrapped_stream[..start] + items.map(item => Wrapped { item }) + @wrapped_stream[end..]
  )
}

// Gives up the items before an offset. Freeing them means moving the rest down, so that
// waits until they're at least half of all the items. Each move is then paid for by a freed item.
pub fn Storage.release_before(edit self, offset: Int) {
  require @start <= offset <= @end
  claim identical(@stream(), (old self).stream()) and @start <= offset

  // The released items are all freed once they're at least half, and until then none is.
  claim @start == if offset - old @start >= @end - offset { offset } else { old @start }

  released = offset - @start
  if released < @end - offset { return }
  @peak_size = max(@peak_size, @items.size)
  @items.remove_range(0, released)
  @start = offset

  // A steady stream refills its block, and getting fresh memory each time would be slow. So the
  // block is only given back once it's nearly empty.
  if @items.size < @peak_size / 16 {
    @items.shrink_to_fit()
    @peak_size = @items.size
  }
}
