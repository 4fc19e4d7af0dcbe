import sim

test "a block is kept while the stream refills it, and given back after a burst" {
  var storage = Storage<Int>.new()
  storage.append(List.filled_by(1000, offset => offset))
  storage.release_before(499)
  expect storage.start == 0
  storage.release_before(500)
  expect storage.start == 500 and storage.peak_size == 1000
  storage.release_before(998)
  expect storage.peak_size == 2 and storage.slice(998, 1000) == [998, 999]
}

test "a block is given back once it's under a sixteenth full" {
  needed = each(99, 100)
  var storage = Storage<u8>.new()
  storage.append(List.filled(1600, u8('x')))
  storage.release_before(1600 - needed)

  // Only a block that was given back has to grow again.
  allocated = sim.bytes_allocated(() => storage.append([0; 1000]))
  expect (allocated > 0) == (needed == 99)
}

test "a steady stream allocates nothing once its block has grown" {
  packet = List.filled(1200, u8('x'))
  var storage = Storage<u8>.new()
  storage.append(packet.repeat(30))
  storage.release_before(storage.end - 12_000)
  allocated = sim.bytes_allocated(() => {
    for _ in 0..100 {
      storage.append(packet)
      storage.release_before(storage.end - 12_000)
    }
  })

  expect allocated == 0
}
