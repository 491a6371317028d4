import ./fixtures { grid_of }

test "batches have a shortlist's blends in order, and whole blends in their spare lanes" {
  (settings, step) = each((1, 1), (2, 1), (3, 5), (5, 25))
  grid = grid_of(settings, step)
  var next = grid.size / 10, batch = Batch.new(settings, 1), at = Position.start()
  list = Shortlist.between(grid, next, grid.size)
  while batch.load(list, edit at) {
    for k in 0..width {
      shares = batch.shares.map(row => row[k])
      if has(batch.passing, k) {
        expect batch.numbers[k] == next
        expect shares == grid.blend(next).shares.map(share => F32(share))
        next += 1
      }

      expect shares.all(share => share >= 0.0) and shares[..settings - 1].sum() <= 100.0
    }
  }

  expect next == grid.size
}
