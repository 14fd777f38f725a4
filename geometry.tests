const common = Geometry { page_size: 256, sector_size: 4096, size: 65_536 }

test "a piece stops at the end of its page" {
  expect common.piece_size(0, 256) == 256
  expect common.piece_size(0, 257) == 256
  expect common.piece_size(250, 5) == 5
  expect common.piece_size(250, 100) == 6
  expect common.piece_size(255, 2) == 1
  expect common.piece_size(256, 1000) == 256
}

test "a page's size needn't be a power of two" {
  odd = Geometry { page_size: 264, sector_size: 528, size: 1056 }
  expect odd.piece_size(256, 100) == 8
}

test "a range has to be on the chip" {
  expect common.holds(0, 65_536) and common.holds(65_535, 1) and common.holds(65_536, 0)
  expect not common.holds(65_535, 2) and not common.holds(65_537, 0)
  expect not common.holds(-1, 1) and not common.holds(1, -1)
  expect not common.holds(Int.max_value(), Int.max_value())
  expect not common.holds(Int.min_value(), Int.min_value())
}
