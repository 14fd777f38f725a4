import sim
import tasks

const common = Geometry { page_size: 256, sector_size: 4096, size: 65_536 }

test "a piece stops at the end of its page" {
  expect common.piece_size(0, 256) == 256
  expect common.piece_size(0, 257) == 256
  expect common.piece_size(250, 5) == 5
  expect common.piece_size(250, 100) == 6
  expect common.piece_size(255, 2) == 1
  expect common.piece_size(256, 1000) == 256
}

test "a page's size needn't be a power of two" {
  odd = Geometry { page_size: 264, sector_size: 528, size: 1056 }
  expect odd.piece_size(256, 100) == 8
}

test "a range has to be on the chip" {
  expect common.holds(0, 65_536) and common.holds(65_535, 1) and common.holds(65_536, 0)
  expect not common.holds(65_535, 2) and not common.holds(65_537, 0)
  expect not common.holds(-1, 1) and not common.holds(1, -1)
  expect not common.holds(Int.max_value(), Int.max_value())
  expect not common.holds(Int.min_value(), Int.min_value())
}

fn make(page_size: Size, sector_size: Size, size: Size) -> Geometry {
  Geometry { page_size, sector_size, size }
}

test "a geometry's sizes have to be positive, and divide each other" {
  (page_size, sector_size, size) =
    each((0, 4, 8), (2, 0, 8), (2, 4, 0), (3, 4, 12), (2, 4, 6), (8, 4, 8), (2, 8, 4))
  sim.allow_panics(1)
  expect tasks.isolated(() => make(page_size, sector_size, size)) fails tasks.StopReport {
    reason: :panic,
    ..,
  }
}
