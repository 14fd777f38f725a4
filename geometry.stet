// A chip's sizes, and the arithmetic on them: whether a range is on the chip or touches a sector,
// where a piece has to end to stay in its page, and which sectors can be a spare.

// All three sizes are in bytes. None has a default, since a page size that's larger than the chip's
// would corrupt data.
pub data Geometry { page_size: Size, sector_size: Size, size: Size }
  where 0 < page_size <= sector_size <= size, sector_size % page_size == 0, size % sector_size == 0

// Whether the `size` bytes that start at `address` are all on the chip.
pub fn Geometry.holds(self, address: Int, size: Int) -> Bool {
  claim result == (address >= 0 and size >= 0 and address + size <= @size)

  address >= 0 and size >= 0 and address <= @size - size
}

// Whether the two sectors that start at `address` can be a spare.
pub fn Geometry.can_spare(self, address: Int) -> Bool {
  claim result
    == (@sector_size >= 64
      and address >= 0
      and address % @sector_size == 0
      and address + 2 * @sector_size <= @size)

  @sector_size >= 64 and @holds(address, 2 * @sector_size) and address % @sector_size == 0
}

// Whether a range has a byte in the sector that starts at `sector`. An empty one touches nothing.
pub fn Geometry.touches(self, address: Size, size: Size, sector: Size) -> Bool {
  claim result == (size > 0 and address < sector + @sector_size and sector < address + size)

  max(address, sector) < min(address + size, sector + @sector_size)
}

// Returns how many of the `remaining` bytes at `address` come before the next page boundary.
pub fn Geometry.piece_size(self, address: Size, remaining: Size) -> Size {
  require remaining > 0
  claim 0 < result <= remaining
  claim @is_in_one_page(address, result)

  // A piece is as long as it can be, so no page is programmed twice in one write.
  claim result == remaining or (address + result) % @page_size == 0

  min(remaining, @page_size - address % @page_size)
}

// Whether a range's first and last bytes are in the same page.
pub spec fn Geometry.is_in_one_page(self, address: Int, size: Int) -> Bool {
  size > 0 and address / @page_size == (address + size - 1) / @page_size
}

pub spec fn Geometry.is_whole_sectors(self, address: Int, size: Int) -> Bool {
  address % @sector_size == 0 and size % @sector_size == 0
}
