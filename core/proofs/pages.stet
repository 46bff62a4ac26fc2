// Why no two cells share a slot, and why clearing leaves nothing behind.
part of pages

spec fn is_covered(pages_across: u16, blocks: Int, cell: Cell) -> Bool {
  x_of(cell) >> 3 < pages_across and block_at(pages_across, cell) < blocks
}

// Each page that's in use belongs to one block, and has a number in it. The rest are all zeros.
spec fn are_owned(pages_across: u16, directory: [u32], pages: [Page], owners: [Cell]) -> Bool {
  opaque
  owners.size < pages.size
    and (every block in 0..directory.size {
      directory[block] == 0
        or directory[block] <= owners.size
          and block_at(pages_across, owners[directory[block] - 1]) == block
    })
    and (every i in 0..owners.size {
      is_covered(pages_across, directory.size, owners[i])
        and directory[block_at(pages_across, owners[i])] == i + 1
        and pages[i + 1][slot_of(owners[i])] != 0
    })
    and every page in 0..pages.size {
      0 < page <= owners.size or every slot in 0..64 { pages[page][slot] == 0 }
    }
}

proof fn cells_have_their_own_slots(pages_across: u16, blocks: Int, cell: Cell) {
  require is_covered(pages_across, blocks, cell)
  claim every other: Cell {
    if is_covered(pages_across, blocks, other) and other != cell {
      block_at(pages_across, other) != block_at(pages_across, cell)
        or slot_of(other) != slot_of(cell)
    }
  }
}

proof fn count_is_short(directory: [u32], block: Int) {
  require 0 <= block < directory.size, directory[block] == 0
  claim directory.count(page => page != 0) < directory.size
}

proof fn set_slot_is_listed(pages: Pages, cells: [Cell], page: Int, slot: Int) {
  require 0 <= page < pages.pages.size, 0 <= slot < 64, every cell in cells { pages.has(cell) }
  require every cell: Cell {
    if pages.has(cell) and pages.number(cell) != 0 { cells.has(cell) }
  }

  claim pages.pages[page][slot] == 0 or any cell in cells {
    pages.directory[block_at(pages.pages_across, cell)] == page and slot_of(cell) == slot
  }

  if pages.pages[page][slot] == 0 { return }
  owner = pages.owners[page - 1]
  cell = u32(((y_of(owner) >> 3) * 8 + slot / 8) * 65_536 + (x_of(owner) >> 3) * 8 + slot % 8)
  prove pages.has(cell) and pages.directory[block_at(pages.pages_across, cell)] == page
}

proof fn used_block_is_listed(pages: Pages, cells: [Cell], block: Int) {
  require 0 <= block < pages.directory.size
  require every cell: Cell {
    if pages.has(cell) and pages.number(cell) != 0 { cells.has(cell) }
  }

  claim pages.directory[block] == 0
    or any cell in cells { block_at(pages.pages_across, cell) == block }

  if pages.directory[block] == 0 { return }
}
