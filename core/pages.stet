// A number for each cell of a map, which is 0 until it's set.
//
// A search only reaches a small part of a large map. So the numbers are kept in pages of 8 by 8
// cells, which are handed out in order. Every search then reuses the same few pages, which stay in
// the cache.
import ./geometry { Cell, Side, x_of, y_of }

part proofs/pages

type Page = [u32; 64]

pub type Pages {
  pages_across: u16,
  // Each block of cells has page 0, which is never written, until it needs its own.
  directory: List<u32>,
  pages: List<Page>,
  used: u32 = 0,
  // The cell that each page was handed out for, from page 1 on.
  owners: ProofOnly<List<Cell>> = proof_only([]),
} where pages.size == directory.size + 1, directory.size <= 1 << 26
  claim @used == @owners.size and @used == @directory.count(page => page != 0)
  claim are_owned(@pages_across, @directory, @pages, @owners)

// Whether there's a number for this cell.
pub spec fn Pages.has(self, cell: Cell) -> Bool { is_covered(@pages_across, @directory.size, cell) }

pub spec fn Pages.number(self, cell: Cell) -> u32 {
  opaque
  page = @directory.get(block_at(@pages_across, cell)) else 0
  if page < @pages.size { @pages[page][slot_of(cell)] } else { 0 }
}

pub fn Pages.new(width: Side, height: Side) -> Pages {
  claim every cell: Cell { result.number(cell) == 0 }
  claim every cell: Cell {
    if x_of(cell) < width and y_of(cell) < height { result.has(cell) }
  }

  blocks = width.ceil_div(8) * height.ceil_div(8)
  Pages {
    pages_across: u16(width.ceil_div(8)),
    directory: List.filled(blocks, u32(0)),
    pages: List.filled(blocks + 1, [u32(0); 64]),
  }
}

inline fn block_at(pages_across: u16, cell: Cell) -> Int {
  (y_of(cell) >> 3) * pages_across + (x_of(cell) >> 3)
}

inline fn slot_of(cell: Cell) -> Int { (y_of(cell) & 7) * 8 + (x_of(cell) & 7) }

pub inline fn Pages.get(self, cell: Cell) -> u32 {
  proved require @has(cell)
  claim result == @number(cell)

  @pages[@directory[block_at(@pages_across, cell)]][slot_of(cell)]
}

pub inline fn Pages.set(edit self, cell: Cell, number: u32) {
  proved require @has(cell) and number != 0
  claim every other: Cell { @has(other) == (old self).has(other) }
  claim every other: Cell {
    if @has(other) {
      @number(other) == if other == cell { number } else { (old self).number(other) }
    }
  }

  proof cells_have_their_own_slots(@pages_across, @directory.size, cell)
  block = block_at(@pages_across, cell)
  is_new = u32(@directory[block] == 0)  // A branch on this would often be mispredicted.
  proof if is_new == 1 { count_is_short(@directory, block) }
  @used += is_new
  page = @directory[block] | (is_new * @used)
  prove page == if is_new == 1 { @used } else { @directory[block] }
  @directory[block] = page
  @pages[page][slot_of(cell)] = number
  @owners = proof_only(if is_new == 1 { @owners + [cell] } else { @owners })

  // A long search gets to pages that have left the cache, so this starts to load the next ones.
  if @pages.get(Int(@used) + 4) is some(ahead) {
    for line in 0..4 { ahead.prefetch(line * 16) }
  }
}

// Sets every number to 0. `cells` has to have all that have been set.
pub fn Pages.clear(edit self, cells: [Cell]) {
  proved require every cell in cells { @has(cell) }
  proved require every cell: Cell {
    if @has(cell) and @number(cell) != 0 { cells.has(cell) }
  }

  claim every cell: Cell { @has(cell) == (old self).has(cell) and @number(cell) == 0 }

  spec was = old self
  for i, cell in cells {
    invariant every page in 0..@pages.size {
      every slot in 0..64 {
        @pages[page][slot] == 0 or @pages[page][slot] == was.pages[page][slot]
      }
    }

    invariant every done in 0..i {
      @pages[@directory[block_at(@pages_across, cells[done])]][slot_of(cells[done])] == 0
    }

    @pages[@directory[block_at(@pages_across, cell)]][slot_of(cell)] = 0
  }

  prove every page in 0..@pages.size {
    every slot in 0..64 { @pages[page][slot] == 0 }
  } by {
    set_slot_is_listed(was, cells, page, slot)
  }

  for i, cell in cells {
    invariant every block in 0..@directory.size {
      @directory[block] == 0 or was.directory[block] != 0
    }

    invariant every done in 0..i { @directory[block_at(@pages_across, cells[done])] == 0 }

    @directory[block_at(@pages_across, cell)] = 0
  }

  prove every block in 0..@directory.size { @directory[block] == 0 } by {
    used_block_is_listed(was, cells, block)
  }

  @used = 0
  @owners = proof_only([])
}
