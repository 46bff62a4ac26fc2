// A map's rows, with a bit for each cell that's set if the cell is blocked. A map's columns are
// stored as the rows of its transpose, so here x always runs along a line, and y picks the line.
//
// The words are stored in strips that are 64 cells wide, so a word's neighbors in memory are the
// same cells of the lines above and below. A scan needs those too, and so does the next step of a
// diagonal. There are blocked cells all round the map, so every cell has eight neighbors that can
// be read, and a scan always meets a wall.
import ./geometry { Area, Side, Step, is_past, max_side, moved }

part proofs/lines

const all_blocked = u64.max_value()

// Spare words at each end, so that a run of lines can be read even where it leaves the map.
const margin = 8

pub type Lines {
  pub readonly length: Side,
  pub readonly count: Side,
  words: List<u64>,
  // A bit for each word that has a wall in it, so that a long scan can skip the rest. Each group of
  // 64 strips has a word for each line, and its own margins of zeros.
  summary: List<u64>,
}
  where words.size == (((length - 1) >> 6) + 3) * (count + 2) + 2 * margin,
    summary.size == (((length - 1) >> 12) + 1) * (count + 2 * margin)
  claim @is_walled_in()
  // The summary is never stale, so a scan can't skip a wall.
  claim @is_summarized()

// Whether a cell is blocked. It may be anywhere, on the map or off it.
pub spec fn Lines.has_wall(self, x: Int, y: Int) -> Bool {
  opaque
  not (0 <= x < @length and 0 <= y < @count) or has_bit(@word(x >> 6, y), x & 63)
}

// Whether any of the four cells that have this one at their top left is blocked.
pub spec fn Lines.has_wall_in_square(self, x: Int, y: Int) -> Bool {
  @has_wall(x, y) or @has_wall(x + 1, y) or @has_wall(x, y + 1) or @has_wall(x + 1, y + 1)
}

// Whether a word has the cells of this strip and line. Any will do for a line beyond the map's
// wall.
pub spec fn Lines.is_word(self, strip: Int, y: Int, word: u64) -> Bool {
  opaque
  not (-1 <= y <= @count) or every k in 0..64 { has_bit(word, k) == @has_wall(strip * 64 + k, y) }
}

// Whether this is the first open cell after a wall, going by `step`.
pub spec fn Lines.has_wall_ended(self, x: Int, y: Int, step: Int) -> Bool {
  @has_wall(x - step, y) and not @has_wall(x, y)
}

pub spec fn Lines.is_transpose_of(self, other: Lines) -> Bool {
  opaque
  every x in 0..@length {
    every y in 0..@count { @has_wall(x, y) == other.has_wall(y, x) }
  }
}

// Makes `count` lines of `length` open cells.
pub fn Lines.new(length: Side, count: Side) -> Lines {
  claim result.length == length and result.count == count
  claim every x in 0..length {
    every y in 0..count { not result.has_wall(x, y) }
  }

  last = (length - 1) >> 6
  var words = List.filled((last + 3) * (count + 2) + 2 * margin, all_blocked)
  for strip in 0..last + 1 {
    invariant is_opened_up_to(words, length, count, strip, 0)

    beyond_end = ~bits_between(0, min(length - strip * 64, 64))
    for y in 0..count {
      invariant is_opened_up_to(words, length, count, strip, y)

      spec before = words
      words[margin + (strip + 1) * (count + 2) + y + 1] = beyond_end
      proof writes_one_word(before, count, strip, y, beyond_end)
    }
  }

  prove every strip in 0..=last {
    every y in 0..count {
      word_in(words, count, strip, y) == 0
        or strip == last and is_edge_word(word_in(words, count, strip, y))
    }
  } by {
    open_word_is_quiet(word_in(words, count, strip, y), length - strip * 64)
  }

  summary = List.filled(((last >> 6) + 1) * (count + 2 * margin), u64(0))
  Lines { length, count, words, summary }
}

// Strip -1, the strip after the last, and lines -1 and `count` are all blocked.
inline fn Lines.index(self, strip: Int, y: Int) -> Int {
  margin + (strip + 1) * @strip_size() + y + 1
}

inline fn Lines.strip_size(self) -> Int { @count + 2 }

inline fn Lines.summary_index(self, group: Int, y: Int) -> Int {
  group * (@count + 2 * margin) + margin + y
}

// The cell may be up to one step outside the map, where it's blocked.
pub inline fn Lines.is_blocked(self, x: Int, y: Int) -> Bool {
  proved require -1 <= x <= @length and -1 <= y <= @count
  claim result == @has_wall(x, y)

  proof word_has_cells(self, x >> 6, y)
  (@words[@index(x >> 6, y)] >> (x & 63)) & 1 == 1
}

// A strip's words for `count` lines from line y on. Those for lines beyond the map's wall mean
// nothing.
pub inline fn Lines.words_from(self, strip: Int, y: Int, count: Size) -> [u64] {
  proved require -1 <= strip <= @last_strip() + 1 and -margin <= y <= @count + margin - count
  claim result.size == count
  claim every i in 0..count { @is_word(strip, y + i, result[i]) }

  at = @index(strip, y)

  @words[at..at + count]
}

// The first strip, from this one on, in which any of `count` lines from line y has a wall.
pub inline fn Lines.next_busy_strip(self, strip: Int, step: Step, y: Int, count: Size) -> Int? {
  proved require if step > 0 { strip >= 0 } else { strip <= @last_strip() }
  proved require -margin <= y <= @count + margin - count
  claim if result is some(found) {
    0 <= found <= @last_strip() and not is_past(strip, found, step)
  }

  claim every skipped: Int {
    if not is_past(strip, skipped, step)
        and (result is none or result is some(found) and is_past(found, skipped, step)) {
      @is_quiet(skipped, y, y + count)
    }
  }

  var group = strip >> 6
  var wanted = if step > 0 {
    all_blocked <<% (strip & 63)
  } else {
    all_blocked >> (63 - (strip & 63))
  }

  while 0 <= group <= (@length - 1) >> 12 {
    invariant not is_past(strip >> 6, group, step)
    invariant every k in 0..64 { has_bit(wanted, k) != is_past(strip, group * 64 + k, step) }
    invariant every skipped: Int {
      if not is_past(strip, skipped, step) and is_past(group, skipped >> 6, step) {
        @is_quiet(skipped, y, y + count)
      }
    }

    decreases if step > 0 { 16 - group } else { group }

    all_busy = @busy_strips(group, y, count)
    busy = all_busy & wanted
    prove every skipped in group * 64..group * 64 + 64 {
      has_bit(busy, skipped - group * 64)
        == not (is_past(strip, skipped, step) or @is_quiet(skipped, y, y + count))
    }

    if busy != 0 {
      proof finds_end_bits(busy)
      return group * 64 + (if step > 0 { busy.trailing_zeros() } else { 63 - busy.leading_zeros() })
    }

    (group, wanted) = (group + step, all_blocked)
  }

  none
}

inline fn Lines.busy_strips(self, group: Int, y: Int, count: Size) -> u64 {
  proved require 0 <= group <= @last_strip() >> 6 and -margin <= y <= @count + margin - count
  claim every k in 0..64 {
    has_bit(result, k) != @is_quiet(group * 64 + k, y, y + count)
  }

  var busy: u64 = 0
  for i, word in @summary[@summary_index(group, y)..][..count] {
    invariant every k in 0..64 { has_bit(busy, k) != @is_quiet(group * 64 + k, y, y + i) }

    prove word == @summary_word(group, y + i)
    busy |= word
  }

  busy
}

// Where a scan ended, and whether that cell is blocked.
pub data Stop { distance: Int, is_wall: Bool }

// The number of steps from a cell to the first blocked one.
pub fn Lines.distance_to_wall(self, x: Int, y: Int, step: Step) -> Int {
  require 0 <= x < @length, 0 <= y < @count
  claim result > 0 and @has_wall(moved(x, step, result), y)
  claim every cell in min(x, moved(x, step, result)) + 1..max(x, moved(x, step, result)) {
    not @has_wall(cell, y)
  }

  @scan(x, y, step, none).distance
}

// How many open cells come after this one, up to `limit`. It skips open ground by the summary, so
// it reads at most three of the line's words.
pub inline fn Lines.open_run(self, x: Int, y: Int, step: Step, limit: Int) -> Int {
  proved require 0 <= x < @length and 0 <= y < @count and 0 <= limit <= max_side
  spec end = moved(x, step, result)
  claim 0 <= result <= limit and (result == limit or @has_wall(end + step, y))
  claim every cell in min(x, end)..max(x, end) + 1 { cell == x or not @has_wall(cell, y) }

  if_backward = u64(step < 0) * all_blocked
  var strip = x >> 6
  var walls = bits_past(@words[@index(strip, y)], x & 63, if_backward)
  proof word_has_cells(self, strip, y)
  while walls == 0 {
    invariant -1 <= strip <= @last_strip() + 1 and not is_past(x >> 6, strip, step)
    invariant every k in 0..64 {
      has_bit(walls, k) == (is_past(strip * 64 + k, x, step) and @has_wall(strip * 64 + k, y))
    }

    invariant every cell: Int {
      if is_past(cell, x, step) and is_past(strip, cell >> 6, step) { not @has_wall(cell, y) }
    }

    decreases if step > 0 { @last_strip() + 1 - strip } else { strip + 1 }

    prove not has_bit(walls, 0) and not has_bit(walls, 63)
    prove 0 <= strip <= @last_strip()
    if (x + limit * step) >> 6 == strip { return limit }

    // The summary leaves out the wall at the map's edge, which may begin in the last strip.
    edge = if step > 0 { max((@length - 1) >> 6, strip + 1) } else { -1 }
    strip = @next_busy_strip(strip + step, step, y, 1) else edge
    walls = @words[@index(strip, y)]
    proof word_has_cells(self, strip, y)
  }

  min((strip * 64 + first_bit(walls, if_backward) - x) * step - 1, limit)
}

// Runs beside a wall in line `y + side`, to the first cell that's blocked or is past the wall's
// end.
pub inline fn Lines.follow_wall(self, x: Int, y: Int, step: Step, side: Step) -> Stop {
  require 0 <= x < @length, 0 <= y < @count
  spec end = moved(x, step, result.distance)
  claim result.distance > 0 and result.is_wall == @has_wall(end, y)
  claim result.is_wall or not @has_wall(end, y + side)
  claim every cell in min(x, end) + 1..max(x, end) {
    not @has_wall(cell, y) and @has_wall(cell, y + side)
  }

  @scan(x, y, step, side)
}

inline fn Lines.scan(self, x: Int, y: Int, step: Step, side: Step?) -> Stop {
  proved require 0 <= x < @length and 0 <= y < @count
  spec end = moved(x, step, result.distance)
  claim result.distance > 0 and @stops_scan(end, y, side) and result.is_wall == @has_wall(end, y)
  claim every cell in min(x, end) + 1..max(x, end) { not @stops_scan(cell, y, side) }

  // These masks stand in for a branch on `step`, which would often be mispredicted.
  if_backward = u64(step < 0) * all_blocked
  var strip = x >> 6, at = @index(strip, y)
  var stops = bits_past(@stops_at(at, side), x & 63, if_backward)
  proof word_has_stops(self, strip, y, side)
  while stops == 0 {
    invariant -1 <= strip <= @last_strip() + 1 and at == @index(strip, y)
    invariant is_past(strip, x >> 6, step) or strip == x >> 6
    invariant every k in 0..64 {
      has_bit(stops, k)
        == (is_past(strip * 64 + k, x, step) and @stops_scan(strip * 64 + k, y, side))
    }

    invariant every cell: Int {
      if is_past(cell, x, step) and is_past(strip, cell >> 6, step) {
        not @stops_scan(cell, y, side)
      }
    }

    decreases if step > 0 { @last_strip() + 1 - strip } else { strip + 1 }

    prove not has_bit(stops, 0) and not has_bit(stops, 63)
    (strip, at) = (strip + step, at + step * @strip_size())
    stops = @stops_at(at, side)
    proof word_has_stops(self, strip, y, side)
  }

  bit = first_bit(stops, if_backward)
  proof word_has_stops(self, strip, y, none)

  Stop { distance: (strip * 64 + bit - x) * step, is_wall: (@words[at] >> bit) & 1 == 1 }
}

inline fn Lines.stops_at(self, at: Int, side: Step?) -> u64 {
  if side is some(beside) { @words[at] | ~@words[at + beside] } else { @words[at] }
}

inline fn bits_past(word: u64, start: Int, if_backward: u64) -> u64 {
  proved require 0 <= start < 64 and (if_backward == 0 or if_backward == all_blocked)
  claim every k in 0..64 {
    has_bit(result, k)
      == (has_bit(word, k) and if if_backward == 0 { k > start } else { k < start })
  }

  word & ((all_blocked <<% start) ^ if_backward) & ~(u64(1) << start)
}

inline fn first_bit(word: u64, if_backward: u64) -> Int {
  proved require word != 0 and (if_backward == 0 or if_backward == all_blocked)
  claim has_bit(word, result)
  claim every k in 0..64 {
    if has_bit(word, k) {
      if if_backward == 0 { result <= k } else { result >= k }
    }
  }

  // Going forward, only the lowest bit is kept.
  63 - (word & ((0 -% word) | if_backward)).leading_zeros()
}

inline fn Lines.store(edit self, strip: Int, y: Int, word: u64) {
  proved require 0 <= strip <= @last_strip() and 0 <= y < @count
  proved require every k in 0..64 {
    if strip * 64 + k >= @length { has_bit(word, k) }
  }

  claim @length == old @length and @count == old @count
  claim every x in 0..@length {
    every line in 0..@count {
      @has_wall(x, line)
        == if x >> 6 == strip and line == y {
          has_bit(word, x & 63)
        } else {
          (old self).has_wall(x, line)
        }
    }
  }

  (at, summary_at) = (@index(strip, y), @summary_index(strip >> 6, y))
  @words[at] = word

  // A line's last word isn't busy if it's open up to a wall that runs to the map's edge. Such a
  // wall has no jump point behind it, and a scan that comes from its side has to start in this
  // word.
  is_edge = strip == (@length - 1) >> 6 and word & 1 == 0 and word | (word -% 1) == all_blocked
  edit bits = @summary[summary_at]
  bits = (bits & ~(u64(1) << (strip & 63))) | (u64(word != 0 and not is_edge) << (strip & 63))
}

// Whether every cell of an area is blocked.
pub fn Lines.is_solid(self, area: Area) -> Bool {
  require 0 <= area.x <= @length - area.width, 0 <= area.y <= @count - area.height
  claim if result {
    every x: Int {
      every y: Int { not area.has(x, y) or @has_wall(x, y) }
    }
  }

  end = area.x + area.width
  for strip in area.x >> 6..end.ceil_div(64) {
    mask = bits_between(max(area.x - strip * 64, 0), min(end - strip * 64, 64))
    for y in area.y..area.y + area.height {
      invariant every x: Int {
        every line: Int {
          if area.has(x, line) and (x >> 6 < strip or x >> 6 == strip and line < y) {
            @has_wall(x, line)
          }
        }
      }

      word = @words[@index(strip, y)]
      if with_bits(word, mask, true) != word { return false }
    }
  }

  true
}

pub fn Lines.fill(edit self, area: Area, is_blocked: Bool) {
  require 0 <= area.x <= @length - area.width, 0 <= area.y <= @count - area.height
  claim @length == old @length and @count == old @count
  claim every x in 0..@length {
    every y in 0..@count {
      @has_wall(x, y) == if area.has(x, y) { is_blocked } else { (old self).has_wall(x, y) }
    }
  }

  end = area.x + area.width
  for strip in area.x >> 6..end.ceil_div(64) {
    mask = bits_between(max(area.x - strip * 64, 0), min(end - strip * 64, 64))
    for y in area.y..area.y + area.height {
      invariant @is_filled_up_to(old self, area, is_blocked, strip, y)

      word = @words[@index(strip, y)]
      prove word == @word(strip, y)
      proof word_has_cells(self, strip, y)
      @store(strip, y, with_bits(word, mask, is_blocked))
    }
  }
}

// Brings an area up to date, where these lines are for a unit that's one cell wider than
// `narrower`'s. Such a unit covers the same ground as four of the narrower ones, which overlap.
pub fn Lines.derive(edit self, narrower: Lines, area: Area) {
  require narrower.length == @length, narrower.count == @count
  require 0 <= area.x <= @length - area.width, 0 <= area.y <= @count - area.height
  claim @length == old @length and @count == old @count

  // It works on whole words, so it may bring other cells up to date too.
  claim every x in 0..@length {
    every y in 0..@count {
      @has_wall(x, y) == narrower.has_wall_in_square(x, y)
        or not area.has(x, y) and @has_wall(x, y) == (old self).has_wall(x, y)
    }
  }

  for strip in area.x >> 6..(area.x + area.width).ceil_div(64) {
    for y in area.y..area.y + area.height {
      invariant @is_derived_up_to(old self, narrower, area, strip, y)

      @store(strip, y, narrower.widened_word(strip, y))
    }
  }
}

inline fn Lines.widened_word(self, strip: Int, y: Int) -> u64 {
  proved require 0 <= strip <= @last_strip() and 0 <= y < @count
  claim every k in 0..64 { has_bit(result, k) == @has_wall_in_square(strip * 64 + k, y) }

  (at, next) = (@index(strip, y), @index(strip + 1, y))
  proof {
    prove @words[at] == @word(strip, y) and @words[at + 1] == @word(strip, y + 1)
    prove @words[next] == @word(strip + 1, y) and @words[next + 1] == @word(strip + 1, y + 1)
    word_has_cells(self, strip, y)
    word_has_cells(self, strip + 1, y)
  }

  spread_back(@words[at] | @words[at + 1], @words[next] | @words[next + 1])
}

inline fn with_bits(word: u64, mask: u64, is_set: Bool) -> u64 {
  claim every k in 0..64 {
    has_bit(result, k) == if has_bit(mask, k) { is_set } else { has_bit(word, k) }
  }

  if is_set { word | mask } else { word & ~mask }
}

// Also blocks each cell that comes just before a blocked one.
fn spread_back(word: u64, next_word: u64) -> u64 {
  claim every k in 0..63 {
    has_bit(result, k) == (has_bit(word, k) or has_bit(word, k + 1))
  }

  claim has_bit(result, 63) == (has_bit(word, 63) or has_bit(next_word, 0))

  word | (word >> 1) | (next_word <<% 63)
}

fn bits_between(start: Int, end: Int) -> u64 {
  require 0 <= start < 64, 0 < end <= 64
  claim every k in 0..64 { has_bit(result, k) == (start <= k < end) }

  (all_blocked <<% start) & (all_blocked >> (64 - end))
}
