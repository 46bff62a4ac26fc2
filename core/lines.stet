// A map's rows, with a bit for each cell that's set if the cell is blocked. A map's columns are
// stored as the rows of its transpose, so here x always runs along a line, and y picks the line.
//
// The words are stored in strips that are 64 cells wide, so a word's neighbors in memory are the
// same cells of the lines above and below. A scan needs those too, and so does the next step of a
// diagonal. There are blocked cells all round the map, so every cell has eight neighbors that can
// be read, and a scan always meets a wall.
import ./geometry { Area, Side }

const all_blocked = u64.max_value()

// Spare words at each end, so that a run of lines can be read even where it leaves the map.
const margin = 8

pub type Lines {
  length: Side,
  count: Side,
  words: List<u64>,
  // A bit for each word that has a wall in it, so that a long scan can skip the rest. Each group of
  // 64 strips has a word for each line, and its own margins of zeros.
  summary: List<u64>,
}

// Makes `count` lines of `length` open cells.
pub fn Lines.new(length: Side, count: Side) -> Lines {
  words = List.filled((length.ceil_div(64) + 2) * (count + 2) + 2 * margin, all_blocked)
  summary = List.filled(length.ceil_div(64 * 64) * (count + 2 * margin), u64(0))
  var lines = Lines { length, count, words, summary }
  lines.fill(Area { x: 0, y: 0, width: length, height: count }, false)
  lines
}

// Strip -1, the strip after the last, and lines -1 and `count` are all blocked.
inline fn Lines.index(self, strip: Int, y: Int) -> Int {
  margin + (strip + 1) * @strip_size() + y + 1
}

inline fn Lines.strip_size(self) -> Int { @count + 2 }

inline fn Lines.summary_index(self, group: Int, y: Int) -> Int {
  group * (@count + 2 * margin) + margin + y
}

// The cell may be up to one step outside the map, where it's blocked.
pub inline fn Lines.is_blocked(self, x: Int, y: Int) -> Bool {
  (@words[@index(x >> 6, y)] >> (x & 63)) & 1 == 1
}

// A strip's words for `count` lines from line y on. Those for lines beyond the map's wall mean
// nothing.
pub inline fn Lines.words_from(self, strip: Int, y: Int, count: Size) -> [u64] {
  at = @index(strip, y)
  @words[at..at + count]
}

// The first strip, from this one on, in which any of `count` lines from line y has a wall. `step`
// is 1 or -1.
pub inline fn Lines.next_busy_strip(self, strip: Int, step: Int, y: Int, count: Size) -> Int? {
  var group = strip >> 6
  var wanted = if step > 0 {
    all_blocked <<% (strip & 63)
  } else {
    all_blocked >> (63 - (strip & 63))
  }

  while 0 <= group <= (@length - 1) >> 12 {
    var busy: u64 = 0
    for word in @summary[@summary_index(group, y)..][..count] { busy |= word }
    busy &= wanted
    if busy != 0 {
      return group * 64 + (if step > 0 { busy.trailing_zeros() } else { 63 - busy.leading_zeros() })
    }

    (group, wanted) = (group + step, all_blocked)
  }

  none
}

// Where a scan ended, and whether that cell is blocked.
pub data Stop { distance: Int, is_wall: Bool }

// The number of steps from an open cell to the first blocked one. `step` is 1 or -1.
pub fn Lines.distance_to_wall(self, x: Int, y: Int, step: Int) -> Int {
  @scan(x, y, step, at => @words[at]).distance
}

// Runs beside a wall in line `y + side`, to the first cell that's blocked or is past the wall's
// end.
pub inline fn Lines.follow_wall(self, x: Int, y: Int, step: Int, side: Int) -> Stop {
  @scan(x, y, step, at => @words[at] | ~@words[at + side])
}

// Runs from an open cell to the next whose bit is set in `stops_at`, as every blocked one's has to
// be.
inline fn Lines.scan(self, x: Int, y: Int, step: Int, stops_at: fn(Int) -> u64) -> Stop {
  // These masks stand in for a branch on `step`, which would often be mispredicted.
  if_backward = u64(step < 0) * all_blocked
  ahead = ((all_blocked <<% (x & 63)) ^ if_backward) & ~(u64(1) << (x & 63))
  var strip = x >> 6, at = @index(strip, y), stops = stops_at(at) & ahead
  while stops == 0 {
    (strip, at) = (strip + step, at + step * @strip_size())
    stops = stops_at(at)
  }

  // Going forward, only the lowest bit is kept.
  bit = 63 - (stops & ((0 -% stops) | if_backward)).leading_zeros()
  Stop { distance: (strip * 64 + bit - x) * step, is_wall: (@words[at] >> bit) & 1 == 1 }
}

inline fn Lines.store(edit self, strip: Int, y: Int, word: u64) {
  @words[@index(strip, y)] = word

  // A line's last word isn't busy if it's open up to a wall that runs to the map's edge. Such a
  // wall has no jump point behind it, and a scan that comes from its side has to start in this
  // word.
  is_edge = strip == (@length - 1) >> 6 and word & 1 == 0 and word | (word -% 1) == all_blocked
  edit bits = @summary[@summary_index(strip >> 6, y)]
  bits = (bits & ~(u64(1) << (strip & 63))) | (u64(word != 0 and not is_edge) << (strip & 63))
}

pub fn Lines.fill(edit self, area: Area, is_blocked: Bool) {
  require 0 <= area.x <= @length - area.width, 0 <= area.y <= @count - area.height

  end = area.x + area.width
  for strip in area.x >> 6..end.ceil_div(64) {
    mask = bits_between(max(area.x - strip * 64, 0), min(end - strip * 64, 64))
    for y in area.y..area.y + area.height {
      word = @words[@index(strip, y)]
      @store(strip, y, if is_blocked { word | mask } else { word & ~mask })
    }
  }
}

// Brings an area up to date, where these lines are for a unit that's one cell wider than
// `narrower`'s. Such a unit covers the same ground as four of the narrower ones, which overlap.
pub fn Lines.derive(edit self, narrower: Lines, area: Area) {
  require narrower.length == @length, narrower.count == @count
  require 0 <= area.x <= @length - area.width, 0 <= area.y <= @count - area.height

  for strip in area.x >> 6..(area.x + area.width).ceil_div(64) {
    for y in area.y..area.y + area.height {
      at = @index(strip, y)
      next = @index(strip + 1, y)
      word = spread_back(
        narrower.words[at] | narrower.words[at + 1],
        narrower.words[next] | narrower.words[next + 1],
      )
      @store(strip, y, word)
    }
  }
}

// Also blocks each cell that comes just before a blocked one.
fn spread_back(word: u64, next_word: u64) -> u64 {
  claim every k in 0..63 {
    has_bit(result, k) == (has_bit(word, k) or has_bit(word, k + 1))
  }

  claim has_bit(result, 63) == (has_bit(word, 63) or has_bit(next_word, 0))

  word | (word >> 1) | (next_word <<% 63)
}

fn bits_between(start: Int, end: Int) -> u64 {
  require 0 <= start < 64, 0 < end <= 64
  claim every k in 0..64 { has_bit(result, k) == (start <= k < end) }

  (all_blocked <<% start) & (all_blocked >> (64 - end))
}

pub spec fn Lines.has_shape(self, length: Side, count: Side) -> Bool {
  @length == length
    and @count == count
    and @words.size == (length.ceil_div(64) + 2) * (count + 2) + 2 * margin
}
