// A map's rows, with a bit for each cell that's set if the cell is blocked. A map's columns are
// stored as the rows of its transpose, so here x always runs along a line, and y picks the line.
//
// The lines lie end to end in one list. Each is followed by at least one blocked bit, and there's a
// blocked line above the first and below the last. So every cell has eight neighbors that can be
// read, and a scan always meets a wall.
import ./geometry { Area, Side }

const all_blocked = u64.max_value()

pub type Lines { length: Side, count: Side, words_per_line: Int, words: List<u64> }

// Makes `count` lines of `length` open cells.
pub fn Lines.new(length: Side, count: Side) -> Lines {
  words_per_line = length / 64 + 1
  words = List.filled(2 + (count + 2) * words_per_line, all_blocked)
  var lines = Lines { length, count, words_per_line, words }
  lines.fill(Area { x: 0, y: 0, width: length, height: count }, false)
  lines
}

// Where a cell's bit is, counting through all the words. The list has a spare word at each end, so
// that every word of the map has one before and after it on the lines above and below.
pub inline fn Lines.position(self, x: Int, y: Int) -> Int {
  (1 + (y + 1) * @words_per_line) * 64 + x
}

pub inline fn Lines.is_blocked_at(self, position: Int) -> Bool {
  (@words[position >> 6] >> (position & 63)) & 1 == 1
}

// The cell may be up to one step outside the map, where it's blocked.
pub inline fn Lines.is_blocked(self, x: Int, y: Int) -> Bool { @is_blocked_at(@position(x, y)) }

// Where a scan ended: at a blocked cell, or else at a jump point.
pub data Stop { distance: Int, is_wall: Bool }

// Runs along a line from an open cell to the first cell that's blocked or is a jump point. That's a
// cell where a wall beside the line has just ended, so that a route may need to turn around it.
pub inline fn Lines.scan_forward(self, position: Int) -> Stop {
  var at = position >> 6
  var ahead = (all_blocked <<% 1) <<% (position & 63)
  var last_above: u64 = 0, last_below: u64 = 0
  loop {
    word = @words[at]
    above = @words[at - @words_per_line]
    below = @words[at + @words_per_line]
    stops =
      (word | wall_ends_forward(above, last_above) | wall_ends_forward(below, last_below)) & ahead
    if stops != 0 {
      bit = stops.trailing_zeros()
      return Stop { distance: at * 64 + bit - position, is_wall: (word >> bit) & 1 == 1 }
    }

    (at, ahead, last_above, last_below) = (at + 1, all_blocked, above, below)
  }
}

// The same, toward the start of the line.
pub inline fn Lines.scan_backward(self, position: Int) -> Stop {
  var at = position >> 6
  var ahead = ~(all_blocked <<% (position & 63))
  var last_above: u64 = 0, last_below: u64 = 0
  loop {
    word = @words[at]
    above = @words[at - @words_per_line]
    below = @words[at + @words_per_line]
    stops =
      (word | wall_ends_backward(above, last_above) | wall_ends_backward(below, last_below)) & ahead
    if stops != 0 {
      bit = 63 - stops.leading_zeros()
      return Stop { distance: position - at * 64 - bit, is_wall: (word >> bit) & 1 == 1 }
    }

    (at, ahead, last_above, last_below) = (at - 1, all_blocked, above, below)
  }
}

// The open cells that come just after a blocked one.
fn wall_ends_forward(word: u64, previous_word: u64) -> u64 {
  claim every k in 1..64 {
    has_bit(result, k) == (not has_bit(word, k) and has_bit(word, k - 1))
  }

  claim has_bit(result, 0) == (not has_bit(word, 0) and has_bit(previous_word, 63))

  ~word & ((word <<% 1) | (previous_word >> 63))
}

// The open cells that come just before a blocked one.
fn wall_ends_backward(word: u64, next_word: u64) -> u64 {
  claim every k in 0..63 {
    has_bit(result, k) == (not has_bit(word, k) and has_bit(word, k + 1))
  }

  claim has_bit(result, 63) == (not has_bit(word, 63) and has_bit(next_word, 0))

  ~word & ((word >> 1) | (next_word <<% 63))
}

pub fn Lines.fill(edit self, area: Area, is_blocked: Bool) {
  require 0 <= area.x <= @length - area.width, 0 <= area.y <= @count - area.height

  for y in area.y..area.y + area.height {
    start = @position(area.x, y)
    end = start + area.width
    for at in start >> 6..end.ceil_div(64) {
      mask = bits_between(max(start - at * 64, 0), min(end - at * 64, 64))
      @words[at] = if is_blocked { @words[at] | mask } else { @words[at] & ~mask }
    }
  }
}

// Brings an area up to date, where these lines are for a unit that's one cell wider than
// `narrower`'s. Such a unit covers the same ground as four of the narrower ones, which overlap.
pub fn Lines.derive(edit self, narrower: Lines, area: Area) {
  require narrower.length == @length, narrower.count == @count
  require 0 <= area.x <= @length - area.width, 0 <= area.y <= @count - area.height

  for y in area.y..area.y + area.height {
    start = @position(area.x, y)
    for at in start >> 6..(start + area.width).ceil_div(64) {
      below = at + @words_per_line
      @words[at] = spread_back(
        narrower.words[at] | narrower.words[below],
        narrower.words[at + 1] | narrower.words[below + 1],
      )
    }
  }
}

// Also blocks each cell that comes just before a blocked one.
fn spread_back(word: u64, next_word: u64) -> u64 {
  claim every k in 0..63 {
    has_bit(result, k) == (has_bit(word, k) or has_bit(word, k + 1))
  }

  claim has_bit(result, 63) == (has_bit(word, 63) or has_bit(next_word, 0))

  word | (word >> 1) | (next_word <<% 63)
}

fn bits_between(start: Int, end: Int) -> u64 {
  require 0 <= start < 64, 0 < end <= 64
  claim every k in 0..64 { has_bit(result, k) == (start <= k < end) }

  (all_blocked <<% start) & (all_blocked >> (64 - end))
}
