// How the words and the summary stand for a map's cells.
part of lines

pub spec fn Lines.last_strip(self) -> Int { (@length - 1) >> 6 }

spec fn word_in(words: [u64], count: Int, strip: Int, y: Int) -> u64 {
  opaque
  words.get(margin + (strip + 1) * (count + 2) + y + 1) else 0
}

spec fn Lines.word(self, strip: Int, y: Int) -> u64 { word_in(@words, @count, strip, y) }

spec fn Lines.summary_word(self, group: Int, y: Int) -> u64 {
  opaque
  @summary.get(group * (@count + 2 * margin) + margin + y) else 0
}

// Every stored bit that's for a cell outside the map is set.
spec fn Lines.is_walled_in(self) -> Bool {
  opaque
  every strip in -1..=@last_strip() + 1 {
    every y in -1..=@count {
      every k in 0..64 {
        (0 <= strip * 64 + k < @length and 0 <= y < @count) or has_bit(@word(strip, y), k)
      }
    }
  }
}

spec fn is_edge_word(word: u64) -> Bool { word & 1 == 0 and word | (word -% 1) == all_blocked }

pub spec fn Lines.is_busy(self, strip: Int, y: Int) -> Bool {
  0 <= strip <= @last_strip()
    and 0 <= y < @count
    and @word(strip, y) != 0
    and not (strip == @last_strip() and is_edge_word(@word(strip, y)))
}

pub spec fn Lines.is_quiet(self, strip: Int, top: Int, end: Int) -> Bool {
  every y in top..end { not @is_busy(strip, y) }
}

spec fn Lines.is_summarized(self) -> Bool {
  opaque
  every group in 0..=@last_strip() >> 6 {
    every y in -margin..@count + margin {
      every k in 0..64 {
        has_bit(@summary_word(group, y), k) == @is_busy(group * 64 + k, y)
      }
    }
  }
}

proof fn word_has_cells(lines: Lines, strip: Int, y: Int) {
  require -1 <= strip <= lines.last_strip() + 1, -1 <= y <= lines.count
  claim every k in 0..64 {
    has_bit(lines.word(strip, y), k) == lines.has_wall(strip * 64 + k, y)
  }
}

// The only wall that the summary leaves out starts within a line's last word, and runs to its end.
pub proof fn quiet_wall_is_edge(lines: Lines, x: Int, y: Int, later: Int) {
  require 0 <= x < lines.length, 0 <= y < lines.count, later >= x
  require lines.has_wall(x, y), not lines.is_busy(x >> 6, y)
  claim x > lines.last_strip() * 64 and lines.has_wall(later, y)

  word = lines.word(x >> 6, y)
  edge_word_is_one_wall(word, x & 63)
  if later < lines.length { prove has_bit(word, later & 63) }
}

proof fn edge_word_is_one_wall(word: u64, wall: Int) {
  require is_edge_word(word), has_bit(word, wall)
  claim wall > 0 and every k in 0..64 { k < wall or has_bit(word, k) }
}

proof fn finds_end_bits(word: u64) {
  require word != 0
  claim has_bit(word, word.trailing_zeros()) and has_bit(word, 63 - word.leading_zeros())
  claim every k in 0..64 {
    if has_bit(word, k) { word.trailing_zeros() <= k <= 63 - word.leading_zeros() }
  }
}

proof fn open_word_is_quiet(word: u64, open_cells: Int) {
  require open_cells > 0, every k in 0..64 { has_bit(word, k) == (k >= open_cells) }
  claim word == 0 or open_cells < 64 and is_edge_word(word)
}

proof fn writes_one_word(words: [u64], count: Int, strip: Int, y: Int, word: u64) {
  spec at = margin + (strip + 1) * (count + 2) + y + 1

  require 0 <= y < count, 0 <= at < words.size

  claim every s: Int {
    every line in -1..=count {
      word_in(words.with_item_at(at, word), count, s, line)
        == if s == strip and line == y { word } else { word_in(words, count, s, line) }
    }
  }
}

// Edits go a strip at a time, and down each strip. This is whether one that has got to `strip` and
// `y` has passed the other word.
spec fn is_passed(other_strip: Int, other_y: Int, strip: Int, y: Int) -> Bool {
  other_strip < strip or other_strip == strip and other_y < y
}

spec fn is_opened_up_to(words: [u64], length: Int, count: Int, strip: Int, y: Int) -> Bool {
  every s in -1..=((length - 1) >> 6) + 1 {
    every line in -1..=count {
      every k in 0..64 {
        has_bit(word_in(words, count, s, line), k)
          != (0 <= s * 64 + k < length and 0 <= line < count and is_passed(s, line, strip, y))
      }
    }
  }
}

spec fn Lines.is_filled_up_to(
  self,
  was: Lines,
  area: Area,
  is_blocked: Bool,
  strip: Int,
  y: Int,
) -> Bool {
  @length == was.length and @count == was.count and every x in 0..@length {
    every line in 0..@count {
      @has_wall(x, line)
        == if area.has(x, line) and is_passed(x >> 6, line, strip, y) {
          is_blocked
        } else {
          was.has_wall(x, line)
        }
    }
  }
}

spec fn Lines.is_derived_up_to(
  self,
  was: Lines,
  narrower: Lines,
  area: Area,
  strip: Int,
  y: Int,
) -> Bool {
  @length == was.length and @count == was.count and every x in 0..@length {
    every line in 0..@count {
      @has_wall(x, line) == narrower.has_wall_in_square(x, line)
        or not (area.has(x, line) and is_passed(x >> 6, line, strip, y))
          and @has_wall(x, line) == was.has_wall(x, line)
    }
  }
}

spec fn Lines.stops_scan(self, x: Int, y: Int, side: Step?) -> Bool {
  @has_wall(x, y) or side is some(beside) and not @has_wall(x, y + beside)
}

proof fn word_has_stops(lines: Lines, strip: Int, y: Int, side: Step?) {
  require -1 <= strip <= lines.last_strip() + 1, 0 <= y < lines.count
  claim every k in 0..64 {
    has_bit(lines.stops_at(lines.index(strip, y), side), k)
      == lines.stops_scan(strip * 64 + k, y, side)
  }

  word_has_cells(lines, strip, y)
  if side is some(beside) { word_has_cells(lines, strip, y + beside) }
}
