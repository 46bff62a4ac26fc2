// Which of a queue's buckets are in use, as bits that can be scanned.

// Changing this changes how some ties between routes are broken.
pub const ring_size = 64 * 64

pub type Bucket = Int where 0 <= it < ring_size

pub type Marks { words: [u64; 64] = [0; 64], words_in_use: u64 = 0 }
  claim every word in 0..64 { has_bit(@words_in_use, word) == (@words[word] != 0) }

pub fn Marks.new() -> Marks {
  claim every bucket in 0..ring_size { not result.has(bucket) }

  Marks {}
}

pub spec fn Marks.has(self, bucket: Int) -> Bool {
  opaque
  0 <= bucket < ring_size and has_bit(@words[bucket / 64], bucket % 64)
}

// This falls whenever a mark is taken away.
pub spec fn Marks.weight(self) -> Int {
  claim result >= 0

  @words.sum()
}

pub inline fn Marks.is_empty(self) -> Bool {
  claim if result {
    every bucket in 0..ring_size { not @has(bucket) }
  }

  @words_in_use == 0
}

pub inline fn Marks.add(edit self, bucket: Bucket) {
  claim every other in 0..ring_size { @has(other) == (other == bucket or (old self).has(other)) }

  @words[bucket >> 6] |= u64(1) << (bucket & 63)
  @words_in_use |= u64(1) << (bucket >> 6)
}

pub inline fn Marks.remove_if(edit self, is_empty: Bool, bucket: Bucket) {
  claim every other in 0..ring_size {
    @has(other) == ((old self).has(other) and not (is_empty and other == bucket))
  }

  claim if is_empty and (old self).has(bucket) { @weight() < (old self).weight() }

  word = bucket >> 6
  @words[word] &= ~(u64(is_empty) << (bucket & 63))
  @words_in_use &= ~(u64(@words[word] == 0) << word)
}

pub inline fn Marks.first(self) -> Bucket {
  proved require not @is_empty()
  claim @has(result)

  @first_of(@words_in_use.trailing_zeros())
}

// The first bucket in use, going round the ring from `start`.
pub inline fn Marks.first_from(self, start: Bucket) -> Bucket {
  proved require not @is_empty()
  claim @has(result)
  claim every other in 0..ring_size {
    if @has(other) { turn_between(start, result) <= turn_between(start, other) }
  }

  rest_of_word = @words[start >> 6] >> (start & 63)

  if rest_of_word != 0 { return start + rest_of_word.trailing_zeros() }

  next_word = ((start >> 6) + 1) & 63
  rotated = @words_in_use.rotate_right(next_word)
  proof rotates_bits(@words_in_use, next_word)
  proof finds_lowest_bit(rotated)
  word = (next_word + rotated.trailing_zeros()) & 63
  prove every other in 0..ring_size {
    if @has(other) {
      (word - next_word + 64) % 64 <= (other / 64 - next_word + 64) % 64
    }
  } by {
    prove has_bit(@words_in_use, other / 64)
    prove has_bit(rotated, (other / 64 - next_word + 64) % 64)
  }

  @first_of(word)
}

inline fn Marks.first_of(self, word: Int) -> Bucket {
  proved require has_bit(@words_in_use, word)
  claim @has(result) and result / 64 == word
  claim every other in word * 64..result { not @has(other) }

  word * 64 + @words[word].trailing_zeros()
}

// How far it is from one bucket to another, going forward round the ring.
pub spec fn turn_between(start: Int, end: Int) -> Int {
  if end >= start { end - start } else { end - start + ring_size }
}

proof fn finds_lowest_bit(word: u64) {
  require word != 0
  claim has_bit(word, word.trailing_zeros()) and every k in 0..64 {
    if has_bit(word, k) { word.trailing_zeros() <= k }
  }
}

proof fn rotates_bits(word: u64, count: Int) {
  require 0 <= count < 64
  claim every k in 0..64 {
    has_bit(word.rotate_right(count), k) == has_bit(word, (k + count) % 64)
  }

  claim (word.rotate_right(count) == 0) == (word == 0)
}
