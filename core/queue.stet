// The nodes that a search has yet to expand, in order of priority.
//
// Priorities are whole numbers, and a search never adds one below the last that it removed. So the
// queue is a ring with a bucket for each of the next few thousand priorities, and bit scans find
// the first bucket that's in use. Within a bucket the newest node comes first, which tends to be
// the one nearest the goal.

const ring_size = 64 * 64

// Each bucket is a circular list, whose links are indexes of entries.
type Entry { priority: Int, next: u32, previous: u32 }

pub type Queue {
  entries: List<Entry>,  // The head of each bucket, and then an entry for each node.
  buckets_in_use: [u64; 64] = [0; 64],
  words_in_use: u64 = 0,  // Which words of buckets_in_use aren't zero.
  lowest: Int = 0,        // No node's priority is below this.
}

// Makes a queue for the nodes that are numbered below `capacity`.
pub fn Queue.new(capacity: Size) -> Queue {
  require ring_size + capacity <= 1 << 32

  var entries = List.filled(ring_size + capacity, Entry { priority: 0, next: 0, previous: 0 })
  for bucket in 0..ring_size { entries[bucket] = empty_head(bucket) }
  Queue { entries }
}

fn empty_head(bucket: Int) -> Entry {
  Entry { priority: 0, next: u32(bucket), previous: u32(bucket) }
}

// Empties the queue, which then accepts priorities from `lowest` up.
pub fn Queue.reset(edit self, lowest: Int) {
  while @words_in_use != 0 {
    bucket = @first_bucket_of(@words_in_use.trailing_zeros())
    @entries[bucket] = empty_head(bucket)
    @mark_empty(bucket)
  }

  @lowest = lowest
}

// Adds a node that isn't in the queue.
pub inline fn Queue.push(edit self, node: u32, priority: Int) {
  require priority >= @lowest

  // A priority that's beyond the ring waits in the last bucket, and pop moves it on from there.
  bucket = min(priority, @lowest + ring_size - 1) & (ring_size - 1)
  at = node + ring_size
  first = @entries[bucket].next
  @entries[at] = Entry { priority, next: first, previous: u32(bucket) }
  @entries[first].previous = at
  @entries[bucket].next = at
  @buckets_in_use[bucket >> 6] |= u64(1) << (bucket & 63)
  @words_in_use |= u64(1) << (bucket >> 6)
}

// Takes out a node that's in the queue.
pub inline fn Queue.remove(edit self, node: u32) {
  entry = @entries[node + ring_size]
  @entries[entry.previous].next = entry.next
  @entries[entry.next].previous = entry.previous
  if entry.previous == entry.next { @mark_empty(entry.next) }
}

// Takes out a node whose priority is the lowest.
pub inline fn Queue.pop(edit self) -> u32? {
  while @words_in_use != 0 {
    bucket = @next_bucket()
    @lowest += (bucket - @lowest) & (ring_size - 1)
    at = @entries[bucket].next
    node = at - ring_size
    priority = @entries[at].priority
    @remove(node)
    if priority == @lowest { return node }
    @push(node, priority)
  }

  none
}

// The first bucket in use, going round the ring from the one for the lowest priority.
inline fn Queue.next_bucket(self) -> Int {
  start = @lowest & (ring_size - 1)
  rest_of_word = @buckets_in_use[start >> 6] >> (start & 63)
  if rest_of_word != 0 { return start + rest_of_word.trailing_zeros() }

  next_word = ((start >> 6) + 1) & 63
  @first_bucket_of((next_word + @words_in_use.rotate_right(next_word).trailing_zeros()) & 63)
}

inline fn Queue.first_bucket_of(self, word: Int) -> Int {
  word * 64 + @buckets_in_use[word].trailing_zeros()
}

inline fn Queue.mark_empty(edit self, bucket: Int) {
  word = bucket >> 6
  @buckets_in_use[word] &= ~(u64(1) << (bucket & 63))
  @words_in_use &= ~(u64(@buckets_in_use[word] == 0) << word)
}
