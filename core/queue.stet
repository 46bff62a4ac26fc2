// The nodes that a search has yet to expand, in order of priority.
//
// Priorities are whole numbers, and a search never adds one below the last that it removed. So the
// queue is a ring with a bucket for each of the next few thousand priorities, and bit scans find
// the first bucket that's in use. Within a bucket the newest node comes first, which tends to be
// the one nearest the goal.

// Changing this changes how some ties between routes are broken.
const ring_size = 64 * 64

// Each bucket is a circular list, which is joined by indexes of links.
type Link { next: u32, previous: u32 }

pub type Queue {
  links: List<Link>,  // The head of each bucket, and then a link for each node.
  priorities: List<Int>,
  buckets_in_use: [u64; 64] = [0; 64],
  words_in_use: u64 = 0,  // Which words of buckets_in_use aren't zero.
  lowest: Int = 0,        // No node's priority is below this.
}

// Makes a queue for the nodes that are numbered below `capacity`.
pub fn Queue.new(capacity: Size) -> Queue {
  require ring_size + capacity <= 1 << 32

  var links = List.filled(ring_size + capacity, Link { next: 0, previous: 0 })
  for bucket in 0..ring_size { links[bucket] = empty_head(bucket) }
  Queue { links, priorities: List.filled(capacity, 0) }
}

fn empty_head(bucket: Int) -> Link { Link { next: u32(bucket), previous: u32(bucket) } }

// Empties the queue, which then accepts priorities from `lowest` up.
pub fn Queue.reset(edit self, lowest: Int) {
  while @words_in_use != 0 {
    bucket = @first_bucket_of(@words_in_use.trailing_zeros())
    @links[bucket] = empty_head(bucket)
    @mark_empty_if(true, bucket)
  }

  @lowest = lowest
}

// The priority that a node was last added with, even if it has been taken out since.
pub inline fn Queue.priority_of(self, node: u32) -> Int { @priorities[node] }

// Adds a node that isn't in the queue.
pub inline fn Queue.push(edit self, node: u32, priority: Int) {
  require priority >= @lowest

  // A priority that's beyond the ring waits in the last bucket, and pop moves it on from there.
  bucket = min(priority, @lowest + (ring_size - 1)) & (ring_size - 1)
  at = node + ring_size
  first = @links[bucket].next
  @priorities[node] = priority
  @links[at] = Link { next: first, previous: u32(bucket) }
  @links[first].previous = at
  @links[bucket].next = at
  @buckets_in_use[bucket >> 6] |= u64(1) << (bucket & 63)
  @words_in_use |= u64(1) << (bucket >> 6)
}

// Takes out a node that's in the queue.
pub inline fn Queue.remove(edit self, node: u32) {
  link = @links[Int(node) + ring_size]
  @links[link.previous].next = link.next
  @links[link.next].previous = link.previous

  // If the node was alone, both of its neighbors are its bucket's head.
  @mark_empty_if(link.previous == link.next, link.next & (ring_size - 1))
}

// Takes out a node whose priority is the lowest.
pub inline fn Queue.pop(edit self) -> u32? {
  while @words_in_use != 0 {
    bucket = @next_bucket()
    @lowest += (bucket - @lowest) & (ring_size - 1)
    at = @links[bucket].next
    next = @links[at].next
    @links[bucket].next = next
    @links[next].previous = u32(bucket)
    @mark_empty_if(next == bucket, bucket)

    node = at - ring_size
    if @priorities[node] == @lowest { return node }
    @push(node, @priorities[node])
  }

  none
}

// The first bucket in use, going round the ring from the one for the lowest priority.
inline fn Queue.next_bucket(self) -> Int {
  start = @lowest & (ring_size - 1)
  rest_of_word = @buckets_in_use[start >> 6] >> (start & 63)
  if rest_of_word != 0 { return start + rest_of_word.trailing_zeros() }

  next_word = ((start >> 6) + 1) & 63
  @first_bucket_of((next_word + @words_in_use.rotate_right(next_word).trailing_zeros()) & 63)
}

inline fn Queue.first_bucket_of(self, word: Int) -> Int {
  word * 64 + @buckets_in_use[word].trailing_zeros()
}

inline fn Queue.mark_empty_if(edit self, is_empty: Bool, bucket: Int) {
  word = bucket >> 6
  @buckets_in_use[word] &= ~(u64(is_empty) << (bucket & 63))
  @words_in_use &= ~(u64(@buckets_in_use[word] == 0) << word)
}
