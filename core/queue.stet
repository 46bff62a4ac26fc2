// The nodes that a search has yet to expand, in order of priority.
//
// Priorities are whole numbers, and a search never adds one below the last that it removed. So the
// queue is a ring with a bucket for each of the next few thousand priorities, and bit scans find
// the first bucket that's in use. Within a bucket the newest node comes first, which tends to be
// the one nearest the goal.
import ./buckets { Buckets, node_fills_its_bucket }
import ./marks { Marks, ring_size, turn_between }

pub type Queue {
  buckets: Buckets,
  priorities: List<Int>,
  in_use: Marks,
  pub readonly lowest: Int = 0,
  // How far each node's priority is beyond that of the bucket that it waits in.
  delays: ProofOnly<List<Int>>,
}
  claim @lowest >= 0
    and @buckets.capacity() == @priorities.size
    and @delays.size == @priorities.size
  claim every delay in @delays { delay >= 0 }
  claim are_marked(@buckets, @in_use)
  claim are_filed(@buckets, @priorities, @delays, @lowest)

pub spec fn Queue.capacity(self) -> Int { @priorities.size }

pub spec fn Queue.has(self, node: Int) -> Bool {
  0 <= node < @capacity() and @buckets.bucket_of(node) != -1
}

pub spec fn Queue.priority(self, node: Int) -> Int { @priorities.get(node) else 0 }

// Makes a queue for the nodes that are numbered below `capacity`.
pub fn Queue.new(capacity: Size) -> Queue {
  require ring_size + capacity <= 1 << 32
  claim result.capacity() == capacity
    and result.lowest == 0
    and every node in 0..capacity { not result.has(node) }

  Queue {
    buckets: Buckets.new(capacity),
    priorities: List.filled(capacity, 0),
    in_use: Marks.new(),
    delays: proof_only(range_list(0, capacity).map(_ => 0)),
  }
}

// Empties the queue, which then accepts priorities from `lowest` up.
pub fn Queue.reset(edit self, lowest: Size) {
  claim @lowest == lowest
    and @has_priorities_of(old self)
    and every node in 0..@capacity() { not @has(node) }

  while not @in_use.is_empty() {
    invariant @buckets.capacity() == @priorities.size and are_marked(@buckets, @in_use)
    decreases @in_use.weight()

    bucket = @in_use.first()
    @buckets.clear(bucket)
    @in_use.remove_if(true, bucket)
  }

  prove every node in 0..@priorities.size { @buckets.bucket_of(node) == -1 } by {
    node_fills_its_bucket(@buckets, node)
  }

  @lowest = lowest
}

// The priority that a node was last added with, even if it has been taken out since.
pub inline fn Queue.priority_of(self, node: u32) -> Int {
  proved require node < @capacity()
  claim result == @priority(node)

  @priorities[node]
}

pub inline fn Queue.push(edit self, node: u32, priority: Int) {
  proved require node < @capacity() and not @has(node) and priority >= @lowest
  claim @lowest == old @lowest and @capacity() == (old self).capacity()
  claim every other in 0..@capacity() {
    @has(other) == (other == node or (old self).has(other))
      and @priority(other) == if other == node { priority } else { (old self).priority(other) }
  }

  claim @delays == (old @delays).with_item_at(node, max(priority - @lowest - (ring_size - 1), 0))

  // A priority that's beyond the ring waits in the last bucket, and pop moves it on from there.
  due = @lowest + min(priority - @lowest, ring_size - 1)
  bucket = due & (ring_size - 1)
  @priorities[node] = priority
  @delays = proof_only(@delays.with_item_at(node, priority - due))
  @buckets.push(node, bucket)
  @in_use.add(bucket)
}

pub inline fn Queue.remove(edit self, node: u32) {
  proved require @has(node)
  claim @lowest == old @lowest and @has_priorities_of(old self)
  claim every other in 0..@capacity() { @has(other) == (other != node and (old self).has(other)) }

  emptied = @buckets.remove(node)
  @in_use.remove_if(emptied.is_empty, emptied.bucket)
}

// Takes out a node whose priority is the lowest.
pub inline fn Queue.pop(edit self) -> u32? {
  claim @lowest >= old @lowest and @has_priorities_of(old self)
  claim if result is some(node) { (old self).has(node) and @priority(node) == @lowest }
  claim every other in 0..@capacity() {
    if result is some(node) {
      @has(other) == (other != node and (old self).has(other))
    } else {
      not @has(other) and not (old self).has(other)
    }
  }

  while not @in_use.is_empty() {
    invariant @lowest >= old @lowest and @has_priorities_of(old self)
    invariant every node in 0..@capacity() { @has(node) == (old self).has(node) }
    decreases @delays.sum()

    node = @take_first()
    if @priorities[node] == @lowest { return node }
    @push(node, @priorities[node])
  }

  prove every node in 0..@capacity() { not @has(node) } by { node_fills_its_bucket(@buckets, node) }
  none
}

// Moves on to the first bucket that's in use, and takes out its newest node.
inline fn Queue.take_first(edit self) -> u32 {
  proved require not @in_use.is_empty()
  claim @lowest >= old @lowest and @priorities == old @priorities and @delays == old @delays
  claim (old self).has(result) and @priorities[result] == @lowest + @delays[result]
  claim every other in 0..@capacity() { @has(other) == (other != result and (old self).has(other)) }

  bucket = @in_use.first_from(@lowest & (ring_size - 1))
  rise = (bucket - (@lowest & (ring_size - 1))) & (ring_size - 1)
  prove every other in 0..@capacity() {
    if @has(other) { @priorities[other] - @delays[other] >= @lowest + rise }
  } by {
    node_fills_its_bucket(@buckets, other)
    prove @in_use.has(@buckets.bucket_of(other))
  }

  (node, is_empty) = @buckets.pop(bucket)
  @in_use.remove_if(is_empty, bucket)
  proof turn_is_the_rise(@lowest, @priorities[node] - @delays[node])
  @lowest += rise
  node
}

pub spec fn Queue.has_priorities_of(self, was: Queue) -> Bool {
  @capacity() == was.capacity()
    and every node in 0..@capacity() { @priority(node) == was.priority(node) }
}

// No waiting node comes before the last one that was taken out.
pub proof fn none_is_below_lowest(queue: Queue) {
  claim every node in 0..queue.capacity() {
    if queue.has(node) { queue.priority(node) >= queue.lowest }
  }
}

spec fn are_marked(buckets: Buckets, in_use: Marks) -> Bool {
  opaque
  every bucket in 0..ring_size { in_use.has(bucket) != buckets.is_empty(bucket) }
}

spec fn are_filed(buckets: Buckets, priorities: [Int], delays: [Int], lowest: Int) -> Bool {
  opaque
  delays.size == priorities.size and every node in 0..priorities.size {
    buckets.bucket_of(node) == -1
      or lowest <= priorities[node] - delays[node] < lowest + ring_size
        and buckets.bucket_of(node) == (priorities[node] - delays[node]) % ring_size
  }
}

proof fn turn_is_the_rise(lowest: Int, due: Int) {
  require 0 <= lowest <= due < lowest + ring_size
  claim turn_between(lowest % ring_size, due % ring_size) == due - lowest
}
