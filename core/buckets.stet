// The nodes in each of a queue's buckets, newest first.
import ./marks { Bucket, ring_size }

part proofs/buckets

// Each bucket is a circular list, which is joined by indexes of links.
type Link { next: u32, previous: u32 }

pub type Buckets {
  links: List<Link>,  // The head of each bucket, and then a link for each node.
  spots: ProofOnly<List<Spot>>,
} where ring_size <= links.size <= 1 << 32
  claim are_joined(@links, @spots)

pub spec fn Buckets.capacity(self) -> Int { @links.size - ring_size }

// This is -1 for a node that's in no bucket.
pub spec fn Buckets.bucket_of(self, node: Int) -> Int {
  opaque
  if 0 <= node < @spots.size - ring_size { @spots[node + ring_size].bucket } else { -1 }
}

pub spec fn Buckets.is_empty(self, bucket: Bucket) -> Bool {
  opaque
  @links[bucket].next == bucket
}

pub fn Buckets.new(capacity: Size) -> Buckets {
  require ring_size + capacity <= 1 << 32
  claim result.capacity() == capacity and every node in 0..capacity { result.bucket_of(node) == -1 }
  claim every bucket in 0..ring_size { result.is_empty(bucket) }

  var links = List.filled(ring_size + capacity, Link { next: 0, previous: 0 })
  for bucket in 0..ring_size { links[bucket] = empty_head(bucket) }

  spots: ProofOnly<List<Spot>> = proof_only(
    range_list(0, links.size)
      .map(at => Spot { bucket: if at < ring_size { at } else { -1 }, height: 0 })
  )
  Buckets { links, spots }
}

fn empty_head(bucket: Bucket) -> Link { Link { next: u32(bucket), previous: u32(bucket) } }

pub inline fn Buckets.clear(edit self, bucket: Bucket) {
  claim @is_like(old self, bucket) and @is_empty(bucket)
  claim every node in 0..@capacity() {
    @bucket_of(node)
      == if (old self).bucket_of(node) == bucket { -1 } else { (old self).bucket_of(node) }
  }

  @links[bucket] = empty_head(bucket)
  @spots = proof_only(without_bucket(@spots, bucket))
}

pub inline fn Buckets.push(edit self, node: u32, bucket: Bucket) {
  proved require node < @capacity() and @bucket_of(node) == -1
  claim @is_like(old self, bucket) and not @is_empty(bucket)
  claim @has_moved(old self, node, bucket)

  at = node + ring_size
  first = @links[bucket].next
  @links[at] = Link { next: first, previous: u32(bucket) }
  @links[first].previous = at
  @links[bucket].next = at
  @spots = proof_only(@spots.with_item_at(at, Spot { bucket, height: @spots[first].height + 1 }))
}

// The bucket that a node was taken from, if it's now empty. Otherwise `bucket` means nothing.
pub data Emptied { is_empty: Bool, bucket: Bucket }

pub inline fn Buckets.remove(edit self, node: u32) -> Emptied {
  spec bucket = (old self).bucket_of(node)
  proved require bucket != -1
  claim 0 <= bucket < ring_size and @is_like(old self, bucket) and @has_moved(old self, node, -1)
  claim result.is_empty == @is_empty(bucket) and (not result.is_empty or result.bucket == bucket)

  at = Int(node) + ring_size
  proof link_is_joined(@links, @spots, at)
  proof removing_keeps_joins(@links, @spots, at)
  link = @links[at]
  @links[link.previous].next = link.next
  @links[link.next].previous = link.previous
  @spots = proof_only(@spots.with_item_at(at, Spot { bucket: -1, height: 0 }))
  prove @links == removed(old @links, at)

  // If the node was alone, both of its neighbors are its bucket's head.
  Emptied { is_empty: link.previous == link.next, bucket: link.next & (ring_size - 1) }
}

// Takes out a bucket's newest node, and returns it and whether it was the only one.
pub inline fn Buckets.pop(edit self, bucket: Bucket) -> (u32, Bool) {
  proved require not @is_empty(bucket)
  claim (old self).bucket_of(result.0) == bucket
    and result.0 < @capacity()
    and result.1 == @is_empty(bucket)
  claim @is_like(old self, bucket) and @has_moved(old self, result.0, -1)

  at = @links[bucket].next
  next = @links[at].next
  @links[bucket].next = next
  @links[next].previous = u32(bucket)
  @spots = proof_only(@spots.with_item_at(at, Spot { bucket: -1, height: 0 }))
  (at - ring_size, next == bucket)
}
