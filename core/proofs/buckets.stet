// Why the links keep each node in its own bucket, and lose none.
part of buckets

// Where a link is. Of two nodes in a bucket, the higher comes first.
spec data Spot { bucket: Int, height: Int }

// Whether no other bucket has become empty, or stopped being so.
pub spec fn Buckets.is_like(self, was: Buckets, changed: Int) -> Bool {
  @capacity() == was.capacity()
    and every other in 0..ring_size { other == changed or @is_empty(other) == was.is_empty(other) }
}

pub spec fn Buckets.has_moved(self, was: Buckets, node: Int, bucket: Int) -> Bool {
  every other in 0..@capacity() {
    @bucket_of(other) == if other == node { bucket } else { was.bucket_of(other) }
  }
}

// Whether b is a node that comes after a, in the same bucket.
spec fn is_after(spots: [Spot], a: Int, b: Int) -> Bool {
  0 <= a < spots.size
    and ring_size <= b < spots.size
    and spots[a].bucket == spots[b].bucket
    and (a < ring_size or spots[b].height < spots[a].height)
}

spec fn is_joined(links: [Link], spots: [Spot], at: Int) -> Bool {
  opaque
  if not (0 <= at < links.size and links.size == spots.size) { return false }
  (next, previous, bucket) = (links[at].next, links[at].previous, spots[at].bucket)
  0 <= bucket < ring_size
    and next < links.size
    and previous < links.size
    and spots[next].bucket == bucket
    and spots[previous].bucket == bucket
    and links[next].previous == at
    and links[previous].next == at
    and (next == bucket or is_after(spots, at, next))
    and every other in ring_size..spots.size {
      if is_after(spots, at, other) {
        next >= ring_size and (other == next or is_after(spots, next, other))
      }
    }
}

spec fn are_joined(links: [Link], spots: [Spot]) -> Bool {
  links.size == spots.size
    and ring_size <= links.size <= 1 << 32
    and (every bucket in 0..ring_size { spots[bucket].bucket == bucket })
    and all_joined(links, spots)
}

spec fn all_joined(links: [Link], spots: [Spot]) -> Bool {
  opaque
  every at in 0..spots.size { spots[at].bucket == -1 or is_joined(links, spots, at) }
}

proof fn link_is_joined(links: [Link], spots: [Spot], at: Int) {
  require are_joined(links, spots), 0 <= at < spots.size, spots[at].bucket != -1
  claim is_joined(links, spots, at) and 0 <= spots[at].bucket < ring_size
  claim links[at].next < links.size and links[at].previous < links.size
  claim spots[links[at].next].bucket == spots[at].bucket
    and spots[links[at].previous].bucket == spots[at].bucket
  claim links[links[at].next].previous == at and links[links[at].previous].next == at
}

pub proof fn node_fills_its_bucket(buckets: Buckets, node: Int) {
  spec bucket = buckets.bucket_of(node)

  require bucket != -1

  claim 0 <= node < buckets.capacity() and 0 <= bucket < ring_size and not buckets.is_empty(bucket)
}

spec fn without_bucket(spots: [Spot], bucket: Int) -> [Spot] {
  opaque

  claim result.size == spots.size and every at in 0..spots.size {
    result[at]
      == if at >= ring_size and spots[at].bucket == bucket {
        Spot { bucket: -1, height: 0 }
      } else {
        spots[at]
      }
  }

  range_list(0, spots.size).map(at => if at >= ring_size and spots[at].bucket == bucket {
    Spot { bucket: -1, height: 0 }
  } else {
    spots[at]
  })
}

spec fn with_next(links: [Link], at: Int, next: u32) -> [Link] {
  if 0 <= at < links.size { links.with_item_at(at, Link { ..links[at], next }) } else { links }
}

spec fn with_previous(links: [Link], at: Int, previous: u32) -> [Link] {
  if 0 <= at < links.size { links.with_item_at(at, Link { ..links[at], previous }) } else { links }
}

spec fn removed(links: [Link], at: Int) -> [Link] {
  require 0 <= at < links.size

  with_previous(
    with_next(links, links[at].previous, links[at].next),
    links[at].next,
    links[at].previous,
  )
}

proof fn removing_keeps_joins(links: [Link], spots: [Spot], at: Int) {
  spec (new_links, new_spots) =
    (removed(links, at), spots.with_item_at(at, Spot { bucket: -1, height: 0 }))
  spec (next, previous, bucket) = (links[at].next, links[at].previous, spots[at].bucket)

  require are_joined(links, spots), ring_size <= at < links.size, bucket != -1

  claim are_joined(new_links, new_spots)
  claim 0 <= bucket < ring_size
    and (previous == next) == (new_links[bucket].next == bucket)
    and (previous != next or next == bucket)
}
