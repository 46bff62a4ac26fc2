// Why the links keep each node in its own bucket, and lose none.
part of buckets

// Where a link is. Of two nodes in a bucket, the higher comes first.
spec data Spot { bucket: Int, height: Int }

// Whether no other bucket has become empty, or stopped being so.
pub spec fn Buckets.is_like(self, was: Buckets, changed: Int) -> Bool {
  @capacity() == was.capacity()
    and every other in 0..ring_size { other == changed or @is_empty(other) == was.is_empty(other) }
}

pub spec fn Buckets.has_moved(self, was: Buckets, node: Int, bucket: Int) -> Bool {
  every other in 0..@capacity() {
    @bucket_of(other) == if other == node { bucket } else { was.bucket_of(other) }
  }
}

// Whether b is a node that comes after a, in the same bucket.
spec fn is_after(spots: [Spot], a: Int, b: Int) -> Bool {
  0 <= a < spots.size
    and ring_size <= b < spots.size
    and spots[a].bucket == spots[b].bucket
    and (a < ring_size or spots[b].height < spots[a].height)
}

spec fn is_joined(links: [Link], spots: [Spot], at: Int) -> Bool {
  opaque
  if not (0 <= at < links.size and links.size == spots.size) { return false }
  (next, previous, bucket) = (links[at].next, links[at].previous, spots[at].bucket)
  0 <= bucket < ring_size
    and next < links.size
    and previous < links.size
    and spots[next].bucket == bucket
    and spots[previous].bucket == bucket
    and links[next].previous == at
    and links[previous].next == at
    and (next == bucket or is_after(spots, at, next))
    and every other in ring_size..spots.size {
      if is_after(spots, at, other) {
        next >= ring_size and (other == next or is_after(spots, next, other))
      }
    }
}

spec fn are_joined(links: [Link], spots: [Spot]) -> Bool {
  links.size == spots.size
    and ring_size <= links.size <= 1 << 32
    and (every bucket in 0..ring_size { spots[bucket].bucket == bucket })
    and all_joined(links, spots)
}

spec fn all_joined(links: [Link], spots: [Spot]) -> Bool {
  opaque
  every at in 0..spots.size { spots[at].bucket == -1 or is_joined(links, spots, at) }
}

proof fn link_is_joined(links: [Link], spots: [Spot], at: Int) {
  require are_joined(links, spots), 0 <= at < spots.size, spots[at].bucket != -1
  claim is_joined(links, spots, at) and 0 <= spots[at].bucket < ring_size
  claim links[at].next < links.size and links[at].previous < links.size
  claim spots[links[at].next].bucket == spots[at].bucket
    and spots[links[at].previous].bucket == spots[at].bucket
  claim links[links[at].next].previous == at and links[links[at].previous].next == at

  prove is_joined(links, spots, at)

  unfold is_joined(links, spots, at)
}

pub proof fn node_fills_its_bucket(buckets: Buckets, node: Int) {
  spec bucket = buckets.bucket_of(node)

  require bucket != -1

  claim 0 <= node < buckets.capacity() and 0 <= bucket < ring_size and not buckets.is_empty(bucket)

  link_is_joined(buckets.links, buckets.spots, node + ring_size)
  link_is_joined(buckets.links, buckets.spots, bucket)
  unfold is_joined(buckets.links, buckets.spots, bucket)
  prove is_after(buckets.spots, bucket, node + ring_size)
}

spec fn without_bucket(spots: [Spot], bucket: Int) -> [Spot] {
  opaque

  claim result.size == spots.size and every at in 0..spots.size {
    result[at]
      == if at >= ring_size and spots[at].bucket == bucket {
        Spot { bucket: -1, height: 0 }
      } else {
        spots[at]
      }
  }

  range_list(0, spots.size).map(at => if at >= ring_size and spots[at].bucket == bucket {
    Spot { bucket: -1, height: 0 }
  } else {
    spots[at]
  })
}

proof fn clearing_keeps_joins(links: [Link], spots: [Spot], bucket: Bucket) {
  spec (new_links, new_spots) =
    (links.with_item_at(bucket, empty_head(bucket)), without_bucket(spots, bucket))

  require are_joined(links, spots)

  claim are_joined(new_links, new_spots)

  prove every at in 0..spots.size {
    new_spots[at].bucket == -1 or is_joined(new_links, new_spots, at)
  } by {
    link_is_joined(links, spots, at)
    unfold is_joined(links, spots, at)
    unfold is_joined(new_links, new_spots, at)
  }
}

spec fn with_next(links: [Link], at: Int, next: u32) -> [Link] {
  if 0 <= at < links.size { links.with_item_at(at, Link { ..links[at], next }) } else { links }
}

spec fn with_previous(links: [Link], at: Int, previous: u32) -> [Link] {
  if 0 <= at < links.size { links.with_item_at(at, Link { ..links[at], previous }) } else { links }
}

spec fn pushed(links: [Link], at: u32, bucket: Bucket) -> [Link] {
  require at < links.size, bucket < links.size

  first = links[bucket].next
  with_next(
    with_previous(links.with_item_at(at, Link { next: first, previous: u32(bucket) }), first, at),
    bucket,
    at,
  )
}

spec fn removed(links: [Link], at: Int) -> [Link] {
  require 0 <= at < links.size

  with_previous(
    with_next(links, links[at].previous, links[at].next),
    links[at].next,
    links[at].previous,
  )
}

proof fn pushing_keeps_joins(links: [Link], spots: [Spot], at: u32, bucket: Bucket) {
  spec new_links = pushed(links, at, bucket)
  spec new_spots =
    spots.with_item_at(at, Spot { bucket, height: spots[links[bucket].next].height + 1 })

  require are_joined(links, spots), ring_size <= at < links.size, spots[at].bucket == -1
  require links[bucket].next < links.size

  claim are_joined(new_links, new_spots)

  first = links[bucket].next
  link_is_joined(links, spots, bucket)
  unfold is_joined(links, spots, bucket)
  prove every other in ring_size..spots.size {
    if spots[other].bucket == bucket {
      first >= ring_size
        and spots[other].height <= spots[first].height
        and (other == first or spots[other].height < spots[first].height)
    }
  } by {
    prove is_after(spots, bucket, other)
  }

  prove every i in 0..links.size {
    new_links[i].next == (if i == bucket { at } else if i == at { first } else { links[i].next })
      and new_links[i].previous
        == (if i == first { at } else if i == at { u32(bucket) } else { links[i].previous })
  }

  prove every i in 0..spots.size {
    new_spots[i].bucket == -1 or is_joined(new_links, new_spots, i)
  } by {
    unfold is_joined(new_links, new_spots, i)
    if i != at {
      link_is_joined(links, spots, i)
      unfold is_joined(links, spots, i)
    }

    cases i == at, i == bucket
  }
}

proof fn removing_keeps_joins(links: [Link], spots: [Spot], at: Int) {
  spec (new_links, new_spots) =
    (removed(links, at), spots.with_item_at(at, Spot { bucket: -1, height: 0 }))
  spec (next, previous, bucket) = (links[at].next, links[at].previous, spots[at].bucket)

  require are_joined(links, spots), ring_size <= at < links.size, bucket != -1

  claim are_joined(new_links, new_spots)
  claim 0 <= bucket < ring_size
    and (previous == next) == (new_links[bucket].next == bucket)
    and (previous != next or next == bucket)

  link_is_joined(links, spots, at)
  link_is_joined(links, spots, previous)
  link_is_joined(links, spots, bucket)
  unfold is_joined(links, spots, at)
  unfold is_joined(links, spots, previous)
  unfold is_joined(links, spots, bucket)
  prove is_after(spots, bucket, at)
    and is_after(spots, previous, at)
    and next != at
    and previous != at
  prove every i in 0..links.size {
    new_links[i].next == (if i == previous { next } else { links[i].next })
      and new_links[i].previous == (if i == next { previous } else { links[i].previous })
  }

  prove every i in 0..spots.size {
    new_spots[i].bucket == -1 or is_joined(new_links, new_spots, i)
  } by {
    link_is_joined(links, spots, i)
    unfold is_joined(links, spots, i)
    unfold is_joined(new_links, new_spots, i)
    cases i == previous
  }
}
