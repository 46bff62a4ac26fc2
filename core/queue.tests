// A priority is given as a rise above the last one that was popped. These fall on both sides of a
// word of buckets, and of the whole ring.
const rises = [0, 1, 63, 64, 65, 1_000, 4_032, 4_095, 4_096, 4_097, 8_191, 8_192, 100_000]

type Rise = Int where 0 <= it < rises.size
type NodeNumber = u32 where it < 8
type Step = put(NodeNumber, Rise) | pop | reset(u16)

fn expect_lowest_popped(edit queue: Queue, edit waiting: Map<u32, Int>) -> Int? {
  lowest = waiting.values().min()
  expect queue.pop().map(node => waiting.swap_remove(node) else -1) == lowest
  lowest
}

test "nodes come out once each, in order of their latest priorities" (steps: List<Step>) {
  var queue = Queue.new(8), waiting = Map<u32, Int>(), lowest = 0
  for step in steps {
    match step {
      :put(node, rise) => {
        if waiting.has(node) { queue.remove(node) }
        queue.push(node, lowest + rises[rise])
        waiting[node] = lowest + rises[rise]
      }
      :pop => lowest = expect_lowest_popped(edit queue, edit waiting) else lowest
      :reset(start) => {
        queue.reset(start)
        waiting.clear()
        lowest = start
      }
    }
  }

  for _ in 0..=waiting.size { _ = expect_lowest_popped(edit queue, edit waiting) }
}

test "the newest of equal nodes comes out first" {
  var queue = Queue.new(3)
  for node in 0..3 { queue.push(u32(node), 7) }
  expect [queue.pop(), queue.pop(), queue.pop(), queue.pop()] == [2, 1, 0, none]
}
