import random
import ../tests/plain { PlainMap }
import ./geometry { Area }
import ./lines { Stop }

fn scan_by_cells(plain: PlainMap, start_x: Int, y: Int, step: Int) -> Stop {
  var distance = 1
  loop {
    x = start_x + distance * step
    if plain.is_blocked(x, y) { return Stop { distance, is_wall: true } }
    for beside in [y - 1, y + 1] {
      if plain.is_blocked(x - step, beside) and not plain.is_blocked(x, beside) {
        return Stop { distance, is_wall: false }
      }
    }

    distance += 1
  }
}

fn expect_same_scans(lines: Lines, plain: PlainMap) {
  for y in 0..plain.height {
    for x in 0..plain.width {
      if plain.is_blocked(x, y) { continue }
      for (dx, dy) in [(-1, -1), (-1, 1), (1, -1), (1, 1)] {
        expect_same_fan(lines, plain, Ray { x, y, dx, dy })
      }
    }
  }
}

fn expect_same_fan(lines: Lines, plain: PlainMap, ray: Ray) {
  Ray { x, y, dx, dy, .. } = ray
  var clear = 0
  while clear < lanes and plain.can_step(x + clear * dx, y + clear * dy, dx, dy, 1) { clear += 1 }
  expect ray.clear_steps(lines) == clear

  count = min(clear + 1, lanes)
  var allowance = Allowance { left: 0 }
  stops = ray.scan(lines, count, x, y, edit allowance)
  for k in 0..count {
    expected = scan_by_cells(plain, x + k * dx, y + k * dy, dx)
    if stops[k] == 0 {
      // The scan has skipped to the end of its line, so all the rest of that has to be a wall.
      wall = x + (k + expected.distance) * dx
      expect expected.is_wall
      expect every i in 0..plain.width { (i - wall) * dx < 0 or plain.is_blocked(i, y + k * dy) }
    } else {
      distance = Int(stops[k] >> turns_width) - k
      expect Stop { distance, is_wall: turns_at(u32(stops[k])) == 0 } == expected
    }
  }
}

test "a long scan skips open ground, but no wall" {
  length = each(4_096, 4_097, 8_300)
  var lines = Lines.new(length, 2), plain = PlainMap.new(length, 2)
  area = each(
    Area { x: 0, y: 0, width: 64 },
    Area { x: 4_032, y: 0, width: 64 },
    Area { x: length - 64, y: 0, width: 64 },
    Area { x: length - 3, y: 0, width: 3 },
    Area { x: length - 3, y: 0 },
  )
  lines.fill(area, true)
  plain.fill(area.x, 0, area.width, 1, true)
  for x in [0, 65, 4_000, 4_095, length - 1] {
    for dx in [-1, 1] { expect_same_fan(lines, plain, Ray { x, y: 1, dx, dy: -1 }) }
  }
}

test "a scan stops where one that goes cell by cell does, as one block moves about" {
  length = each(1, 63, 64, 65, 128, 130)
  var lines = Lines.new(length, 3), plain = PlainMap.new(length, 3)
  for y in 0..3 {
    for x in [0, 1, 62, 63, 64, 65, 127, 128, 129].filter(column => column < length) {
      for is_blocked in [true, false] {
        lines.fill(Area { x, y }, is_blocked)
        plain.fill(x, y, 1, 1, is_blocked)
        expect_same_scans(lines, plain)
      }
    }
  }
}

test "a scan stops where one that goes cell by cell does, among many walls" {
  var rng = random.new(1)
  var lines = Lines.new(200, 12), plain = PlainMap.new(200, 12)
  for _ in 0..60 {
    width = 1 + rng.below(if rng.chance(0.2) { 150 } else { 4 })
    area = Area { x: rng.below(201 - width), y: rng.below(11), width, height: 1 + rng.below(2) }
    is_blocked = rng.chance(0.6)
    lines.fill(area, is_blocked)
    plain.fill(area.x, area.y, area.width, area.height, is_blocked)
    expect_same_scans(lines, plain)
  }
}

test "lines that are derived after an edit scan as a wider unit's map would" {
  var narrow = Lines.new(130, 6), wide = Lines.new(130, 6), plain = PlainMap.new(130, 6)
  wide.derive(narrow, Area { x: 0, y: 0, width: 130, height: 6 })
  area = Area { x: each(0, 1, 62, 63, 64, 65, 66, 128, 129), y: each(0..6) }
  for is_blocked in [true, false] {
    narrow.fill(area, is_blocked)
    plain.fill(area.x, area.y, 1, 1, is_blocked)
    wide.derive(narrow, area.reached_by(2))

    var plain_wide = PlainMap.new(130, 6)
    for y in 0..6 {
      for x in 0..130 { plain_wide.fill(x, y, 1, 1, not plain.fits(x, y, 2)) }
    }

    expect_same_scans(wide, plain_wide)
  }
}
