// Finds out whether two cells are joined at all, by following walls.
//
// A search that's cut off from its goal covers all the ground that it can reach before it gives up.
// A scout only goes round the edge of that ground, and needs no memory. It heads straight for its
// target, and when it meets a wall, it follows that until it's nearer than it has been yet. If
// there's any way past, the wall's edge crosses the straight line again farther on. So a whole lap
// with no nearer cell shows that there's none.
//
// It only takes straight steps, since a diagonal step needs room for those too.
import ./geometry { Point }
import ./layer { Layer }
import ./lines { Lines }

pub type Verdict = joined | cut_off | unknown

// An open cell, and a step of 1 or -1 from it along its row or column. If there's a wall beside it,
// that's in the line `line + side`.
type Stance { is_on_column: Bool, along: Int, line: Int, step: Int, side: Int }

fn Stance.lines(self, layer: Layer) -> read Lines {
  if @is_on_column { layer.columns } else { layer.rows }
}

// Turns a cell of the map into one of this stance's lines, or back.
fn Stance.view(self, cell: Point) -> Point {
  if @is_on_column { Point { x: cell.y, y: cell.x } } else { cell }
}

// Goes `distance` cells ahead to a corner, and turns so as to keep the wall at its side. It turns
// away from a wall that's in that cell, and otherwise round the one that has just ended.
inline fn Stance.turned(self, distance: Int, is_wall: Bool) -> Stance {
  turn = 1 - 2 * Int(is_wall)
  Stance {
    is_on_column: not @is_on_column,
    along: @line + @side * Int(not is_wall),
    line: @along + @step * (distance - Int(is_wall)),
    step: @side * turn,
    side: -@step * turn,
  }
}

pub type Scout {
  pub readonly verdict: Verdict = :unknown,
  target: Point,
  stance: Stance = Stance { is_on_column: false, along: 0, line: 0, step: 0, side: 0 },
  first_corner: Stance? = none,  // A lap of this wall ends here.
  nearest: Int = 0,  // How many straight steps from the target it was when it met this wall.
}

// Both cells have to be open.
pub fn Scout.new(layer: Layer, start: Point, target: Point) -> Scout {
  var scout = Scout { target }
  scout.head_for_target(layer, start)
  scout
}

// Goes along a row and then a column, as far as the first wall.
fn Scout.head_for_target(edit self, layer: Layer, start: Point) {
  (across, down) = (@target.x - start.x, @target.y - start.y)
  legs = [
    Stance { is_on_column: false, along: start.x, line: start.y, step: across.sign(), side: 0 },
    Stance { is_on_column: true, along: start.y, line: @target.x, step: down.sign(), side: 0 },
  ]

  @nearest = across.abs() + down.abs()
  for leg in legs {
    if leg.step == 0 { continue }
    length = (leg.view(@target).x - leg.along).abs()
    distance = leg.lines(layer).distance_to_wall(leg.along, leg.line, leg.step)
    @nearest -= min(length, distance - 1)
    if distance <= length {
      @stance = Stance { ..leg, side: 1 }.turned(distance, true)
      @first_corner = none
      return
    }
  }

  @verdict = :joined
}

// Turns up to `count` more corners.
pub fn Scout.advance(edit self, layer: Layer, count: Size) {
  for _ in 0..count {
    if @verdict is not :unknown { return }
    here = @stance
    corner = here.lines(layer).follow_wall(here.along, here.line, here.step, here.side)
    @stance = here.turned(corner.distance, corner.is_wall)

    target = here.view(@target)
    closest = target.x.clamp(min(here.along, @stance.line), max(here.along, @stance.line))
    if (target.x - closest).abs() + (target.y - here.line).abs() < @nearest {
      @head_for_target(layer, here.view(Point { x: closest, y: here.line }))
    } else if @first_corner is none {
      @first_corner = @stance
    } else if @first_corner == @stance {
      @verdict = :cut_off
    }
  }
}
