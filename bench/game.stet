// A game's frames: doors open and shut, and then a crowd asks for routes.
//
// Each map has some huts, and a walled district in its bottom right quarter. The district's gate is
// open for one frame in eight.
import bitpaths { Area, Grid, Point, Side }
import random
import ./worlds { Request, Terrain }

const edits_per_frame = 20
const requests_per_frame = 500
const hut_side = 12
const hut_spacing = 100

pub data Edit { door: Area, is_shut: Bool }

// Doors that take turns at being shut, so that about as many are shut in every frame.
type Doors { open: List<Area> = [], shut: List<Area> = [] }

fn Doors.move_one(edit self, is_shut: Bool, edit rng: random.Rng) -> Edit {
  edit source = if is_shut { @open } else { @shut }
  door = source.swap_remove(rng.below(source.size))
  if is_shut { @shut.push(door) } else { @open.push(door) }
  Edit { door, is_shut }
}

pub type Game {
  pub grid: Grid,
  rng: random.Rng,
  gate: Area,
  hut_doors: Doors = Doors {},
  wall_doors: Doors = Doors {},  // Those between rooms, or the shortcuts in a maze.
  frame: Int = 0,
}

pub fn Game.new(terrain: Terrain, side: Side, seed: Int) -> Game {
  var rng = random.new(seed)
  grid = worlds.build(terrain, side, edit rng)
  var game = Game { grid, rng, gate: Area { x: side * 3 / 4 + 1, y: side / 2, width: 6 } }
  game.build_huts()
  game.build_district()
  if terrain is :rooms { game.add_wall_doors(32) }
  if terrain is :maze { game.add_wall_doors(80) }
  for _ in 0..game.hut_doors.open.size / 2 {
    game.grid.block(game.hut_doors.move_one(true, edit game.rng).door)
  }

  for _ in 0..game.wall_doors.open.size / 2 {
    game.grid.block(game.wall_doors.move_one(true, edit game.rng).door)
  }

  game
}

// Each hut stands in a clearing, and has its door in its top wall.
fn Game.build_huts(edit self) {
  for y in 40..@grid.height - 40 by hut_spacing {
    for x in 40..@grid.width - 40 by hut_spacing {
      @grid.open(Area { x: x - 3, y: y - 3, width: hut_side + 6, height: hut_side + 6 })
      @grid.block(Area { x, y, width: hut_side, height: hut_side })
      @grid.open(Area { x: x + 1, y: y + 1, width: hut_side - 2, height: hut_side - 2 })
      door = Area { x: x + 1, y, width: @rng.between(1, 6) }
      @grid.open(door)
      @hut_doors.open.push(door)
    }
  }
}

// A lane runs inside the wall, to join the passages that the wall cuts.
fn Game.build_district(edit self) {
  half = @grid.width / 2
  @grid.open(Area { x: half, y: half, width: half, height: 5 })
  @grid.open(Area { x: half, y: half, width: 5, height: half })
  @grid.open(Area { ..@gate, y: half - 7, height: 7 })
  @grid.block(Area { x: half, y: half, width: half })
  @grid.block(Area { x: half, y: half, height: half })
}

fn Game.add_wall_doors(edit self, spacing: Int) {
  for y in spacing..@grid.height by spacing {
    if y == @gate.y { continue }
    for x in 0..@grid.width - 8 by spacing {
      door = Area { x: x + 1, y, width: @rng.between(1, 6) }
      if every i in 0..door.width { @grid.is_blocked(Point { x: door.x + i, y }) } {
        if @hut_at(Point { x: door.x, y }) is not none { continue }
        @grid.open(door)
        @wall_doors.open.push(door)
      }
    }
  }
}

fn Game.is_gate_shut(self) -> Bool { @frame % 8 != 7 }

// Starts the next frame. The caller makes these edits, and then asks for the frame's requests.
pub fn Game.next_edits(edit self) -> List<Edit> {
  was_gate_shut = @is_gate_shut()
  @frame += 1
  var edits = List<Edit>()
  for i in 0..edits_per_frame {
    edit doors = if i % 4 < 2 and @wall_doors.open.size > 1 { @wall_doors } else { @hut_doors }
    edits.push(doors.move_one(i % 2 == 0, edit @rng))
  }

  if @is_gate_shut() != was_gate_shut { edits.push(Edit { door: @gate, is_shut: @is_gate_shut() }) }
  edits
}

// One request in 100 is for a shut hut, and one is for the far side of the district's wall. No
// other is cut off by those doors. One goal in five is anywhere, and the rest are within 64 cells.
pub fn Game.requests(edit self) -> List<Request> {
  var found = List<Request>()
  while found.size < requests_per_frame {
    number = found.size
    unit_size = 1 + number % worlds.max_unit_size
    (wants_shut_hut, wants_crossing) = (number % 100 == 0, number % 100 == 50)
    start = @any_cell()
    goal = if wants_shut_hut {
      door = @hut_doors.shut[@rng.below(@hut_doors.shut.size)]
      Point { x: door.x + @rng.below(8), y: door.y + 1 + @rng.below(8) }
    } else if number % 5 == 0 {
      @any_cell()
    } else {
      Point { x: start.x + @rng.between(-64, 64), y: start.y + @rng.between(-64, 64) }
    }

    if not @grid.fits(start, unit_size) or not @grid.fits(goal, unit_size) { continue }
    if @is_in_shut_hut(start) or @is_in_shut_hut(goal) != wants_shut_hut { continue }
    is_crossing = @is_in_district(start) != @is_in_district(goal)
    if is_crossing != wants_crossing and @is_gate_shut() { continue }
    found.push(Request { start, goal, unit_size })
  }

  found
}

fn Game.any_cell(edit self) -> Point {
  Point { x: @rng.below(@grid.width), y: @rng.below(@grid.height) }
}

pub fn Game.is_in_district(self, cell: Point) -> Bool { min(cell.x, cell.y) >= @grid.width / 2 }

pub fn Game.huts(self) -> List<Area> {
  doors = @hut_doors.open + @hut_doors.shut
  doors.map(door => Area { x: door.x - 1, y: door.y, width: hut_side, height: hut_side })
}

// The top left cell of the hut that covers this cell.
pub fn Game.hut_at(self, cell: Point) -> Point? {
  (across, down) = ((cell.x - 40).floor_mod(hut_spacing), (cell.y - 40).floor_mod(hut_spacing))
  if max(across, down) < hut_side { Point { x: cell.x - across, y: cell.y - down } } else { none }
}

pub fn Game.is_in_shut_hut(self, cell: Point) -> Bool {
  hut = @hut_at(cell) else return false
  @grid.is_blocked(Point { x: hut.x + 1, y: hut.y })
}
