// A slice of ice. It follows wholly from its core and its number, and can't be changed once it's
// cut, so each grain keeps one true axis.
import math { pi }
import random
import ./axis { Axis }
import ./core { Core }
import ./mosaic { Cell }

pub const grain_count = 90
const radius_in_mm = 45.0

pub type GrainNumber = Int where 1 <= it <= grain_count
pub type SliceNumber = Int where 1 <= it <= 999, "Choose a number from 1 to 999."

pub table SizeClass | label: Str {
  small             | "Small"
  medium            | "Medium"
  large             | "Large"
}

pub type Grain {
  pub readonly key number: GrainNumber,
  pub readonly axis: Axis,
  pub readonly cell: Cell,
  // In square millimeters.
  pub readonly area: F64,
  // How many of the slice's grains are smaller.
  pub readonly rank: Size,
}
  // The tilt test couldn't find the direction of a flatter one.
  claim @axis.lean <= 85

pub type Slice { pub readonly grains: List<Grain> }
  claim @grains.size == grain_count
  claim every i in 0..@grains.size { @grains[i].number == i + 1 }
  claim every grain in @grains {
    grain.rank == @grains.count(other => other.area < grain.area)
  }

pub fn Slice.new(core: Core, number: SliceNumber) -> Slice {
  claim never uses Random
  claim never uses Clock

  var rng = random.stream(number, Int(core))
  cells = mosaic.grow(grain_count, edit rng).sorted_by(cell => reading_order(cell))
  areas = cells.map(cell => cell.area() * radius_in_mm * radius_in_mm)
  stretch = rng.float() * 180.0
  var grains = List<Grain>()
  for i in 0..grain_count {
    invariant grains.size == i
    invariant every j in 0..i {
      grains[j].number == j + 1
        and identical(grains[j].area, areas[j])
        and grains[j].rank == areas.count(area => area < areas[j])
    }

    rank = areas.count(area => area < areas[i])
    axis = core.draw_axis(size_class(rank) == :large, stretch, edit rng)
    grains.push(Grain { number: i + 1, axis, cell: cells[i], area: areas[i], rank })
  }

  Slice { grains }
}

// Grains are numbered in rows, from the top left.
fn reading_order(cell: Cell) -> (Int, Int) {
  ((cell.center.y * -4.0).floor().to_int_clamped(), (cell.center.x * 1000.0).to_int_clamped())
}

pub fn Slice.grain(self, number: GrainNumber) -> read Grain {
  claim result.number == number

  @grains[number - 1]
}

// Each class holds a third of the grains.
fn size_class(rank: Size) -> SizeClass {
  match rank * 3 / grain_count {
    0 => :small
    1 => :medium
    else => :large
  }
}

pub fn Grain.size_class(self) -> SizeClass { size_class(@rank) }

// The width of a circle with the same area, in millimeters.
pub fn Grain.width(self) -> F64 { 2.0 * (@area / pi).sqrt() }
