// What each triangle is to the crown, and the color that shows it.

// A surface that leans more than this, in degrees, bears the crown and is no longer a wall.
const steepest_top = 45.0

// Rounding in a mesh file tips a parallel wall by up to about this, in degrees, either way.
const parallel_tolerance = 0.01

pub type MaxTaper = F64 where 0.0 <= it <= steepest_top, "has to be from 0 to 45 degrees"

pub table Class   | label: Str        | color: Str | rgb: [u8; 3] {
  overhang        | "Overhang"        | "red"      | [215, 40, 40]
  slight_overhang | "Slight overhang" | "pink"     | [245, 170, 190]
  in_shadow       | "In shadow"       | "purple"   | [140, 70, 180]
  good_wall       | "Good wall"       | "blue"     | [110, 175, 220]
  tapered_wall    | "Too much taper"  | "yellow"   | [250, 195, 40]
  top             | "Top or shoulder" | "ivory"    | [240, 235, 220]
  no_area         | "No area"         | "black"    | [0, 0, 0]
  gray            | "Below the rim"   | "gray"     | [130, 130, 130]
}

pub fn class_of_lean(lean: F64, max_taper: MaxTaper) -> Class {
  // Every lean is in exactly one of these ranges.
  claim if not lean.is_nan() {
    (result == :overhang) == (lean < -0.01)
      and (result == :good_wall) == (-0.01 <= lean <= max_taper)
      and (result == :tapered_wall) == (max_taper < lean <= 45.0)
      and (result == :top) == (45.0 < lean)
  }

  // Nothing is shown as safe unless it's known to let the crown pass.
  claim result == :overhang or lean >= -0.01
  claim result != :gray and result != :no_area

  if lean > steepest_top { return :top }
  if lean > max_taper { return :tapered_wall }
  if lean >= -parallel_tolerance { :good_wall } else { :overhang }
}

// Whether it's only given where depths are measured.
pub inline fn Class.needs_depth(self) -> Bool { self is :slight_overhang | :in_shadow }

// What becomes of a class, once it's known whether the triangle is deeper than the allowance.
pub table with_depth(class: Class, is_deep: Bool) -> Class {
  :no_area or :gray | _     => class
  :overhang         | true  => :overhang
  :overhang         | false => :slight_overhang
  _                 | true  => :in_shadow
  _                 | false => class
}

// A class's position in `Class.all`. Choosing among numbers vectorizes, and among cases doesn't.
pub type Position = u32 where it < 8

pub inline fn position_of(is_gray: Bool, area: F64, lean: F64, max_taper: MaxTaper) -> Position {
  // Only a triangle that's gray, or has no area, is left unjudged.
  claim (Int(result) == Int(Class.gray)) == is_gray
  claim if not is_gray {
    Int(result) == Int(if area > 0.0 { class_of_lean(lean, max_taper) } else { Class.no_area })
  }

  steep = if lean >= -parallel_tolerance {
    u32(Int(Class.good_wall))
  } else {
    u32(Int(Class.overhang))
  }

  wall = if lean > max_taper { u32(Int(Class.tapered_wall)) } else { steep }
  judged = if lean > steepest_top { u32(Int(Class.top)) } else { wall }
  unless_gray = if area > 0.0 { judged } else { u32(Int(Class.no_area)) }
  if is_gray { u32(Int(Class.gray)) } else { unless_gray }
}

expect class_of_lean(-0.011, 10.0) == :overhang
expect class_of_lean(-0.0001, 10.0) == :good_wall
expect class_of_lean(10.0, 10.0) == :good_wall
expect class_of_lean(10.001, 10.0) == :tapered_wall
expect class_of_lean(45.001, 45.0) == :top

test "each class has a color of its own" {
  expect Set.of(Class.all.map(class => class.rgb)).size == Class.all.size
}
