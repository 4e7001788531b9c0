// The tooth's axis, or a preferred direction, as the designer types it.
import vectors { vec3 }
import ./mesh { Vector }

pub type Axis { pub readonly unit: Vector }

pub const z_axis = Axis { unit: vec3(0.0, 0.0, 1.0) }

pub Axis is Shown {
  fn text(self) -> Text { "{@unit.x},{@unit.y},{@unit.z}" }
}

pub Axis is FromText {
  misfit = "has to be three numbers that aren't all zero, such as 0,0,-1"

  fn read(text: Str) -> Axis? {
    [x, y, z] = text.split(',').map(part => part.trim()) else return none
    given = vec3(try x.to_float(), try y.to_float(), try z.to_float())

    // Scaling first keeps the squares of very large or small numbers in range.
    Axis { unit: try (given / given.max_abs_component()).normalize() }
  }
}

expect Axis.read("0, 0, -2")?.unit == vec3(0.0, 0.0, -1.0)
expect Axis.read("1e-200,0,0")?.unit == vec3(1.0, 0.0, 0.0)

test "an axis needs three finite numbers and a length" {
  expect Axis.read(each("", "0,0,0", "0,1", "0,0,1,0", "x,y,z", "1e999,0,0", "nan,0,1")) is none
}
