import sim
import vectors { vec3 }
import ./depths { Depths }
import ./plain { z_axis }
import ./rim { Rim }
import ./sample { Tooth }
import ./search { choose_direction, find_direction }
import ./whole

expect fixed(-1e-9, 2) == "0.00"
expect fixed(-0.26, 1) == "-0.3"

test "the model has every triangle, in order, in the color of its class and with any depth" {
  tooth = Tooth { detail: 32 }
  triangles = tooth.triangles()
  cone = Cone { axis: z_axis, max_tilt: 15.0 }
  var surveyed = whole.surveyed(triangles, Rim(tooth.rim(), z_axis), cone)
  (has_depths, face_size) = each((false, 13), (true, 17))
  mm = List.filled_by(triangles.size, i => F32(i % 7) / 8.0)
  if has_depths {
    surveyed.add_depths(Depths { allowance: whole.allowance(0.25), mm })
  }

  found = whole.classes(surveyed, triangles)

  // The pieces end inside the header, inside vertices and faces, and nowhere.
  (pieces, listed) = (Model(surveyed), Mesh.of(triangles))
  piece_size = each(199, 4096, pieces.size())
  var model = List<u8>(), parts = List<Totals>()
  for start in 0..pieces.size() by piece_size {
    end = min(start + piece_size, pieces.size())
    piece = pieces.piece(start, end, listed)
    model.extend(piece.bytes())
    parts.push(piece.totals)
  }

  var counts = [0; Class.all.size], areas = [0.0; Class.all.size]
  for i, class in found {
    counts[Int(class)] += 1
    areas[Int(class)] += triangles[i].area()
  }

  totals = Totals.sum(parts)
  for i, count in counts {
    expect totals.counts[i] == count and totals.areas[i].is_near(areas[i], 1e-10)
  }

  (header, some(body)) = model.cut_bytes("end_header\n") else panic("there's no header")
  expect header.contains("element vertex {3 * triangles.size}\n")
  expect header.contains("element face {triangles.size}\n")
  expect body.size == triangles.size * (3 * 15 + face_size)
  expect header.ends_with("vertex_indices\nproperty float quality\n") == has_depths
  for i, triangle in triangles {
    face = body[triangles.size * 45 + i * face_size..]
    if has_depths { expect face.load_le32(13) == mm[i].bits() }
    expect face[0] == 3
    for k, corner in [triangle.a, triangle.b, triangle.c] {
      vertex = body[Int(face.load_le32(1 + 4 * k)) * 15..]
      expect vertex[..12].load_le32s(F32.from_bits) == [corner.x, corner.y, corner.z]
      expect vertex[12..15] == found[i].rgb
    }
  }
}

test "the printed vector is the chosen one, and stays in the cone when that's on its edge" (
  axis_tilt: u8,
  bearing: u16,
) {
  axis = plain.toward(F64(axis_tilt), 200.0)
  max_tilt = sim.one_of([0.0, 1e-5, 5e-5, 1e-4, 0.5, 3.0, 15.0, 45.0, 90.0])
  wall = plain.facing(plain.toward(F64(axis_tilt) + 170.0, 200.0 + F64(bearing % 20)))
  search = find_direction(whole.surface([wall]), Cone { axis, max_tilt })
  expect plain.degrees_between(search.direction(), axis).is_near(max_tilt, 0.001)

  [x, y, z] = direction_text(search).split(',').filter_map(part => part.to_float())
    else panic("a vector has three numbers")
  expect plain.degrees_between(vec3(x, y, z), axis) <= max(max_tilt, 0.00005)
  expect (vec3(x, y, z) - search.direction()).length() < 2e-6
}

test "a preferred direction on the cone's edge is printed within it" (axis_tilt: u8, bearing: u8) {
  cone = Cone {
    axis: plain.toward(F64(axis_tilt), 200.0),
    max_tilt: sim.one_of([1e-4, 3.0, 45.0, 90.0]),
  }

  mine = cone.direction(Tilt { degrees: cone.max_tilt, bearing: F64(bearing) })
  search = choose_direction(whole.surface([plain.facing(mine)]), cone, mine)
  printed = Axis.read(direction_text(search)) else panic("it's a vector")
  expect plain.degrees_between(printed.unit, cone.axis) <= cone.max_tilt
  expect (printed.unit - mine).length() < 2e-6
}

expect is_permitted("0.052335,0,0.998630", Cone { axis: z_axis, max_tilt: 3.0 })
expect not is_permitted("0.052337,0,0.998630", Cone { axis: z_axis, max_tilt: 3.0 })
expect not is_permitted("0,0,-1", Cone { axis: z_axis, max_tilt: 90.0 })

test "the report's tilt is the chosen one, and never over the limit beside it" (thousandths: u16) {
  cone = Cone { axis: z_axis, max_tilt: F64(thousandths) / 1000.0 }
  wall = plain.facing(plain.toward(40.0, 0.0), cone.axis * 2.0)
  rim = Rim([vec3(3, 0, 0), vec3(0, 3, 0), vec3(-3, -3, 0)], cone.axis)
  surveyed = whole.surveyed([wall], rim, cone)
  line = report(surveyed, Totals {}).lines()[1].replace("°", "")
  [tilt, limit] = line.words().filter_map(word => word.to_float()) else panic("it has two numbers")
  expect limit == cone.max_tilt and tilt <= limit
  expect tilt.is_near(plain.degrees_between(surveyed.search.direction(), cone.axis), 0.01)
}
