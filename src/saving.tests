import vectors { vec3 }
import server/scenarios { check_all_or_nothing, read_file_bytes, run_command, write_file }
import ./mesh_file { Mesh }
import ./output { Model }
import ./plain { z_axis }
import ./rim { Rim }
import ./search { Cone }
import ./whole

// Saves a small model to `out`, from several cores at once. Exits with 1 if it reads back wrongly.
fn save_in_three_pieces() -> u8 {
  triangles = List.filled_by(5, i => plain.facing(plain.toward(20.0 * F64(i), 0.0), z_axis * 2.0))
  rim = Rim([vec3(0, 0, 0), vec3(3, 0, 0), vec3(0, 3, 0)], z_axis)
  surveyed = whole.surveyed(triangles, rim, Cone { axis: z_axis, max_tilt: 0.0 })
  (model, listed) = (Model(surveyed), Mesh.of(triangles))
  _ = save("out", model.size(), 200, (start, end) => { model.piece(start, end, listed) })

  in_one = model.piece(0, model.size(), listed)
  if io.read("out") == in_one.bytes() { 0 } else { 1 }
}

test "whatever fails, the file is the old one or all of the pieces" with scenarios {
  scenarios.run(() => save_in_three_pieces() catch _ { 3 }, autostart: false, () => {
    expect run_command("").exit_code == 0
    expect read_file_bytes("out") is some(bytes) and bytes.size > 400
    write_file("out", "an earlier model")
    check_all_or_nothing("")
  })
}
