import ./lathe
import ./mesh_file { Mesh }
import ./plain { z_axis }

test "a layer is hidden where another is over it, unless that's high over the rim" {
  // The second is a ring, and the last is over the rim's headroom.
  layers = [
    lathe.square_root(),
    lathe.square_tube([(4, 0), (3, each(-1.0, 0.9))]),
    lathe.flipped(lathe.quad(lathe.square(1, -2))),
    lathe.quad(lathe.square(9, 1.1)),
  ]
  owners = List.filled_by(layers.size, at => layers[at].map(_ => at)).join([])
  welded = Welded.of(Mesh.of(layers.join([])))
  found = visibilities(welded, Rim(lathe.square(4, 0), z_axis), i => owners[i])
  expect found.size == 3
  for layer, (open, hidden) in [(32.0, 32.0), (28.0, 0.0), (4.0, 0.0)] {
    expect (64.0 * found[layer].open - open).abs() < 0.5
    expect (64.0 * found[layer].hidden - hidden).abs() < 0.5
  }
}
