// What a survey gives the designer: a colored model, and a few lines of text.
part proofs/counts

import masks
import ./axis { Axis }
import ./batch { Batch, batch_size, lanes }
import ./classes { Class }
import ./mesh { Triangle, Vector }
import ./mesh_file { Mesh }
import ./search { Cone, Preference, Search, Tilt }
import ./sides { Sides }
import ./survey { Survey, ClassedBundle }
import ./undercuts { Seating, Undercut }

const most_listed = 5

const vertex_size = 15
const triangle_size = 3 * vertex_size
const corners_size = 13
const depth_size = 4

// Rounding a unit vector to six decimals turns it by less than this, in degrees.
const most_rounding = 0.00005

// Whole bundles are written, so a piece of the model has this much room to spill over at each end.
const spill = (lanes + 2) * triangle_size

// How many triangles each class has, and their area.
pub type Totals {
  counts: [Size; Class.all.size] = [0; Class.all.size],
  areas: [F64; Class.all.size] = [0.0; Class.all.size],
}

pub fn Totals.sum(parts: [Totals]) -> Totals {
  var sum = Totals {}
  for part in parts {
    for i in 0..Class.all.size {
      sum.counts[i] += part.counts[i]
      sum.areas[i] += part.areas[i]
    }
  }

  sum
}

// Rounding first keeps a tiny negative number from printing as -0.000.
fn fixed(number: F64, places: Int) -> Text {
  require 0 <= places <= 15

  (number.round_to(places) + 0.0).to_fixed(places)
}

// Whether the text, read back, is within the permitted tilt. A cone that's narrower than rounding
// may have no direction that six decimals can spell.
pub fn is_permitted(text: Str, cone: Cone) -> Bool {
  printed = Axis.read(text) else return false
  degrees = printed.unit.cross(cone.axis).length().atan2(printed.unit.dot(cone.axis)).to_degrees()
  degrees <= cone.max_tilt or degrees <= 0.00005
}

fn vector_text(vector: Vector, places: Int = 6) -> Text {
  "{fixed(vector.x, places)},{fixed(vector.y, places)},{fixed(vector.z, places)}"
}

// Rounding could take a direction on the cone's edge outside it, and then it's moved in a little.
fn direction_text(search: Search) -> Text {
  claim is_permitted(result, search.cone)

  nearest = vector_text(search.direction())
  if is_permitted(nearest, search.cone) { return nearest }

  tilt = search.best.tilt
  less = Tilt { ..tilt, degrees: max(tilt.degrees - most_rounding, 0.0) }
  inner = vector_text(search.cone.direction(less))
  if not is_permitted(inner, search.cone) { panic("a permitted tilt gives a permitted direction") }
  inner
}

pub fn report(survey: Survey, totals: Totals) -> Text {
  claim any direction_text(_) returned printed {
    is_permitted(printed, survey.search.cone) and result.starts_with("Direction   {printed}\n")
  }

  "Direction   {direction_text(survey.search)}\n" + figures(survey, totals)
}

// Rounds down where the nearest hundredth would be over the permitted tilt.
fn tilt_text(search: Search) -> Text {
  nearest = search.best.tilt.degrees.round_to(2)
  fixed(if nearest > search.cone.max_tilt { nearest - 0.01 } else { nearest }, 2)
}

fn outcome_text(preference: Preference) -> Text {
  match preference.outcome {
    :taken => "taken"
    :more_overhang | :too_tilted =>
      "not taken, overhang {fixed(preference.trial.fit.overhang, 3)} mm²·°"
  }
}

fn figures(survey: Survey, totals: Totals) -> Text {
  search = survey.search
  fit = search.best.fit
  var text = """
    Tilt        {tilt_text(search)}° of {search.cone.max_tilt}° permitted
    Overhang    {fixed(fit.overhang, 3)} mm²·° ({fixed(search.tried[0].fit.overhang, 3)} with no tilt)
    Least lean  {fixed(fit.least_lean, 2)}°
    Tried       {search.tried.size.with_noun("direction", "directions")}

    """

  if search.preference is some(preference) { text.add("Preferred   {outcome_text(preference)}\n") }

  text.add("\nClass            Color    Triangles         mm²\n")
  for i, class in Class.all {
    if class.needs_depth() and survey.depths is none { continue }
    count = totals.counts[i].with_commas().pad_start(11)
    text.add("{class.label.pad_end(16)} {class.color.pad_end(6)} {count} ")
    text.add("{fixed(totals.areas[i], 2).pad_start(11)}\n")
  }

  text
}

// What follows the table, if there's an allowance.
pub fn seating_text(seating: Seating) -> Text {
  var text = "\nDeepest     {fixed(seating.deepest, 2)} mm\n"
  text.add("Undercuts   {seating.undercuts.size.with_commas()}\n")
  for undercut in seating.undercuts.first_items(most_listed) {
    Undercut { depth, area, from_rim, place, .. } = undercut
    text.add("  {fixed(depth, 2)} mm deep, {fixed(area, 2)} mm², {fixed(from_rim, 2)} mm from ")
    text.add("the rim, at {vector_text(place, 2)}\n")
  }

  doubt = if seating.is_sure { "" } else { " (unsure)" }
  text + "Verdict     {seating.verdict().text}{doubt}\n"
}

const went_by_height = "the rim doesn't part the surface, so everything went by height"
const height_advice = "Check for a fused neighbor, or triangles that aren't joined."

// Why a mesh gets no answer.
pub table Problem  | message: Str {
  nothing_to_judge | "the mesh has no surface above the rim"
  inside_out       | "the triangles above the rim face into the tooth, so flip the mesh's normals"
}

pub fn refusal(problem: Problem, sides: Sides) -> Text {
  if sides.is_parted { return problem.message }
  "{problem.message}. But {went_by_height}, which may be the cause. {height_advice}"
}

pub fn warnings(survey: Survey, sides: Sides) -> List<Text> {
  var texts = List<Text>()
  if not sides.is_parted {
    texts.push(
      "{went_by_height}, and an overhang that's lower than the rim is gray. {height_advice}"
    )
  }

  if sides.flipped_edges > 0 {
    edges = sides.flipped_edges.with_noun("edge", "edges")
    texts.push(
      "triangles are flipped against their neighbors along {edges}, so an overhang may be shown "
        + "as a wall. Repair the mesh's normals."
    )
  }

  if survey.stray_area != 0.0 {
    texts.push(
      "{fixed(survey.stray_area, 2)} mm² of the surface above the rim is far outside it, and was counted. "
        + "Trim off other teeth and gum, and check that the rim belongs to this mesh."
    )
  }

  if survey.search.preference is some(Preference { trial, outcome: :too_tilted }) {
    texts.push(too_tilted_text(trial.tilt, survey.search.cone))
  }

  texts
}

// Rounds up where the nearest hundredth would look permitted.
fn too_tilted_text(tilt: Tilt, cone: Cone) -> Text {
  nearest = tilt.degrees.round_to(2)
  degrees = fixed(if nearest <= cone.max_tilt { nearest + 0.01 } else { nearest }, 2)
  "the preferred direction has no more overhang, but wasn't taken because it's tilted {degrees}°, "
    + "and --max-tilt permits {cone.max_tilt}°."
}

fn model_header(survey: Survey) -> Text {
  size = survey.mesh_size
  quality = if survey.depths is none { "" } else { "\nproperty float quality" }
  """
    ply
    format binary_little_endian 1.0
    comment crownseat direction {direction_text(survey.search)}
    element vertex {3 * size}
    property float x
    property float y
    property float z
    property uchar red
    property uchar green
    property uchar blue
    element face {size}
    property list uchar uint vertex_indices{quality}
    end_header

    """
}

// A binary PLY file, whose pieces can be made in any order. Many viewers only show the colors of
// vertices, so each triangle has three of its own, and the colors stay crisp.
pub type Model { survey: read Survey, header: Text }

pub fn Model.new(survey: Survey) -> Model { Model { survey, header: model_header(survey) } }

inline fn face_size_of(survey: Survey) -> Size {
  if survey.depths is none { corners_size } else { corners_size + depth_size }
}

pub fn Model.size(self) -> Size {
  @header.size + @survey.mesh_size * (triangle_size + face_size_of(@survey))
}

// Returns how many of the mesh's records begin in the first `bytes` bytes of their section.
fn Model.begun_in(self, bytes: Int, record_size: Size) -> Size {
  bytes.ceil_div(record_size).clamp(0, @survey.mesh_size)
}

// Some bytes of the model, and the totals of the triangles that begin in them.
pub type Piece { buffer: List<u8>, pub readonly totals: Totals }

pub fn Piece.bytes(self) -> [u8] { @buffer[spill..@buffer.size - spill] }

// Returns how many of the triangles from `from` up to `to` have the class at this position.
spec fn count_in_class(survey: Survey, all: [Triangle], from: Int, to: Int, class: Int) -> Int {
  range_list(from, to)
    .count(i => all.get(i) is some(triangle) and Int(survey.class_of(i, triangle)) == class)
}

pub fn Model.piece(self, start: Size, end: Size, tooth: Mesh) -> Piece {
  require start <= end <= @size()

  // Each triangle that begins in the piece is counted once, in its own class.
  claim every all: List<Triangle> {
    if succeeds and tooth.holds(all) {
      from = @begun_in(start - @header.size, triangle_size)
      to = @begun_in(end - @header.size, triangle_size)
      every class in 0..Class.all.size {
        result.totals.counts[class] == count_in_class(@survey, all, from, to, class)
      }
    }
  }

  var buffer = List<u8>.filled(end - start + 2 * spill, 0), totals = Totals {}
  origin = start - spill
  if start < @header.size {
    head = @header.bytes[start..min(end, @header.size)]
    buffer[spill..][..head.size].copy_from(head)
  }

  vertices_at = @header.size
  faces_at = vertices_at + @survey.mesh_size * triangle_size
  if start < faces_at {
    own = @begun_in(start - vertices_at, triangle_size)
    last = @begun_in(end - vertices_at, triangle_size)
    var first = max(own - 1, 0) / lanes * lanes
    while first < last {
      invariant every all: List<Triangle> {
        if tooth.holds(all) {
          every class in 0..Class.all.size {
            totals.counts[class] == count_in_class(@survey, all, own, first, class)
          }
        }
      }

      size = min(batch_size, last - first)
      triangles = tooth.batch(first, size)
      classed = @survey.judge(first, triangles)
      put_vertices(edit buffer[vertices_at + first * triangle_size - origin..], triangles, classed)
      prove every all: List<Triangle> {
        if tooth.holds(all) { are_counts_of(classed, @survey, all, own, first, size) }
      } by {
        counted_classes(classed, @survey, all, triangles, own, first, size)
      }

      totals.add(classed, max(own - first, 0), size)
      first += size
    }
  }

  if end > faces_at {
    face_size = face_size_of(@survey)
    first = max(@begun_in(start - faces_at, face_size) - 1, 0)
    last = @begun_in(end - faces_at, face_size)
    put_faces(
      edit buffer[faces_at + first * face_size - origin..][..(last - first) * face_size],
      first,
      @survey,
    )
  }

  Piece { buffer, totals }
}

// Adds the triangles from `from` up to `to`.
simd fn Totals.add(edit self, classed: [ClassedBundle], from: Size, to: Size) {
  claim every class in 0..Class.all.size {
    @counts[class]
      == (old @counts)[class] + count_classed(classed, from, min(to, classed.size * lanes), class)
  }

  for class in 0..Class.all.size {
    var areas = [0.0; lanes], count = 0
    for b, bundle in classed {
      invariant count == count_classed(classed, from, min(to, b * lanes), class)

      found = masks.bitmask_x16(k => bundle.class[k] == u32(class))
        & batch.lanes_before(to - b * lanes)
        & ~batch.lanes_before(from - b * lanes)
      for k in 0..lanes {
        areas[k] += if (found >> k) & 1 == 1 { bundle.area[k] } else { 0.0 }
      }

      proof counted_lanes(classed, from, to, class, b, found, lanes)
      count += found.count_ones()
    }

    @counts[class] += count
    for area in areas { @areas[class] += area }
  }
}

// Each class's color as a word. The table has the size of a vector, so that a shuffle can read it.
const colors = color_words()

fn color_words() -> [u32; 8] {
  var words = [u32(0); 8]
  for i, class in Class.all { words[i] = concat([class.rgb, [0]]).load_le32(0) }
  words
}

// Each triangle is stored as a whole row, and whatever comes next overwrites the end of that.
simd fn put_vertices(edit out: [u8], triangles: Batch, classed: [ClassedBundle]) {
  for b, bundle in triangles.bundles {
    // A triangle's 45 bytes are its first 12 words. Each color moves what follows it back a byte.
    var words = [[u32(0); lanes]; lanes]
    for k in 0..lanes {
      color = colors[classed[b].class[k]]
      for corner in 0..3 {
        for axis in 0..3 {
          words[4 * corner + axis][k] = bundle.rows[3 * corner + axis][k].bits()
        }

        words[4 * corner + 3][k] = color
      }
    }

    var packed = copy words
    for k in 0..lanes {
      packed[3][k] = words[3][k] | (words[4][k] <<% 24)
      for w in 4..7 { packed[w][k] = (words[w][k] >> 8) | (words[w + 1][k] <<% 24) }
      packed[7][k] = (words[7][k] >> 8) | (words[8][k] <<% 16)
      for w in 8..11 {
        packed[w][k] = (words[w][k] >> 16) | (words[w + 1][k] <<% 16)
      }

      packed[11][k] = words[11][k] >> 16
    }

    rows = batch.transposed(packed)
    edit room = out[b * lanes * triangle_size..][..(lanes - 1) * triangle_size + 4 * lanes]
    for t in 0..lanes {
      for k in 0..lanes { room.store_le32(t * triangle_size + 4 * k, rows[t][k]) }
    }
  }
}

fn put_faces(edit out: [u8], first: Size, survey: Survey) {
  face_size = face_size_of(survey)
  for i in 0..out.size / face_size {
    edit face = out[i * face_size..][..face_size]
    face[0] = 3
    for corner in 0..3 {
      face.store_le32(1 + 4 * corner, u32(3 * (first + i) + corner))
    }

    if survey.depths is some(depths) { face.store_le32(corners_size, depths.mm[first + i].bits()) }
  }
}
