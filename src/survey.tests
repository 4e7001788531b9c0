import sim
import vectors { vec3 }
import ./mesh { Triangle }
import ./plain { z_axis }
import ./sample { Tooth }
import ./search { MaxTilt, find_direction }
import ./unskipped
import ./whole

const tooth = Tooth { detail: 32 }

fn survey_of(triangles: [Triangle], of: Tooth = tooth, max_tilt: MaxTilt = 15.0) -> Survey {
  whole.surveyed(triangles, Rim(of.rim(), z_axis), Cone { axis: z_axis, max_tilt })
}

test "a well prepared tooth is seated along its own axis, though its root overhangs" {
  good = Tooth { lean: each(0.0, 8.0, -13.0), is_flawed: false, detail: 32 }
  survey = survey_of(good.triangles(), good)
  found = whole.classes(survey, good.triangles())
  expect plain.degrees_between(survey.search.direction(), plain.toward(good.lean, 0.0)) < 0.01
  expect survey.search.best.fit.overhang == 0.0
  expect not found.has(:overhang) and not found.has(:tapered_wall)

  // The mesh starts with the base, a fan and a row of pairs, and then the root's four rows.
  gray = 32 * (1 + 2 + 4 * 2)
  expect found[..gray].all(class => class == :gray)
  expect not found[gray..].has(:gray)
}

// A wide cone rules out no wall, whatever is known about the others, so it hides mistakes in that.
test "in a narrow cone, the root moves nothing and the worst wall isn't ruled out" {
  good = Tooth { lean: 1.0, is_flawed: false, detail: 32 }
  rim = Rim(good.rim(), z_axis)
  search = survey_of(good.triangles(), good, each(1.5, 2.0, 4.0)).search
  leans = good.triangles()
    .filter(triangle => not rim.is_lower(triangle))
    .map(triangle => plain.lean(triangle, search.direction()))
  expect plain.degrees_between(search.direction(), plain.toward(1.0, 0.0)) < 0.01
  expect leans.min_by(lean => lean) is some(least)
    and (search.best.fit.least_lean - least).abs() <= 0.001
}

fn lifted(triangle: Triangle, height: F32) -> Triangle {
  up = vec3(0, 0, height)
  Triangle { a: triangle.a + up, b: triangle.b + up, c: triangle.c + up }
}

test "in any cone, a survey finds what measuring all that's judged does" (size: u8) {
  judged = unskipped.any_walls(1 + Int(size)).map(wall => lifted(wall, 5.0))
  var triangles = copy judged
  for wall in unskipped.any_walls(Sim.below(200)) {
    triangles.insert(Sim.below(triangles.size + 1), lifted(wall, -5.0))
  }

  rim = Rim([vec3(50, 0, 0), vec3(0, 50, 0), vec3(-50, -50, 0)], z_axis)
  cone = Cone { axis: z_axis, max_tilt: sim.one_of([0.0, 0.1, 1.0, 2.0, 5.0, 15.0, 90.0]) }
  search = whole.surveyed(triangles, rim, cone).search
  expect search.best == find_direction(whole.surface(judged), cone).best
  expect search.best.fit == unskipped.fit(judged, search.direction())
}

test "wherever a preferred direction points, it's measured in full and leaves the search as it was" (
  size: u8,
  bearing: u16,
) {
  judged = unskipped.any_walls(1 + Int(size)).map(wall => lifted(wall, 5.0))
  triangles = unskipped.any_walls(Sim.below(50)).map(wall => lifted(wall, -5.0)) + judged
  rim = Rim([vec3(50, 0, 0), vec3(0, 50, 0), vec3(-50, -50, 0)], z_axis)
  cone = Cone { axis: z_axis, max_tilt: sim.one_of([0.0, 0.1, 2.0, 15.0, 90.0]) }
  without = whole.surveyed(triangles, rim, cone).search
  for tilt in [0.0, 1.0, cone.max_tilt, cone.max_tilt + 1e-6, 40.0, 120.0, 180.0] {
    preferred = plain.toward(tilt, F64(bearing))
    search = whole.surveyed(triangles, rim, cone, preferred: preferred).search
    fit = unskipped.fit(judged, preferred)
    is_taken = tilt <= cone.max_tilt and fit.overhang <= without.best.fit.overhang
    expect search.preference is some(mine)
      and mine.trial.fit == fit
      and (mine.outcome == :taken) == is_taken
    if is_taken {
      expect (search.direction(), search.best.fit) == (preferred, fit)
    } else {
      expect search.best == without.best
    }

    var tried = without.tried.map(trial => trial.direction)
    if is_taken or fit.overhang >= without.best.fit.overhang { tried.push(preferred) }
    expect search.tried.map(trial => trial.direction) == tried
    expect search.tried[0] == without.tried[0]
  }
}

test "each triangle gets the class that its plain lean calls for" {
  // Triangles with no area, here and there, mustn't shift the classes of the others.
  var triangles = tooth.triangles()
  speck = Triangle { a: vec3(0, 0, 5), b: vec3(0, 0, 5), c: vec3(1, 0, 5) }
  for at in [0, 500, 900] { triangles.insert(at, speck) }

  survey = survey_of(triangles)
  found = whole.classes(survey, triangles)
  expect classes.Class.all.all(class => found.has(class) != class.needs_depth())
  expect found.count(class => class == :no_area) == 3
  for i, class in found {
    angle = plain.lean(triangles[i], survey.search.direction())
    expect match class {
      :slight_overhang | :in_shadow => false
      :overhang => angle < -0.009
      :good_wall => -0.011 < angle < 10.001
      :tapered_wall => 9.999 < angle < 45.001
      :top => 44.999 < angle
      :no_area => triangles[i] == speck
      :gray => triangles[i].center().dot(plain.toward(tooth.lean, 0.0)) < 0.6
    }
  }
}

test "the search sees what isn't gray, and only that is judged" {
  triangles = tooth.triangles()
  rim = Rim(tooth.rim(), z_axis)
  survey = survey_of(triangles)
  found = whole.classes(survey, triangles)
  judged = whole.surface(triangles.filter(triangle => not rim.is_lower(triangle)))
  expected = find_direction(judged, survey.search.cone)
  expect survey.search.best == expected.best
  expect survey.search.tried.map(trial => trial.tilt) == expected.tried.map(trial => trial.tilt)
  expect found.map(class => class == :gray) == triangles.map(each => rim.is_lower(each))
}

type Clutter { at: u16, tilt: u8, bearing: u16, depth: u8 }

test "adding and removing gray triangles changes no trial" (clutter: List<Clutter>) {
  small = Tooth { detail: 16 }
  max_tilt = sim.one_of([2.0, 15.0])
  original = survey_of(small.triangles(), small, max_tilt)
  found = whole.classes(original, small.triangles())
  var changed = List<Triangle>()
  for i, triangle in small.triangles() {
    if found[i] != :gray { changed.push(triangle) }
  }

  for piece in clutter {
    normal = plain.toward(F64(piece.tilt), F64(piece.bearing))
    junk = plain.facing(normal, vec3(1.0, 2.0, -1.0 - F64(piece.depth)))
    changed.insert(Int(piece.at) % changed.size, junk)
  }

  search = survey_of(changed, small, max_tilt).search
  expect search.best == original.search.best
  expect search.tried == original.search.tried
}

test "a neighbor is noticed where it's higher than the rim, and gum that's lower isn't" {
  height = each(-3.0, 3.0)
  neighbor = plain.facing(z_axis, vec3(0.0, 13.0, height))
  stray = survey_of(tooth.triangles() + [neighbor]).stray_area
  expect stray == if height > 0.0 { plain.area(neighbor) } else { 0.0 }
}

test "a mesh with nothing to judge is refused" {
  expect survey_of([]) fails NothingToJudge {}
  expect survey_of(tooth.triangles()[..100]) fails NothingToJudge {}
}
