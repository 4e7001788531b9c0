// The command line, and the steps of each command. Only this module, mesh_file and saving use
// files.
import cli
import io
import system
import ./axis { Axis }
import ./classes { MaxTaper }
import ./depths { Allowance, Depths }
import ./edges { Edges }
import ./locator { OffTheMesh }
import ./mesh { Triangle }
import ./mesh_file { Mesh, NeedsPlainReader }
import ./obj
import ./output
import ./ply
import ./reading
import ./rim { Rim }
import ./rim_file
import ./sample
import ./saving
import ./search { Cone, MaxTilt }
import ./sides { Sides }
import ./sieve { Sieve }
import ./stl
import ./survey { NothingToJudge, Survey }
import ./undercuts { Seating }
import ./welded { Welded }

// Finds a direction from which a crown can slide onto a prepared tooth, and colors the overhangs.
type Command =
  | find(mesh: cli.File, rim: cli.File, Find)  // choose the direction, and write a colored model
  | sample(Sample)                             // make up a tooth and its rim to try

Command is cli.Cli

data Find {
  out: cli.File,               // the colored model to write, as PLY
  axis: Axis?,                 // the tooth's axis, from its root to its top (0,0,1 by default)
  max_tilt: MaxTilt = 15.0,    // how far the direction may be from the axis
  max_taper: MaxTaper = 10.0,  // how far a wall may lean inward before it's marked
  allowance: Allowance?,       // measure undercuts, and forgive this depth (0.01 to 1)
  prefer: Axis?,               // take this direction if it's permitted and has no more overhang
}

Find is cli.Cli {
  out as "-o --out FILE",
  axis as "--axis X,Y,Z",
  max_tilt as "--max-tilt DEGREES",
  max_taper as "--max-taper DEGREES",
  allowance as "--allowance MM",
  prefer as "--prefer X,Y,Z"
}

fn Find.tooth_axis(self) -> Axis { @axis else axis.z_axis }

fn Find.cone(self) -> Cone { Cone { axis: @tooth_axis().unit, max_tilt: @max_tilt } }

data Sample {
  out: cli.File,                // the folder for tooth.stl and rim.pts
  detail: sample.Detail = 160,  // how many points go around the tooth
}

Sample is cli.Cli { out as "-o --out FOLDER" }

// An input that can't be read or used. Any other failure is about writing.
type BadInput { message: Text }

fn read_input(file: cli.File) -> List<u8> {
  io.read(file.path()) catch e { fail BadInput { message: "{e.unquoted()}" } }
}

fn bad_file(file: cli.File, message: Str) -> BadInput {
  BadInput { message: "{file.text()}: {message}" }
}

fn parse_mesh(name: Str, bytes: [u8]) -> List<Triangle> {
  if name.ends_with_no_case_ascii(".stl") { return stl.read(bytes) }
  if name.ends_with_no_case_ascii(".obj") { return obj.read(bytes) }
  if name.ends_with_no_case_ascii(".ply") { return ply.read(bytes) }
  fail reading.Error { problem: :unknown_format }
}

fn read_mesh(file: cli.File) -> List<Triangle> {
  bytes = read_input(file)
  parse_mesh(file.text(), bytes) catch e { fail bad_file(file, e.message()) }
}

fn read_rim(file: cli.File, tooth_axis: Axis) -> Rim {
  bytes = read_input(file)
  points = rim_file.read(bytes) catch e { fail bad_file(file, e.message()) }
  Rim(points, tooth_axis.unit) catch e {
    fail match e {
      rim.Problem(problem) => bad_file(file, problem.message)
      rim.EndsApart(ends) => bad_file(file, ends.message())
    }
  }
}

// The files that `find` reads.
data Inputs { mesh: cli.File, rim: cli.File }

fn find(inputs: Inputs, options: Find) {
  // The model is all that's written, and only to a path that isn't one of the inputs.
  claim never uses files except [files.read, saving.save]
  claim before saving.save(path, _, _, _) {
    io.is_same_file(path, inputs.mesh.path()) returned false
      and io.is_same_file(path, inputs.rim.path()) returned false
  }

  rim = read_rim(inputs.rim, options.tooth_axis())
  {
    return find_in(mesh_file.open(inputs.mesh.path(), inputs.mesh.text()), rim, inputs, options)
  } catch NeedsPlainReader(_) {}

  // Nothing has been saved or printed yet, so it's safe to start again.
  listed = Mesh.of(read_mesh(inputs.mesh))
  find_in(listed, rim, inputs, options) catch NeedsPlainReader(_) {
    panic("a list of triangles needs no reader")
  }
}

spec fn is_survey_of(surveyed: Survey, tooth: Mesh, rim: Rim, options: Find) -> Bool {
  cone = Cone { axis: options.tooth_axis().unit, max_tilt: options.max_tilt }
  identical(surveyed.max_taper, options.max_taper)
    and any Sides.new(_, made) returned found {
      identical(made.rim, rim) and every all: List<Triangle> {
        if tooth.holds(all) {
          surveyed.has_searched(
            survey.not_gray(all, found.gray),
            cone,
            options.prefer?.unit,
            survey.usual_patch_size,
          )
            and every i in 0..all.size {
              (surveyed.class_of(i, all[i]) == :gray) == found.gray.is_set(i)
                and (found.is_parted or found.gray.is_set(i) == made.is_lower(all[i]))
            }
        }
      }
    }
}

fn find_in(tooth: Mesh, rim: Rim, inputs: Inputs, options: Find) {
  // The report and the model come from a search of what this rim doesn't make gray, and their
  // classes from this rim and this taper limit.
  claim before output.report(surveyed, _) { is_survey_of(surveyed, tooth, rim, options) }
  claim before output.Model.new(surveyed) { is_survey_of(surveyed, tooth, rim, options) }

  // The classes and the verdict come from this allowance, and from the same depths.
  claim before output.Model.new(surveyed) {
    identical(surveyed.depths?.allowance, options.allowance)
      and every Seating.new(_, measured, _, _) returned _ {
        surveyed.depths is some(used) and identical(used, measured)
      }
  }

  // The depths are measured along the direction that's chosen.
  claim before output.Model.new(surveyed) {
    every Depths.new(_, _, along, _) returned _ { identical(along, surveyed.search.direction()) }
  }

  // The vector that's printed is within the tilt that the options permit.
  claim before io.write_stdout(report) {
    any output.direction_text(_) returned printed {
      report.starts_with("Direction   {printed}\n") and output.is_permitted(printed, Cone {
        axis: options.tooth_axis().unit,
        max_tilt: options.max_tilt,
      })
    }
  }

  var (sides, surveyed) = survey_by_leans(tooth, rim, inputs, options)
  out = options.out.path()
  if io.is_same_file(out, inputs.mesh.path()) or io.is_same_file(out, inputs.rim.path()) {
    fail BadInput { message: "--out is one of the inputs" }
  }

  ending = add_undercuts(edit surveyed, tooth, sides, rim, options.allowance)
  model = output.Model(surveyed)
  totals = saving.save(out, model.size(), (start, end) => model.piece(start, end, tooth))
  io.write_stdout(output.report(surveyed, totals) + ending)
  print_warnings(surveyed, sides, options)
}

// Fails if the rim is off the mesh, or if the mesh is inside out or has nothing to judge.
fn survey_by_leans(tooth: Mesh, rim: Rim, inputs: Inputs, options: Find) -> (Sides, Survey) {
  // The claims of `find_in` rest on these, and on those of `add_undercuts`.
  claim if succeeds { is_survey_of(result.1, tooth, rim, options) }
  claim if succeeds {
    result.1.depths is none and identical(result.1.search.cone, options.cone())
  }

  sides = Sides(tooth, Sieve(rim)) catch OffTheMesh(off) {
    fail bad_file(inputs.rim, off.message())
  }

  if sides.facing.is_inside_out {
    fail bad_file(inputs.mesh, output.refusal(:inside_out, sides))
  }

  (cone, preferred) = (options.cone(), options.prefer?.unit)
  surveyed = Survey(
    tooth, sides.gray, rim, cone, options.max_taper, preferred,
  ) catch NothingToJudge(_) {
    fail bad_file(inputs.mesh, output.refusal(:nothing_to_judge, sides))
  }

  (sides, surveyed)
}

// With an allowance, this gives the survey its depths, and returns what they add to the report.
fn add_undercuts(
  edit surveyed: Survey,
  tooth: Mesh,
  sides: Sides,
  rim: Rim,
  allowance: Allowance?,
) -> Text {
  claim if succeeds { surveyed.is_deepened(old surveyed) }
  claim if succeeds and (old surveyed).depths is none {
    identical(surveyed.depths?.allowance, allowance)
  }

  claim every Seating.new(_, measured, _, _) returned _ {
    if succeeds { surveyed.depths is some(used) and identical(used, measured) }
  }

  claim every Depths.new(_, _, along, _) returned _ {
    identical(along, (old surveyed).search.direction())
  }

  allowed = allowance else return ""

  // The mesh is joined again here, so that a run with no allowance needn't keep it.
  joined = Welded.of(tooth)
  measured = Depths(joined, sides.gray, surveyed.search.direction(), allowed)
  seating = Seating(Edges(joined), measured, sides, rim)
  surveyed.add_depths(measured)
  output.seating_text(seating)
}

fn print_warnings(surveyed: Survey, sides: Sides, options: Find) {
  if options.axis is none {
    io.print_error(
      "crownseat: took the tooth to point along +Z. For one that points down, give --axis 0,0,-1"
    )
  }

  for text in output.warnings(surveyed, sides) { io.print_error("crownseat: warning: {text}") }
}

// Never replaces a file, since a real scan could have the same name.
fn write_sample(options: Sample) {
  folder = options.out.path()
  tooth = sample.Tooth { detail: options.detail }
  io.make_folders(folder)
  io.save_new("{folder}/tooth.stl", stl.write(tooth.triangles()))
  io.save_new("{folder}/rim.pts", rim_file.write(tooth.rim()))
}

fn report_error(exit_code: u8, message: Str) -> u8 {
  io.report(exit_code, "crownseat: {system.unquoted_line(message)}")
}

fn main() -> u8 {
  command = cli.read<Command>("crownseat") catch e { return cli.report(e) }
  {
    match command {
      :find(mesh_source, rim_source, options) =>
        find(Inputs { mesh: mesh_source, rim: rim_source }, options)
      :sample(options) => write_sample(options)
    }
  } catch e {
    return match e {
      BadInput(bad) => report_error(2, bad.message)
      io.Error(failure) => report_error(3, "{failure.unquoted()}")
    }
  }

  0
}
