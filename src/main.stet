// album FRAMES PLAN
//
// Reads the files, prints the album and may save it. Only this module, the loader and the guard on
// --save use ports.
import cli
import io
import system
import ./album { Album }
import ./album_file
import ./catalog { Catalog }
import ./frames { BadInput, Rating }
import ./gains { StarWeight }
import ./loader
import ./plan { Plan }
import ./report
import ./save_guard { Sources }
import ./wedding { Wedding }

const exit_unmet_requests = 1
const exit_bad_input = 2
const exit_output_lost = 3

// Chooses a varied wedding album, and prints it in time order.
data Options {
  frames: cli.File,               // a CSV file with the columns id, time, rating, guests and colors
  plan: cli.File,                 // a JSON file with the chapters and the couple's requests
  alternates: Size = 2,           // how many alternates to list for each picture
  star_weight: StarWeight = 2.0,  // what a star multiplies a gain by; raise it to prefer quality
  min_stars: Rating = 0.0,        // choose and offer no frame that's rated below this
  save: cli.File?,                // also write the album to this CSV file
  revise: cli.File?,              // start from the earlier pictures in this CSV file's id column
}

Options is cli.Cli { frames as "FRAMES", plan as "PLAN" }

fn Options.sources(self) -> Sources { Sources { frames: @frames.path(), plan: @plan.path() } }

// What the files hold, before it's checked that they fit together.
data Inputs { frames: Catalog, plan: Plan, earlier: List<Text>? }

fn read_inputs(options: Options) -> Inputs {
  shot = loader.read_in_pieces(options.frames.path())
    else Catalog.of(read_file(options.frames, frames.parse))
  planned = read_file(options.plan, plan.parse)
  earlier = options.revise.map(file => read_file(file, album_file.parse))
  Inputs { frames: shot, plan: planned, earlier }
}

fn read_file<T: Owned>(file: cli.File, parse: fn(Str) -> T fails BadInput) -> T {
  text = io.read_text(file.path()) catch e { fail BadInput { message: "{e.unquoted()}" } }
  parse(text) catch e { fail BadInput { message: "{file.path()}: {e.message}" } }
}

// Any bad input but a wrong option is refused here.
fn prepare_wedding(options: Options) -> Wedding {
  // No request is dropped or changed between the plan's parser and the album.
  claim if succeeds {
    last plan.parse returned planned and identical(result.plan, planned)
  }

  // Nor is an earlier picture.
  claim if succeeds {
    if options.revise is none {
      result.earlier is none
    } else {
      last album_file.parse returned ids and result.earlier == ids
    }
  }

  claim if succeeds { result.min_stars == options.min_stars }

  if options.save is some(file) {
    save_guard.check_before_reading(file.path(), options.sources())
  }

  Inputs { frames: shot, plan: planned, earlier } = read_inputs(options)
  if options.save is some(file) {
    save_guard.check_after_reading(file.path(), options.sources())
  }

  Wedding.new(shot, planned, earlier, options.min_stars) catch mismatch {
    fail BadInput { message: mismatch.message() }
  }
}

fn save(options: Options, wedding: Wedding, album: Album) {
  claim before io.save(target, contents, _) {
    contents == album_file.render(wedding, album.pictures).bytes
      and last save_guard.check_before_saving(target, _) returned _
  }

  claim if succeeds and options.save is not none { io.save returned _ }

  path = options.save?.path() else return
  save_guard.check_before_saving(path, options.sources())
  io.save(path, album_file.render(wedding, album.pictures))
}

fn main() -> u8 {
  // What's printed is the album that was made, and the exit code says whether it meets the
  // requests. The codes are written out, so that a wrong constant can't pass.
  claim io.with_stdout failed _
    or every Album.new(wedding, _, _) returned album {
      io.printed() == report.render(wedding, album).bytes
        and (result == 3 or result == if album.unmet.is_empty() { 0 } else { 1 })
    }

  claim (result == 3) == (io.with_stdout failed _ or save failed _)
  claim if prepare_wedding returned _ { Album.new.calls.size == 1 }
  claim before Album.new(given, _, _) {
    last prepare_wedding returned wedding and identical(given, wedding)
  }

  // What's saved is the album that's printed, and nothing else is ever written.
  claim save.calls.size == Album.new.calls.size
  claim before save(_, given, saved) {
    any Album.new(wedding, _, _) returned album {
      identical(given, wedding) and identical(saved, album)
    }
  }

  claim if result == 2 { save never called }
  claim never uses files except [files.read, save]

  options = cli.read<Options>("album") catch e { return cli.report(e) }
  wedding = prepare_wedding(options) catch e {
    return io.report(exit_bad_input, "album: {system.unquoted_line(e.message)}")
  }

  album = Album.new(wedding, options.star_weight, options.alternates)
  var exit_code: u8 = if album.unmet.is_empty() { 0 } else { exit_unmet_requests }

  // This comes first, since a reader that goes away ends the program.
  save(options, wedding, album) catch e {
    reason = system.unquoted_line(e.unquoted())
    exit_code = io.report(exit_output_lost, "album: couldn't save the album: {reason}")
  }

  io.with_stdout(add => add(report.render(wedding, album))) catch e {
    return io.report(exit_output_lost, "album: the output is incomplete: {e}")
  }

  exit_code
}
