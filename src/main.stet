// album FRAMES PLAN
//
// Reads the two files, and prints the album. Only this module and the loader use ports.
import cli
import io
import system
import ./album { Album }
import ./catalog { Catalog }
import ./frames { BadInput }
import ./gains { StarWeight }
import ./loader
import ./plan
import ./report
import ./wedding { Wedding }

const exit_unmet_requests = 1
const exit_bad_input = 2
const exit_output_lost = 3

// Chooses a varied wedding album, and prints it in time order.
data Options {
  frames: cli.File,               // a CSV file with the columns id, time, rating, guests and colors
  plan: cli.File,                 // a JSON file with the chapters and the couple's requests
  alternates: Size = 2,           // how many alternates to list for each picture
  star_weight: StarWeight = 2.0,  // what a star multiplies a gain by; raise it to prefer quality
}

Options is cli.Cli { frames as "FRAMES", plan as "PLAN" }

fn read_file<T: Owned>(file: cli.File, parse: fn(Str) -> T fails BadInput) -> T {
  text = io.read_text(file.path()) catch e { fail BadInput { message: "{e.unquoted()}" } }
  parse(text) catch e { fail BadInput { message: "{file.path()}: {e.message}" } }
}

fn read_wedding(options: Options) -> Wedding {
  // No request is dropped or changed between the plan's parser and the album.
  claim if succeeds {
    last plan.parse returned planned and identical(result.plan, planned)
  }

  shot = loader.read_in_pieces(options.frames.path())
    else Catalog.of(read_file(options.frames, frames.parse))
  planned = read_file(options.plan, plan.parse)
  Wedding.new(shot, planned) catch mismatch { fail BadInput { message: mismatch.message() } }
}

fn main() -> u8 {
  // What's printed is the album that was made, and the exit code says whether it meets the
  // requests. The codes are written out, so that a wrong constant can't pass.
  claim every Album.new(wedding, _, _) returned album {
    result == 3
      or (io.printed() == report.render(wedding, album).bytes
        and result == if album.unmet.is_empty() { 0 } else { 1 })
  }

  claim if result == 3 { io.with_stdout failed _ }
  claim if read_wedding returned _ { Album.new.calls.size == 1 }
  claim before Album.new(given, _, _) {
    last read_wedding returned wedding and identical(given, wedding)
  }

  options = cli.read<Options>("album") catch e { return cli.report(e) }
  wedding = read_wedding(options) catch e {
    return io.report(exit_bad_input, "album: {system.unquoted_line(e.message)}")
  }

  album = Album.new(wedding, options.star_weight, options.alternates)
  io.with_stdout(add => add(report.render(wedding, album))) catch e {
    return io.report(exit_output_lost, "album: the output is incomplete: {e}")
  }

  if album.unmet.is_empty() { 0 } else { exit_unmet_requests }
}
