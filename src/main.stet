// The spinarm command. Only this module touches files.
import cli
import io
import system
import ./drawing { Drawing }
import ./motor
import ./png
import ./power
import ./preview
import ./raster
import ./rig { Rig }
import ./rings
import ./slot_table
import ./source { Mistake }
import ./summary

// `save` is the only way to change a file, and `run` says when it's called.
claim never uses files except [files.read, save]
claim never uses save except [run]

type FrameCount = Int where it >= 1

// Turns a picture into time slots for the lamps on a spinning arm.
data Options {
  rig_file: cli.File,             // the lamps, their supply and the allowed speeds
  picture_file: cli.File,         // the circles, polygons and lettering
  timings_file: cli.File,         // how many microseconds each turn takes
  table_file: cli.File,           // write the slot table to FILE
  preview_file: cli.File,         // write a PNG of what a viewer would see to FILE
  size: preview.FrameSize = 640,  // make each frame of the preview N pixels wide
  frames: FrameCount = 1,         // share the turns among N frames
}

Options is cli.Cli {
  rig_file as "RIG",
  picture_file as "PICTURE",
  timings_file as "TIMINGS",
  table_file as "--table FILE",
  preview_file as "--preview FILE"
}

data Failure { exit_code: u8, message: Text }

const bad_input = 1
const cannot_start = 2
const cannot_write = 3

const null_device: Path = "/dev/null"
const standard_output: Path = "/dev/stdout"

fn load<T: Owned>(file: cli.File, parse: fn(Str) -> T fails Mistake) -> T {
  bytes = io.read(file.path()) catch e {
    fail Failure { exit_code: cannot_start, message: e.unquoted() }
  }

  parse(source.decode(bytes)) catch e {
    place = if e.line is some(line) { "{file.path()}:{line}" } else { "{file.path()}" }
    fail Failure { exit_code: bad_input, message: "{place}: {e.message}" }
  }
}

fn is_same_file(one: Path, other: Path) -> Bool {
  io.is_same_file(one, other) catch e {
    fail Failure { exit_code: cannot_start, message: e.unquoted() }
  }
}

fn is_discarded(output: cli.File) -> Bool { is_same_file(output.path(), null_device) }

fn refuse_to_overwrite(output: cli.File, others: [cli.File]) {
  claim if succeeds {
    io.is_same_file(output.path(), null_device) returned true
      or every other in others { io.is_same_file(output.path(), other.path()) returned false }
  }

  // /dev/null holds nothing that could be overwritten.
  if is_discarded(output) { return }
  for other in others {
    if is_same_file(output.path(), other.path()) {
      message = "writing {output.path()} would overwrite {other.path()}"
      fail Failure { exit_code: cannot_start, message }
    }
  }
}

fn check_outputs(options: Options) {
  inputs = [options.rig_file, options.picture_file, options.timings_file]
  refuse_to_overwrite(options.table_file, inputs)
  refuse_to_overwrite(options.preview_file, inputs)
  refuse_to_overwrite(options.preview_file, [options.table_file])
}

fn save_outputs(options: Options, packed: [u8], view: preview.Image) {
  save(options.table_file, packed)

  // Two names can only be seen to be one file once it exists.
  refuse_to_overwrite(options.preview_file, [options.table_file])
  save(options.preview_file, png.encode(view.width, view.rows))
}

fn save(file: cli.File, bytes: [u8]) {
  claim before io.save(path, contents, _) { identical(path, file.path()) and contents == bytes }
  claim never uses files except [io.save]

  io.save(file.path(), bytes) catch e {
    fail Failure { exit_code: cannot_write, message: e.unquoted() }
  }
}

type Stream = stdout | stderr

// The summary goes to standard error if it would otherwise end up in an output. Ask before saving,
// which can replace the file that standard output goes to.
fn summary_stream(options: Options) -> Stream {
  outputs = [options.table_file, options.preview_file]
  if outputs.any(is_standard_output) { :stderr } else { :stdout }
}

fn is_standard_output(output: cli.File) -> Bool {
  is_same_file(output.path(), standard_output) and not is_discarded(output)
}

fn print(stream: Stream, lines: Str) {
  match stream {
    :stderr => io.print_error(lines.trim_end())
    :stdout => io.write_stdout(lines) catch e {
      fail Failure { exit_code: cannot_write, message: e.unquoted() }
    }
  }
}

spec fn are_inputs(others: [cli.File], options: Options) -> Bool {
  others.size == 3
    and identical(others[0], options.rig_file)
    and identical(others[1], options.picture_file)
    and identical(others[2], options.timings_file)
}

fn run(options: Options) {
  // The first thing that's saved is the table, and its bytes keep the rules of the rig that was
  // read.
  claim before save(file, bytes) {
    if not save called {
      identical(file, options.table_file) and any load<Rig>(source, _) returned hardware {
        identical(source, options.rig_file) and slot_table.keeps_rules(hardware, bytes)
      }
    }
  }

  // Those bytes are the picture that was read, taken through each stage for that rig.
  claim before save(_, bytes) {
    if not save called {
      any load<Rig>(rig_source, _) returned hardware {
        any load<Drawing>(picture_source, _) returned drawn {
          identical(rig_source, options.rig_file)
            and identical(picture_source, options.picture_file)
            and slot_table.read_slots(bytes)
              == power.dim(
                hardware,
                raster.render(hardware, rings.of(hardware), drawn.picture),
              ).slots
        }
      }
    }
  }

  // Nothing is saved until all three inputs have been read without a mistake, or over one of them.
  claim before save(_, _) { load.calls.size == 3 and load never failed }
  claim before save(file, _) {
    any refuse_to_overwrite(output, others) returned _ {
      identical(output, file) and are_inputs(others, options)
    }
  }

  hardware = load(options.rig_file, rig.parse)
  lamp_rings = rings.of(hardware)
  Drawing { picture: image, words } =
    take load(options.picture_file, text => drawing.parse(text, hardware, lamp_rings))
  turns = motor.simulate(hardware, load(options.timings_file, motor.parse))
  if options.frames > turns.size {
    message = "--frames can't be more than the number of turns, which is {turns.size}"
    fail Failure { exit_code: cannot_start, message }
  }

  check_outputs(options)
  stream = summary_stream(options)

  dimmed = power.dim(hardware, raster.render(hardware, lamp_rings, image))
  packed = slot_table.encode(hardware, dimmed.slots)
  view = preview.draw(hardware, lamp_rings, dimmed.slots, turns, options.frames, options.size)
  save_outputs(options, packed, view)
  print(stream, summary.of(hardware, dimmed, packed.size, turns, words))
}

fn main() -> u8 {
  options = cli.read<Options>("spinarm") catch e { return cli.report(e) }
  run(options) catch e {
    return io.report(e.exit_code, "spinarm: {system.unquoted_line(e.message)}")
  }

  0
}
