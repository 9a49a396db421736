import cli
import io
import system
import ./playback
import ./report
import ./sound { Sound }
import ./wav

// Stores knocks and clinks as a short real attack and a list of fading tones.
type Command =
  | play(clink: cli.File, Play)  // turn a .clink file into a WAV file
  | show(clink: cli.File)        // list a .clink file's tones

data Play {
  out: cli.File?,  // the WAV file to write, in place of standard output
}

Command is cli.Cli
Play is cli.Cli { out as "-o --out WAV" }

// A failure, with its message for the user.
type Refusal { message: Text }

fn load(file: cli.File) -> Sound {
  sound.decode(io.read(file.path())) catch sound.Problem(problem) {
    fail Refusal { message: "{file.text()}: {problem.message}" }
  }
}

fn play(file: cli.File, options: Play) {
  if options.out is some(out) {
    if io.is_same_file(file.path(), out.path()) {
      fail Refusal { message: "{out.text()}: it's the file that's being played" }
    }
  } else if Terminal.is_terminal(:output) {
    fail Refusal { message: "name a WAV file with --out, or pipe the sound to a player" }
  }

  recording = playback.play(load(file))
  io.save_or_print(options.out?.path(), add => add(wav.encode(recording)))
}

fn run(command: Command) -> u8 {
  match command {
    :play(file, options) => play(file, options)
    :show(file) => io.with_stdout(add => add(report.contents(load(file))))
  }

  0
}

fn main() -> u8 {
  command = cli.read<Command>("clink") catch e { return cli.report(e) }
  run(command) catch failure {
    message = match failure {
      Refusal(refusal) => refusal.message
      io.Error(e) => "{e.unquoted()}"
    }

    io.report(1, "clink: {system.unquoted_line(message)}")
  }
}
