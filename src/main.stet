import cli
import io
import system
import ./bank
import ./batch
import ./naming
import ./output { Output }
import ./packing { Budget }
import ./playback { Player }
import ./pruning
import ./report
import ./retuning { Cents, max_cents }
import ./sound { Sound }
import ./split { Floor, Gap, Rule }

// Whatever a file holds, no more of it is read than a WAV or .clink file can have.
claim before io.read(_, max_bytes) { max_bytes <= (1 << 32) + 8 }

// Stores knocks and clinks as a short real attack and a list of fading tones.
type Command =
  | pack(recordings: Recordings, Pack)  // store each WAV file as a .clink file, and report on them
  | play(clink: cli.File, Play)         // turn a .clink file into a WAV file
  | show(clink: cli.File)               // list a .clink file's tones

type Recordings = List<cli.File> where it.size > 0

data Pack {
  out: cli.File,             // the folder for the .clink files
  budget: Budget = 1024,     // the most bytes that each file may take
  attack: AttackTime = 5ms,  // how much of each hit to keep as samples
  split: Bool,               // save a sound for each hit in a take
  floor: Floor?,             // with --split, the percentage of the peak that's loud (5 by default)
  gap: Gap?,                 // with --split, how near taps stay together (100ms by default)
  prune: Bool,               // with --split, remove each take's sounds above its last number
}

// These checks aren't a `where` on Pack, which would hide from the limits that `out` is --out.
fn Pack.rule(self) -> Rule? {
  if @split { return Rule { floor: @floor else 5, gap: @gap else 100ms } }
  if @floor is not none { fail cli.invalid("clink", "--floor needs --split") }
  if @gap is not none { fail cli.invalid("clink", "--gap needs --split") }
  if @prune { fail cli.invalid("clink", "--prune needs --split") }
  none
}

type AttackTime = Duration where it >= 0s, "can't be negative"

data Play {
  out: cli.File?,              // the WAV file to write, in place of standard output
  semitones: Semitones = 0.0,  // how far to retune it, up or down
  replace: Bool,               // with --out, write over a file that isn't empty
}

fn Play.output(self) -> Output {
  if @replace and @out is none { fail cli.invalid("clink", "--replace needs --out") }
  Output { file: @out, may_replace: @replace }
}

fn Play.cents(self) -> Cents {
  (@semitones * 100.0).round().to_int(-max_cents, max_cents)
    else panic("Semitones has the same range as Cents")
}

type Semitones = F64 where -120.0 <= it <= 120.0, "has to be from -120 to 120"

Command is cli.Cli

Pack is cli.Cli {
  out as "-o --out FOLDER",
  budget as "-b --budget BYTES",
  attack as "-a --attack TIME",
  floor as "--floor PERCENT",
  gap as "--gap TIME"
}

Play is cli.Cli { out as "-o --out WAV", semitones as "-s --semitones N" }

// A failure, with its message for the user.
type Refusal { message: Text }

fn pack(files: [cli.File], options: Pack) -> u8 {
  claim before io.save(_, contents) { contents.size <= options.budget }
  claim before io.remove(_, _) { options.prune and options.split }
  claim never uses files except [files.read, io.make_folders, io.save, io.remove, io.sync]

  // Pruning goes by the rows that were reported, and only starts once every sound has been saved.
  claim before io.save(_, _) { io.remove never called }
  claim before pruning.prune(_, rows) { report.summary(rows) returned _ }

  rule = options.rule()
  entries = batch.pack_all(files, options.out.path(), options.budget, options.attack, rule)
  var exit_code: u8 = 0
  for entry in entries {
    if entry.outcome is :failed(message) { exit_code = complain(message) }
  }

  io.with_stdout(add => add(report.summary(entries)))
  if options.prune {
    for message in pruning.prune(options.out.path(), entries) { exit_code = complain(message) }
  }

  exit_code
}

fn load(file: cli.File) -> Sound {
  bank.load(file.path()) catch sound.Problem(problem) {
    fail Refusal { message: "{file.text()}: {problem.message}" }
  }
}

fn play(file: cli.File, options: Play) {
  // Unless it's asked to retune, it plays the sound that it read at its original tuning.
  claim before Player.new(played, cents) {
    last load(read) returned loaded
      and read == file
      and played == loaded
      and if options.semitones == 0.0 { cents == 0 }
  }

  // Only --replace lets it write over a file that has anything in it.
  claim never uses files except [files.read, Output.write]
  claim before Output.write(target, _) { target.may_replace == options.replace }

  target = options.output()
  target.check_for(file)
  stored = load(file)
  target.write(Player(stored, options.cents()))
}

fn run(command: Command) -> u8 {
  match command {
    :pack(files, options) => return pack(files, options)
    :play(file, options) => play(file, options)
    :show(file) => io.with_stdout(add => add(report.contents(load(file))))
  }

  0
}

// Prints the message on standard error, and returns the exit code for a failure.
fn complain(message: Str) -> u8 { io.report(1, "clink: {system.unquoted_line(message)}") }

fn main() -> u8 {
  command = cli.read<Command>("clink") catch e { return cli.report(e) }
  run(command) catch failure {
    complain(match failure {
      cli.Error(e) => return cli.report(e)
      naming.Clash(clash) => "{clash.first} and {clash.second} would be saved under the same name"
      output.Problem(problem) => problem.message()
      retuning.TooLong(_) => "at that tuning, the sound is too long for a WAV file"
      Refusal(refusal) => refusal.message
      io.Error(e) => "{e.unquoted()}"
    })
  }
}
