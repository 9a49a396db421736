// Where `play` may write a WAV file, and how it writes one.
import cli
import file_changes { Writer }
import io
import ./playback { Player }

// With no `file`, it's standard output.
pub data Output { file: cli.File?, may_replace: Bool }

pub type Problem = terminal | being_played(name: Text) | not_empty(name: Text)

pub fn Problem.message(self) -> Text {
  match self {
    :terminal => "name a WAV file with --out, or pipe the sound to a player"
    :being_played(name) => "{name}: it's the file that's being played"
    :not_empty(name) => "{name}: it isn't empty, so add --replace to write over it"
  }
}

// Refuses what no option allows: a terminal that wasn't named, and the sound's own file.
pub fn Output.check_for(self, played: cli.File) {
  if @file is some(file) {
    if io.is_same_file(played.path(), file.path()) { fail Problem.being_played(file.text()) }
  } else if Terminal.is_terminal(:output) {
    fail Problem.terminal
  }
}

pub fn Output.write(self, player: Player) {
  // Unless it may replace a file, it only writes to a name that it has found to hold nothing.
  claim never uses files except [
    files.read,
    io.save_or_print,
    file_changes.save_by_writer,
    Writer.add,
    Writer.flush,
  ]

  claim before file_changes.save_by_writer(target, _, _) {
    @may_replace or last holds_anything(target) returned false
  }

  claim before io.save_or_print(out, _) {
    if out is some(target) { @may_replace or last holds_anything(target) returned false }
  }

  // `save_or_print` could write any of these, but it copies the bytes into a buffer of its own, and
  // filling that takes longer than the writes. A Writer can be flushed, but only saves plain files.
  @spare_old_file()
  if @file is some(file) and is_plain_file_or_free(file.path()) {
    file_changes.save_by_writer(file.path(), writer => {
      player.write(bytes => {
        writer.add(bytes)
        writer.flush()
      })

      // A long sound takes a while, and another program may have used the name since.
      @spare_old_file()
    })
  } else {
    io.save_or_print(@file?.path(), add => player.write(add))
  }
}

fn Output.spare_old_file(self) {
  if @file is some(file) and not @may_replace and holds_anything(file.path()) {
    fail Problem.not_empty(file.text())
  }
}

// Whether it's a plain file that isn't empty, or a link to one. Standard output isn't, wherever the
// shell has sent it.
fn holds_anything(path: Path) -> Bool {
  if "{path}" is "/dev/stdout" | "/dev/fd/1" | "/proc/self/fd/1" { return false }
  io.stat(path) is some(stat) and stat.kind == :file and stat.size > 0
}

fn is_plain_file_or_free(path: Path) -> Bool {
  stat = io.stat_no_follow(path) else return true
  stat.kind == :file
}
