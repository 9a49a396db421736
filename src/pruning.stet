// Removes the sounds that are left over from an earlier split, and lists them.
import io
import printf
import ./bank
import ./entry { Entry }
import ./leftovers
import ./naming { Name }

type NotASound { path: Text }

// Returns a message for each thing that went wrong. Each file is listed as soon as it's gone, so
// that a run that's stopped has listed all but the last.
pub fn prune(folder: Path, entries: [Entry]) -> List<Text> {
  claim before remove(_, name) {
    last leftovers.find(_, rows) returned found and identical(rows, entries) and found.has(name)
  }

  // A file is listed exactly when it has been removed.
  claim before list(name) { remove(_, name) returned true }
  claim after remove(_, name) returned true { list(name) called }
  claim never uses files except [files.read, remove, io.sync]

  var problems = List<Text>(), has_removed = false
  for name in leftovers.find(io.list_names(folder), entries) {
    is_removed = remove(folder, name) catch failure {
      problems.push(match failure {
        NotASound(file) => "{file.path}: it isn't a packed sound, so it wasn't removed"
        io.Error(e) if e.reason is :missing => continue  // Another run has just removed it.
        io.Error(e) => "{e.unquoted()}"
      })

      continue
    }

    if not is_removed { continue }
    has_removed = true
    list(name) catch e {
      problems.push("{name.text()} was removed, but couldn't be listed: {e.unquoted()}")
      break
    }
  }

  if has_removed {
    io.sync(folder) catch e { problems.push("{e.unquoted()}") }
  }

  problems
}

// Returns false if no file has that name.
fn remove(folder: Path, name: Name) -> Bool {
  claim (succeeds and result) == io.remove returned _
  claim before io.remove(target, _) {
    bank.is_other_format(target) returned false
      or (last io.stat_no_follow(target) returned some(found) and found.kind == :link)
  }

  path = name.path_in(folder)
  stat = io.stat_no_follow(path) else return false
  match stat.kind {
    // Anything but an earlier sound could be a recording.
    :file => if bank.is_other_format(path) { fail NotASound { path: "{path}" } }
    :link => {}  // What it leads to isn't touched.
    else => return false
  }

  // A durable removal can fail in its sync, when the file is already gone and has to be listed.
  io.remove(path, durable: false)
  true
}

fn list(name: Name) {
  io.write_stdout("removed {printf.replace_control_chars(name.text())}\n")
}
