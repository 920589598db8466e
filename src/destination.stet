// Looks at where the plots are to go, so that a mistyped path doesn't lose a long run.
import io
import unix { FileInfo }

// Fails if the path names a folder, or if its folder is missing or isn't one. Any other trouble is
// left for the save to report, since a path that can't be looked at may still be saved.
pub fn check(path: Path) {
  // Looking creates and changes nothing.
  claim never uses files except [io.stat, FileInfo.open_parent]
  claim before FileInfo.open_parent(_, how) { how == :read }

  // These two are printed, whatever is on the disk.
  text = path.display()
  if text is "/dev/stdout" | "/dev/fd/1" { return }

  // No file has such a name, and the limits may deny a look at what it leads to.
  if text.split('/').last() is some("" | "." | "..") { fail io.error(path, :invalid) }

  found = io.stat(path) catch _ { return }
  if found is some(stat) {
    if stat.kind == :folder { fail io.error(path, :is_folder) }
    return
  }

  // The program's limits don't list the folder, so `io.stat` would be denied there.
  if FileInfo.open_parent(path, :read) is :failed(reason) and reason is :missing | :not_folder {
    fail io.error(path, reason)
  }
}
