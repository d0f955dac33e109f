// Lists and reads the files below a folder. No link is followed, and no pipe or device is opened.
import io
import system

// `name` is the path below the folder.
pub data Found { name: Text, size: Size }

// `unusable` has what isn't a regular file, and what couldn't be examined.
pub data Listing { files: List<Found> = [], unusable: List<io.Error> = [] }

// The file `left_out` isn't listed under any of its names.
// This doesn't use `Folder.walk`, where one damaged entry would hide all the others in its folder.
pub fn list(folder: io.Folder, left_out: io.Stat? = none) -> Listing {
  var listing = Listing {}, pending = folder.list_names().reversed()
  while pending.pop() is some(name) {
    {
      stat = folder.stat(name) else fail folder.error(name, :missing)
      match stat.kind {
        :file if left_out is some(other) and stat.is_same_file(other) => {}
        :file => listing.files.push(Found { name, size: stat.size })
        :folder => for child in reverse folder.list_names(name) { pending.push("{name}/{child}") }
        :link => fail folder.error(name, :link)
        :pipe | :socket | :char_device | :block_device | :unknown =>
          fail folder.error(name, :not_file)
      }
    } catch e {
      listing.unusable.push(e)
    }
  }

  listing
}

// Says why a file couldn't be used.
pub fn reason_for(e: io.Error) -> Text {
  if e.reason is :link { "it's a symbolic link, and links aren't followed" } else { "{e.reason}" }
}

// Says that and names the file, as the library's own message does.
pub fn message_for(e: io.Error) -> LogLine {
  if e.reason is not :link { return "{e}" }
  "{quoted_line(e.path)}: {system.unquoted_line(reason_for(e))}"
}

// Passes on the file's bytes in chunks, and fails if they aren't as many as were listed.
pub fn read<E>(folder: io.Folder, found: Found, each: fn([u8]) fails E) fails E | io.Error {
  file = folder.open(found.name)
  var size = 0
  file.fail_if_changed(() => file.read_with(chunk => {
    size += chunk.size
    if size > found.size { fail file.error(:changed) }
    each(chunk)
  })) catch io.Error(e) {
    // The library calls a file busy if it gets shorter in the middle of a read.
    fail if e.reason is :busy and file.size() < found.size { file.error(:changed) } else { e }
  }

  if size < found.size { fail file.error(:changed) }
}
