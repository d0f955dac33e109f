// File names as the manifest and the report spell them. A Linux name is any bytes, so those that
// could break a line, drive a terminal or aren't UTF-8 are written as %XX, and so is % itself.
import system

pub fn escape(name: Str) -> Text {
  // No name can end its field or its line, and so pass for another.
  claim not result.has('\t') and not result.has('\n')

  var spelling = ""
  for character in name.chars {
    if character == '%' or character.is_unsafe_to_print() {
      for byte in system.raw_name_bytes("{character}") { spelling.add("%{Int(byte).hex(2)}") }
    } else {
      spelling.push_char(character)
    }
  }

  spelling
}

// Returns none if a % isn't followed by two hex digits.
pub fn unescape(spelling: Str) -> Text? {
  system.decode_file_name(try spelling.bytes.percent_decode())
}

// Whether the path names something below a folder, in the only way that it can be spelled.
pub fn is_plain_path(path: Str) -> Bool {
  claim if result { not path.starts_with("/") and not path.parts('/').has("..") }

  not path.has(0) and path.split('/').all(name => name is not "" | "." | "..")
}

// Returns the folders that a plain path is below, deepest first.
pub fn folders_above(path: Str) -> List<Str> {
  claim every folder in result { path.starts_with(folder + "/") }
  claim every at in 0..path.size {
    if path[at] == '/' {
      any folder in result { folder.bytes == path.bytes[..at] }
    }
  }

  var folders = List<Str>(), below = path
  while below.cut_last('/') is (folder, some(_)) {
    invariant path.starts_with(below)
    invariant every at in below.size..path.size {
      if path[at] == '/' {
        any each in folders { each.bytes == path.bytes[..at] }
      }
    }

    folders.push(folder)
    below = folder
  }

  folders
}

expect folders_above("a/b/c") == ["a/b", "a"] and folders_above("a").is_empty()
expect escape("plates/é 1+2.pat") == "plates/é 1+2.pat"
expect escape("50%\t\r\n") == "50%25%09%0d%0a"
expect escape(system.decode_file_name([0xff, 'a'])) == "%ffa"
expect unescape("50%") is none

test "any name reads back, from one field of one line" (bytes: List<u8>) {
  name = system.decode_file_name(bytes)
  expect unescape(escape(name)) == name
  expect escape(name).bytes.all(byte => byte >= ' ')
}

test "a path can't leave its folder" {
  expect is_plain_path(each("a", "a/b", "..a/.b"))
  expect not is_plain_path(each("", "/a", "a/", "a//b", "./a", "a/../../b", "..", "a\u{0}"))
}
