// A release's list of its files and their checksums, as `sha256sum` writes it.
must only panic explicitly

import codec
import system

pub const file_name = "SHA256SUMS"

// The name is from the release's top, and is spelled as `io.Folder` spells it.
pub data Line { checksum: List<u8>, name: Text }

pub data BadLine { number: Int }

BadLine is Shown {
  fn text(self) -> LogLine {
    "line {@number} of {file_name} isn't a checksum and a name inside the release"
  }
}

pub fn parse(list: [u8]) -> List<Line> {
  if list.is_empty() { return [] }

  var lines = List<Line>()
  for row in (list.strip_suffix("\n") else list).split('\n') {
    line = parse_line(row) else fail BadLine { number: lines.size + 1 }
    lines.push(line)
  }

  lines
}

fn parse_line(row: [u8]) -> Line? {
  if row.size < 66 or row[64] != ' ' or row[65] is not ' ' | '*' { return none }
  name = row[66..].strip_prefix("./") else row[66..]
  if name.split('/').any(part => part == "" or part == "." or part == "..") { return none }
  Line { checksum: try codec.from_hex(row[..64]), name: system.decode_file_name(name) }
}
