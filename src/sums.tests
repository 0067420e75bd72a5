const digits = "0123456789abcdef".repeat(4)

fn names_in(list: [u8]) -> List<Text> { parse(list).map(line => line.name) }

test "a line has a checksum in either case, a mode and a name" {
  checksum = codec.from_hex(digits) else panic("not hex")
  for start in ["{digits}  ", "{digits} *", "{digits}  ./", "{digits.upper_ascii()} *./"] {
    for name in ["k", "a/b c", ".a/..b/...", " k ", "*k", `a\n`, "k\r", "é"] {
      expect parse("{start}{name}\n") == [Line { checksum, name }]
    }
  }
}

test "a name needn't be UTF-8" {
  expect names_in(concat([digits, "  ", [0xff]])).map(name => system.encode_file_name(name))
    == [[0xff]]
}

test "a list may be empty, and its last line needn't be ended" {
  expect names_in("") == []
  expect names_in("{digits}  a\n{digits}  b") == ["a", "b"]
}

test "any other line is bad" {
  rows = [
    "",
    "# a comment",
    digits,
    "{digits} k",
    "{digits}\t k",
    "{digits} ^k",
    "{digits[1..]}  k",
    "{digits[2..]}    k",
    "{digits}0  k",
    "g{digits[1..]}  k",
    "\\{digits}  a\\nb",
    "SHA256 (k) = {digits}",
  ]
  for row in rows {
    expect parse("{digits}  a\n{row}\n") fails BadLine { number: 2 }
  }
}

test "a name with an empty, `.` or `..` part is bad" {
  for name in [
    "", ".", "..", "./", "/k", ".//k", "././k", "./../k", "a//k", "a/./k", "a/..", "a/",
  ] {
    expect parse("{digits}  {name}\n") fails BadLine { number: 1 }
  }
}
