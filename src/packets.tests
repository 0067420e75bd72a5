fn read_request(fields: [u8]) -> List<u8> { concat([[0, 1], fields]) }

test "a read request names a file, and its mode may be in any case" {
  for mode in ["octet", "OCTET", "Octet"] {
    expect parse_request(read_request("boot/fw.bin\0{mode}\0")).file_name == "boot/fw.bin"
  }
}

fn window_in(options: Str) -> Int? {
  parse_request(read_request("fw\0octet\0{options.replace(" ", "\0")}")).window_size
}

test "the window size is found among other options" {
  expect window_in("windowsize 1 ") == 1
  expect window_in("blksize 1428 WindowSize 65535 tsize 0 ") == 65_535
  expect window_in("windowsize 8    ") == 8
  expect window_in("windowsize 8 windowsize 16 ") == 8
}

test "a window size that is missing, invalid or cut short is declined" {
  expect window_in("") is none
  expect window_in("other windowsize 8 x ") is none
  expect window_in("windowsize 16") is none
  for value in ["", "0", "65536", "-4", "+4", "4x", "99999999999999999999"] {
    expect window_in("windowsize {value} ") is none
  }
}

test "uploads and text mode are refused" {
  expect parse_request(concat([[0, 2], "fw.bin\0octet\0"])) fails :upload
  expect parse_request(read_request("fw.bin\0{each("netascii", "mail", "")}\0")) fails :not_binary
}

test "a request that is cut short anywhere is malformed" {
  whole = read_request("fw.bin\0octet\0")
  for size in 0..whole.size { expect parse_request(whole[..size]) fails :malformed }
}

test "a name has to be UTF-8" {
  expect parse_request(read_request(concat([[0xff], "\0octet\0"]))) fails :malformed
}

test "any bytes around a mode are either read or refused" (before: Text, after: List<u8>) {
  fields = concat([before, "\0octet\0", after])
  request = parse_request(read_request(fields)) catch _ { return }
  expect fields.starts_with("{request.file_name}\0")
}

expect error(:not_found) == concat([[0, 5, 0, 1], "file not found\0"])
expect data(258, "ab") == [0, 3, 1, 2, 'a', 'b']
expect data(65_536, []) == [0, 3, 0, 0]
expect parse_response([0, 4, 1, 2]) == :ack(258)
expect parse_response([0, 4, 1]) == :other
expect parse_response([0, 3, 0, 1]) == :other
expect parse_response([0, 5, 0, 0, 0]) == :error
