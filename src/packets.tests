fn read_request(fields: [u8]) -> List<u8> { concat([[0, 1], fields]) }

test "a read request names a file, and its mode may be in any case" {
  for mode in ["octet", "OCTET", "Octet"] {
    expect parse_request(read_request("boot/fw.bin\0{mode}\0")).file_name == "boot/fw.bin"
  }
}

test "uploads and text mode are refused" {
  expect parse_request(concat([[0, 2], "fw.bin\0octet\0"])) fails :upload
  expect parse_request(read_request("fw.bin\0{each("netascii", "mail", "")}\0")) fails :not_binary
}

test "a request that is cut short anywhere is malformed" {
  whole = read_request("fw.bin\0octet\0")
  for size in 0..whole.size { expect parse_request(whole[..size]) fails :malformed }
}

test "a name has to be UTF-8" {
  expect parse_request(read_request(concat([[0xff], "\0octet\0"]))) fails :malformed
}

test "any bytes are either read or refused" (fields: List<u8>) {
  request = parse_request(read_request(fields)) catch _ { return }
  expect fields.starts_with("{request.file_name}\0")
}

expect error(:not_found) == concat([[0, 5, 0, 1], "file not found\0"])
expect data(258, "ab") == [0, 3, 1, 2, 'a', 'b']
expect data(65_536, []) == [0, 3, 0, 0]
expect parse_response([0, 4, 1, 2]) == :ack(258)
expect parse_response([0, 4, 1]) == :other
expect parse_response([0, 3, 0, 1]) == :other
expect parse_response([0, 5, 0, 0, 0]) == :error
