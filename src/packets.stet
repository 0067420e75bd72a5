// TFTP's packets, as RFC 1350 lays them out, with the options of RFC 2347.
must only panic explicitly

// RFC 2347 keeps a request to 512 bytes, but some clients pad what they send.
pub const max_incoming_size = 1500

// Every packet begins with one of these numbers.
table Opcode    | number: u16 {
  read_request  | 1
  write_request | 2
  data          | 3
  ack           | 4
  error         | 5
  option_ack    | 6
}

// Why a request or a transfer is turned down. The codes are the protocol's.
pub table Refusal  | code: u16 | message: Str {
  no_release       | 0         | "no release is available"
  read_failed      | 0         | "the file could not be read"
  not_found        | 1         | "file not found"
  forbidden        | 2         | "access violation"
  upload           | 2         | "uploads are not supported"
  malformed        | 4         | "malformed request"
  not_binary       | 4         | "only octet mode is supported"
  unknown_transfer | 5         | "unknown transfer ID"
}

const window_option = "windowsize"

// `window_size` is the number of blocks that the device offers to take at once.
pub data ReadRequest { file_name: Text, window_size: OfferedSize? }

pub type OfferedSize = Int where 1 <= it <= 65_535

// What a device sends during a transfer.
pub type Response = ack(u16) | error | other

// Only a request is answered at the server's port. Two servers that answered each other's errors
// would never stop.
pub fn is_request(packet: [u8]) -> Bool {
  opcode = packet.be16(0)
  opcode == Opcode.read_request.number or opcode == Opcode.write_request.number
}

pub fn is_read_request(packet: [u8]) -> Bool { packet.be16(0) == Opcode.read_request.number }

// After its opcode, a request has a file's name, a mode, and a name and a value for each option.
// Each of those ends with a zero byte.
pub fn parse_request(packet: [u8]) -> ReadRequest fails Refusal {
  claim if succeeds { asks_for(packet, result.file_name) }

  if packet.be16(0) == Opcode.write_request.number { fail :upload }
  if packet.be16(0) != Opcode.read_request.number { fail :malformed }
  fields = terminated_fields(packet[2..])
  [name, mode, ..] = fields[..] else fail :malformed
  if not mode.equals_no_case_ascii("octet") { fail :not_binary }
  ReadRequest {
    file_name: name.utf8() else fail :malformed,
    window_size: offered_window(fields[2..]),
  }
}

pub spec fn asks_for(packet: [u8], file_name: Str) -> Bool {
  packet.be16(0) == 1
    and appears_at(packet, file_name.bytes, 2)
    and packet.get(2 + file_name.size) == 0
    and not file_name.bytes.has(0)
}

// An option that is unknown or has an invalid value is declined, by leaving it out of the answer.
fn offered_window(options: [[u8]]) -> OfferedSize? {
  for at in 1..options.size by 2 {
    if options[at - 1].equals_no_case_ascii(window_option) {
      return OfferedSize.of(try options[at].parse_digits(10))
    }
  }

  none
}

// Leaves out whatever follows the last zero byte.
fn terminated_fields(bytes: [u8]) -> List<[u8]> {
  end = bytes.find_last(0) else return []
  bytes[..end].split(0).list()
}

pub fn parse_response(packet: [u8]) -> Response {
  opcode = packet.be16(0)
  if opcode == Opcode.error.number { return :error }
  if opcode == Opcode.ack.number and packet.be16(2) is some(number) { return :ack(number) }
  :other
}

pub fn data(block: Int, contents: [u8]) -> List<u8> {
  claim result.be16(0) == 3 and result[4..] == contents
  claim if block >= 0 { result.be16(2) is some(number) and number == block % 65_536 }

  var packet = List<u8>()
  packet.put_be16(Opcode.data.number)
  packet.put_be16(u16.wrap(block))  // Past 32 MiB, the numbers start again at 0.
  packet.extend(contents)
  packet
}

pub fn option_ack(window_size: Int) -> List<u8> {
  var packet = List<u8>()
  packet.put_be16(Opcode.option_ack.number)
  packet.extend("{window_option}\0{window_size}\0")
  packet
}

pub fn error(refusal: Refusal) -> List<u8> {
  var packet = List<u8>()
  packet.put_be16(Opcode.error.number)
  packet.put_be16(refusal.code)
  packet.extend("{refusal.message}\0")
  packet
}
