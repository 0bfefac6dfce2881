// Encodes text for mail (RFC 2045, 6.7). smtp has an encoder too, but it claims nothing that a
// proof could use.

// A line may have 76 bytes, and one of them is kept for the "=" that continues it.
const max_columns = 75

spec fn hex_value(digit: u8?) -> Int? {
  byte = try digit
  if '0' <= byte <= '9' { return byte - '0' }
  if 'A' <= byte <= 'F' { byte - 'A' + 10 } else { none }
}

// This is what the reader's mail program shows, with LF for each line end. It leaves out what mail
// may not carry: a byte that isn't printable ASCII, and a blank at the end of a line.
pub spec fn decoded(wire: [u8]) -> [u8] {
  first = wire.first() else return []
  if first == '\r' and wire.get(1) == '\n' { return ['\n'] + decoded(wire[2..]) }
  if first == '=' and wire.get(1) == '\r' and wire.get(2) == '\n' { return decoded(wire[3..]) }
  if first == '=' and hex_value(wire.get(1)) is some(high) and hex_value(wire.get(2)) is some(low) {
    return [u8(16 * high + low)] + decoded(wire[3..])
  }

  is_carried = match first {
    ' ' | '\t' => wire.size > 1 and wire[1] != '\r'
    else => '!' <= first <= '~' and first != '='
  }

  if is_carried { [first] + decoded(wire[1..]) } else { decoded(wire[1..]) }
}

fn is_literal(byte: u8, next: u8?) -> Bool {
  if byte is ' ' | '\t' { return next is not none and next != '\n' }
  byte is '!'..='~' and byte != '='
}

fn hex_digit(value: u8) -> u8 {
  require value < 16

  if value < 10 { '0' + value } else { 'A' + value - 10 }
}

pub fn encode(text: [u8]) -> Text {
  // The reader sees exactly this text, whatever follows it in the message.
  claim every rest: List<u8> { decoded(result.bytes + rest) == text + decoded(rest) }

  var wire = "", column = 0
  for at, byte in text {
    invariant wire.bytes + encoded(text[at..], column) == encoded(text, 0)

    if byte == '\n' {
      wire.add("\r\n")
      column = 0
      continue
    }

    width = if is_literal(byte, text.get(at + 1)) { 1 } else { 3 }
    if column + width > max_columns {
      wire.add("=\r\n")
      column = 0
    }

    if width == 1 {
      wire.push(byte)
    } else {
      wire.push('=')
      wire.push(hex_digit(byte / 16))
      wire.push(hex_digit(byte % 16))
    }

    column += width
  }

  prove every rest: List<u8> { decoded(wire.bytes + rest) == text + decoded(rest) } by {
    reads_back(text, 0, rest)
  }

  wire
}

// This is what `encode` has left to write, from some column.
spec fn encoded(text: [u8], column: Int) -> [u8] {
  byte = text.first() else return []
  if byte == '\n' { return ['\r', '\n'] + encoded(text[1..], 0) }
  piece: [u8] = if is_literal(byte, text.get(1)) {
    [byte]
  } else {
    ['=', hex_digit(byte / 16), hex_digit(byte % 16)]
  }

  if column + piece.size <= max_columns { return piece + encoded(text[1..], column + piece.size) }
  ['=', '\r', '\n'] + piece + encoded(text[1..], piece.size)
}

proof fn reads_back(text: [u8], column: Int, rest: [u8]) {
  claim decoded(encoded(text, column) + rest) == text + decoded(rest)

  // These are the columns that the first byte can end at.
  if not text.is_empty() {
    reads_back(text[1..], 0, rest)
    reads_back(text[1..], 1, rest)
    reads_back(text[1..], 3, rest)
    reads_back(text[1..], column + 1, rest)
    reads_back(text[1..], column + 3, rest)
  }
}
