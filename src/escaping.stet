// Writes a code for a slip's or a tag's line, so that it can't be misread or split the line.

pub spec fn has_no_control_byte(line: [u8]) -> Bool {
  every byte in line { byte >= 0x20 and byte != 0x7F }
}

// How a line spells the code.
pub spec fn spelling(code: [u8]) -> [u8] {
  claim has_no_control_byte(result) and not result.has('/')

  code.flat_map(byte => byte_spelling(byte))
}

spec fn byte_spelling(byte: u8) -> [u8] {
  if byte == '/' or byte == '%' or byte < 0x20 or byte == 0x7F {
    ['%', hex_digit(byte / 16), hex_digit(byte % 16)]
  } else {
    [byte]
  }
}

spec fn hex_digit(value: u8) -> u8 {
  require value < 16

  u8(if value < 10 { '0' + value } else { 'A' + value - 10 })
}

// Adds the code's spelling to `line`. std's `percent_encode` would also escape the bytes above
// 0x7F.
pub fn add_escaped(edit line: List<u8>, code: [u8]) {
  claim line == old line + spelling(code)

  digits = "0123456789ABCDEF"
  for byte in code {
    if byte is '/' | '%' | 0x00..=0x1F | 0x7F {
      line.extend(['%', digits[byte / 16], digits[byte % 16]])
    } else {
      line.push(byte)
    }
  }
}

// Ordinary percent-decoding gives the code back, so no two codes are spelled the same.
pub proof fn spelling_reads_back(code: [u8]) {
  about spelling(code)
  claim spelling(code).percent_decoded(false) == some(code)

  if code.size > 0 {
    spelling_reads_back(code[1..])
    prove spelling(code) == byte_spelling(code[0]) + spelling(code[1..])
  }
}
