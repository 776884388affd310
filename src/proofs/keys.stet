// What a key's characters say about its bytes.
part of keys

// In UTF-8, a byte of ASCII is a character by itself.
proof fn has_no_control_byte(key: [u8]) {
  require is_utf8(key), every point in utf8_chars(key) { point >= 0x20 and point != 0x7f }
  decreases key.size
  claim every byte in key { byte >= ' ' and byte != 0x7f }

  if key.size > 0 { has_no_control_byte(key[utf8_width(key[0])..]) }
}
