// Both files pad their text with zero bytes.

pub fn strip(padded: [u8]) -> [u8] {
  claim result == unpadded(padded)

  last = padded.find_last_where(byte => byte != 0) else return padded[..0]
  padded[..last + 1]
}

pub spec fn unpadded(bytes: [u8]) -> [u8] {
  if bytes.last() == some(0) { unpadded(bytes[..bytes.size - 1]) } else { bytes }
}
