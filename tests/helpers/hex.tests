// Reads bytes that are written in hex, with any spaces and line breaks between them.
import codec

pub fn from_hex(hex: Str) -> List<u8> {
  codec.from_hex(hex.words().list().join("")) else panic("it's hex")
}
