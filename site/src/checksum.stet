// Text that's stored with a checksum. Without one, a damaged number could quietly give other music,
// or music that's so long that the page never finishes replaying it.
import crc

fn checksum_of(body: Str) -> Text { crc.crc32(0, body).hex(8) }

pub fn seal(body: Str) -> Text { "{checksum_of(body)} {body}" }

// Returns none if the text is damaged.
pub fn unseal(text: Str) -> Str? {
  (checksum, some(body)) = text.cut(' ') else return none
  if checksum == checksum_of(body) { body } else { none }
}
