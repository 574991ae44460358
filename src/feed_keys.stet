// A key names a tenancy's feed, and is all that keeps others from finding it.
import clock

const key_size = 32
const alphabet = "abcdefghijklmnopqrstuvwxyz0123456789"

pub type FeedKey = Text where it.size == key_size and it.bytes.all(b => b is 'a'..='z' | '0'..='9')

pub fn generate() -> FeedKey {
  var key = ""
  for _ in 0..key_size { key.push(alphabet[clock.random_id(alphabet.size)]) }
  key
}
