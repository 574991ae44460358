// A key names a tenancy's feed, and is all that keeps others from finding it.
import clock

const key_size = 32

fn is_key_character(byte: u8) -> Bool { byte is 'a'..='z' | '0'..='9' }

const alphabet: List<u8> = List.filled_by(128, code => u8(code)).filter(is_key_character)

pub type FeedKey = Text where it.size == key_size and it.bytes.all(is_key_character)

// Whether any part of the text could be a key.
pub fn could_be_in(text: Str) -> Bool {
  claim every key: FeedKey {
    if text.contains(key) { result }
  }

  for start in 0..text.size - key_size + 1 {
    invariant every key: FeedKey {
      every earlier in 0..start { text.bytes[earlier..earlier + key_size] != key.bytes }
    }

    if text.bytes[start..start + key_size].all(is_key_character) { return true }
  }

  false
}

pub fn generate() -> FeedKey {
  var key = ""
  for _ in 0..key_size { key.push(alphabet[clock.random_id(alphabet.size)]) }
  key
}
