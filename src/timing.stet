// Checks the lines about time, which an answer has to repeat (RFC 8866, sections 5.9 to 5.11).

// Whether this is the value of a t=, r= or z= line, as its letter says.
pub fn is_valid(letter: Str, value: Str) -> Bool {
  words = value.split(' ').filter(word => not word.is_empty())
  match letter {
    "t" => words.size == 2 and words.all(word => is_whole(word))
    "r" => words.size >= 3 and words.all(word => is_time(word))
    else => words.size > 0
      and words.chunks(2).all(
        pair => pair is [start, offset] and is_whole(start) and is_time(offset.trim_prefix("-"))
      )
  }
}

// The number is only copied, so it may have any size.
fn is_whole(word: [u8]) -> Bool { word.size > 0 and word.all(byte => byte.is_digit()) }

fn is_time(word: [u8]) -> Bool {
  has_unit = word.last() is some('d' | 'h' | 'm' | 's')
  is_whole(if has_unit { word[..word.size - 1] } else { word })
}
