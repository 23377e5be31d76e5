// Replaces parts of a text, and leaves the rest exactly as it was.
import ./words { between }

// `start` and `end` are byte offsets.
pub data Replacement { start: Size, end: Size, text: Text } where start <= end

pub fn splice(text: Str, replacements: [Replacement]) -> Text {
  claim is_spliced(result.bytes, text.bytes, replacements)

  var spliced = "", copied: Size = 0
  for at, replacement in replacements {
    // All of the old text before `copied` has been kept or replaced.
    invariant copied == end_of(replacements[..at])
    invariant spliced.bytes == up_to(text.bytes, replacements[..at])

    spliced.add(between(text, copied, replacement.start))
    spliced.add(replacement.text)
    copied = replacement.end
  }

  spliced + between(text, copied, text.size)
}

// The replacements are in order and apart, and `spliced` has all of the text around them.
pub spec fn is_spliced(spliced: [u8], text: [u8], replacements: [Replacement]) -> Bool {
  every i in 1..replacements.size { replacements[i - 1].end <= replacements[i].start }
    and end_of(replacements) <= text.size
    and spliced == up_to(text, replacements) + text[end_of(replacements)..]
}

spec fn end_of(replacements: [Replacement]) -> Int { replacements.last()?.end else 0 }

// The new text up to the end of the last replacement. Before each one comes all of the old text
// since the one before it.
spec fn up_to(text: [u8], replacements: [Replacement]) -> [u8] {
  last = replacements.last() else return []
  earlier = replacements[..replacements.size - 1]
  up_to(text, earlier) + (text.slice(end_of(earlier), last.start) else []) + last.text.bytes
}
