// Replaces parts of a text, and leaves the rest exactly as it was.
import ./words { between }

// `start` and `end` are byte offsets.
pub data Replacement { start: Size, end: Size, text: Text }

pub fn splice(text: Str, replacements: [Replacement]) -> Text {
  var spliced = "", copied: Size = 0
  for replacement in replacements {
    spliced.add(between(text, copied, replacement.start))
    spliced.add(replacement.text)
    copied = replacement.end
  }

  spliced + between(text, copied, text.size)
}
