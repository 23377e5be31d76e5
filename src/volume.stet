// An edited volume, as it's stored.

pub type Title = Text where not it.is_blank() and it.size <= 1_000, "must have 1 to 1,000 bytes"

pub data Volume { title: Title }
