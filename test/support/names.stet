// The longest names and lists of editions that the server takes.

// Returns a name of the greatest length, given a prefix of one letter. These sort by their numbers.
pub fn long(prefix: Str, number: Int) -> Text { "{prefix}{number.zero_pad(63)}" }

// Returns the most editions that a hold can have, in ASCII order from `long("e", first)`.
pub fn editions_from(first: Int) -> List<Text> { List.filled_by(32, at => long("e", first + at)) }

pub const longest_editions: Text = editions_from(0).join(" ")
