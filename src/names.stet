// The names and numbers that clients use. Each is checked once, where it's read.

pub const max_name_size = 64
pub const max_editions = 32

// Names are compared byte for byte.
pub type Name = Text where is_name(it)

pub type Barcode = Name
pub type Branch = Name
pub type Patron = Name
pub type Title = Name
pub type Edition = Name

// The editions that a patron accepts. If it's empty, they accept any.
pub type Editions = List<Edition> where it.size <= max_editions

// Holds are numbered from 1 in the order that they're placed, so a lower number is an older hold.
pub type HoldId = Int

// The number beside a book on a pull list, which a report has to repeat. A book gets a new one each
// time that it's scanned, so a report from before then can be told apart.
pub type Slip = Int

fn is_name(text: Str) -> Bool {
  1 <= text.size <= max_name_size and text.bytes.all(byte => byte is '!'..='~')
}
