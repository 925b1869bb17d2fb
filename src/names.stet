// The small types that the routes and the stored data share.

// The limit keeps a change's number exact in every JSON reader.
pub type Change = Int where 0 <= it <= 999_999_999_999_999

// A change's build begins at edition 0, and state/mending.stet says when the next begins.
pub type Edition = Int where it >= 0

// Why a change won't build.
pub type Reason = Text where 1 <= it.size <= 500

pub const max_page_size = 1000
pub type PageSize = Int where 1 <= it <= max_page_size

// There's one spelling of each name, and it's safe in a path and in a file's name.
pub type Platform = Text
  where is_platform(it), "must be 1 to 64 lower-case letters, digits, hyphens or underscores"

fn is_platform(name: Str) -> Bool {
  1 <= name.size <= 64 and name.bytes.all(byte => byte is 'a'..='z' | '0'..='9' | '-' | '_')
}

expect is_platform("linux-x86_64") and is_platform("a".repeat(64))
expect not is_platform(each("", "Linux", "..", "a/b", "a b", "a".repeat(65)))
