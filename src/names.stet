// What parties, channels and files are called.

const name_characters = ascii_set("abcdefghijklmnopqrstuvwxyz0123456789-")

pub type Name = Text
  where 1 <= it.size <= 64 and it.bytes.all(byte => name_characters.has(byte)),
    "must be 1 to 64 lower-case letters, digits and hyphens"

// A file's place in its channel, or a revision's in its file.
pub type Number = Int where it >= 1

pub data FileId { channel: Name, number: Number }
pub FileId is Ordered

pub fn FileId.text(self) -> Text { "{@channel}:{@number}" }

// Reads what `text` writes, such as "payouts:7".
pub fn FileId.parse(text: Str) -> FileId? {
  (channel, digits) = text.cut(':')
  FileId { channel: try Name.of(channel), number: try Number.of(try (try digits).to_int()) }
}

// So a prerequisite is the file that its sender named.
pub proof fn id_reads_back(id: FileId) { claim FileId.parse(id.text()) == id }
