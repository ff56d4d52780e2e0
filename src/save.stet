// A saved game, and its bytes: a heading, a checksum, and then the Save.
import bytes { Bytes }
import crc
import ./compatibility { this_edition }
import ./history { History }
import ./pace { Speed }

pub const heading = "Three Tugs and a Tide\n"
const body_start = heading.size + 4

pub data Save { edition: Int, history: History, speed: Speed }

Save is Bytes { is_saved = true }

pub table Flaw  | reason: Str {
  empty         | "it's empty"
  not_a_save    | "it isn't a saved game"
  damaged       | "it's damaged or cut short"
  other_edition | "this version can't continue it exactly"
}

pub fn Save.new(take history: History, speed: Speed) -> Save {
  Save { edition: this_edition, history, speed }
}

pub fn Save.to_bytes(self) -> List<u8> { sealed(bytes.encode(self)) }

fn sealed(body: [u8]) -> List<u8> { concat([heading, crc.crc32(0, body).be_bytes(), body]) }

// It only needs as many of a file's bytes as the heading has.
pub fn check_heading(contents: [u8]) {
  if contents.is_empty() { fail Flaw.empty }
  if not heading.bytes.starts_with(contents.first_items(heading.size)) { fail Flaw.not_a_save }
}

pub fn Save.from_bytes(contents: [u8]) -> Save {
  check_heading(contents)
  checksum = contents.be32(heading.size) else fail Flaw.damaged
  body = contents[body_start..]
  if crc.crc32(0, body) != checksum { fail Flaw.damaged }

  // These are the bytes that were written, so if they make no sense, another version wrote them.
  found = bytes.try_decode<Save>(body) else fail Flaw.other_edition
  if found.edition != this_edition { fail Flaw.other_edition }
  found
}
