// Wraps a save's bytes so that damage shows. A file is a tag, the CRC-32 of the body, and the body.
import crc

const tag: [u8; 4] = ['D', 'U', 'N', 'E']
const header_size = 8

pub spec fn holds(file: [u8], body: [u8]) -> Bool {
  file.size >= header_size
    and file[..4] == tag
    and big_endian(file[4..header_size]) == crc.crc32_of(0, body)
    and file[header_size..] == body
}

pub fn seal(body: [u8]) -> List<u8> {
  claim holds(result, body)

  var file = List<u8>()
  file.extend(tag)
  file.put_be32(crc.crc32(0, body))
  file.extend(body)
  file
}

// Returns the body, or none if the file is damaged.
pub fn unseal(file: [u8]) -> [u8]? {
  // The first saves were a bare body. Two bytes decide, so that damage to one can't skip the check.
  if file.get(0) != tag[0] and file.get(1) != tag[1] { return file }

  checksum = try file.be32(tag.size)
  body = file[header_size..]
  if file.starts_with(tag) and checksum == crc.crc32(0, body) { body } else { none }
}

pub proof fn shows_damage(file: [u8], body: [u8], damaged: [u8], at: Size, byte: u8) {
  require holds(file, body)
  require at < file.size and byte != file[at] and damaged == file.with_item_at(at, byte)
  claim unseal(damaged) is none

  if at >= header_size {
    crc.crc32_shows_change(0, body, at - header_size, byte)
  } else {
    prove damaged[header_size..] == body
  }
}
