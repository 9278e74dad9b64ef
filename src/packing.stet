// Packs a reply into a size limit.

import ./contents { Contents }
import ./message { Header, header_size, max_message_size }
import ./reply { PackError, Packed, Reply }

must not panic

pub fn pack_reply(reply: Reply, limit: Int) -> Packed fails PackError {
  if limit < header_size { fail :limit_too_small }
  if limit > max_message_size { fail :limit_too_large }
  header = Header { ..reply.header, is_response: true, is_truncated: false }
  flags = header.flags() else fail :bad_header

  contents = Contents(reply)
  writer = contents.write(limit, _ => true) else fail :limit_too_small
  Packed { bytes: writer.finish(header.id, flags) }
}
