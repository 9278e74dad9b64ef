// Packs a reply into a size limit.

import ./contents { Contents }
import ./message { Header, header_size, max_message_size }
import ./reply { PackError, Packed, Reply }
import ./shedding { Selection, shed }
import ./writer { Writer }

must not panic

pub fn pack_reply(reply: Reply, limit: Int) -> Packed fails PackError {
  if limit < header_size { fail :limit_too_small }
  if limit > max_message_size { fail :limit_too_large }
  contents = Contents(reply)

  // Most replies fit, and never need to be grouped into sets.
  if contents.write(limit, _ => true) is some(writer) { return finish(reply, writer, []) }

  Selection { writer, is_kept } = shed(contents, limit) else fail :limit_too_small
  var omitted = List<Size>()
  for index, kept in is_kept {
    if not kept { omitted.push(index) }
  }

  finish(reply, writer, omitted)
}

fn finish(reply: Reply, take writer: Writer, take omitted: List<Size>) -> Packed fails PackError {
  is_truncated = omitted.any(index => reply.entries[index].role.is_required)
  header = Header { ..reply.header, is_response: true, is_truncated }
  flags = header.flags() else fail :bad_header
  Packed { bytes: writer.finish(header.id, flags), omitted, is_truncated }
}
