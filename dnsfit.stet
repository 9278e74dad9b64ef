// Decodes DNS messages, and packs replies into a size limit.

import ./src/decoding
import ./src/input { Malformed }
import ./src/message { Header, Message }
import ./src/packing
import ./src/reply { PackError, Packed, Reply }

// A panic would end the server that calls this.
must not panic

// Turns a datagram into its questions and records. The result doesn't refer to the datagram.
export fn decode(datagram: [u8]) -> Message fails Malformed { decoding.read_message(datagram) }

// Reads just the header, so that a server can reply to a message that `decode` refused. Returns
// none if the datagram is too short to have one.
export fn decode_header(datagram: [u8]) -> Header? { decoding.read_header(datagram) }

// Packs a reply into at most `limit` bytes, leaving out whole sets if it has to. Optional sets go
// first, and the reply is marked as truncated if a required one goes too. An OPT record always
// stays.
export fn pack(reply: Reply, limit: Int) -> Packed fails PackError {
  packing.pack_reply(reply, limit)
}
