# Notes

## Open questions
None.

## Rules that must always hold
For a series, the reply in these rules is all of its messages together, and the limit is for each.

1. A reply never exceeds its limit.
2. A reply never holds part of a set of records with the same name and type. A name's RRSIG records
   are one set for each type that they cover.
3. The truncation flag is set exactly when required records were omitted.
4. Optional records are shed first: no optional set or spare copy takes the room that a required
   record needs. A reply is only truncated if its required sets and any OPT record don't fit.
5. A client reads back every record that I passed, unchanged, except those listed as omitted.
   The only change is the padding option that `pack_padded` adds to an OPT record.
6. Pointers that loop or point forward are refused.
7. No datagram can crash my server or hang it.
8. No pointer is written in the data of a type that a client may not know.
9. A signature that I offer as optional never truncates a reply, unless it adds to required
   signatures of the same name and covered type. The rules for sets come first in two corners. If
   one optional signature adds to required ones, optional copies of those become required with it.
   And over 16 KB, any optional record can end the case in which everything fits, and so truncate a
   reply whose required sets don't fit alone.
10. A reply never holds a set without the signatures that I gave for it, or those without the set,
    unless I made just one of the two required.
11. A client that reads a series in order gets every required record other than OPT exactly once,
    unchanged, in its section and in order.
12. No message of a series exceeds the limit, and each can be read without the others.
13. A group is never split between messages if it would fit in one of its own.
14. If a reply that I ask to pad has an OPT record and four bytes to spare, its size is a multiple
    of the block size or exactly the limit, and never over the limit.
15. But for the padding option, a client reads from `pack_padded` just what it would from `pack`.
16. Optional records that only repeat the required ones of their set never truncate a reply whose
    required sets fit.
17. A padding option is never added to an OPT record that has one.

## Other rules
Decoding:
- A pointer has to lead past the header, to labels that begin and end before the labels that it
  follows. One that leads back into its own name counts as a loop.
- A label has at most 63 bytes, and a name 255. A name may go through 128 pointers, which is one for
  each label that it could have.
- A message is refused whole if it's cut short, even with its truncation flag set, or has bytes after
  its last record, or is over 65,535 bytes.
- Pointers are followed in the data of the types that RFC 3597 lists, and of NSAP-PTR, KX, DNAME,
  RRSIG, NSEC, TALINK, SVCB, HTTPS, DSYNC, LP, TKEY and TSIG. That data has to have its type's shape,
  though an update's record of class NONE or ANY may have none. Where what follows the name varies
  in size, as in TSIG, that part isn't checked.
- Other data isn't looked into, in either direction, so an A record of 5 bytes is passed on. An OPT
  record is decoded like any other.
- That includes the data of A6, IPSECKEY, HIP, AMTRELAY and class CH A records, though it may have
  names. A pointer there is passed on as data, even if it loops.

Packing:
- A set spans sections, and ignores ASCII case and class. An optional record that adds new data to a
  required set becomes required, with the rest of that set, and can cause a truncation. If a set's
  optional records only repeat its required ones, they're spare copies, and are shed first.
- An optional record repeats a required one of its set if it has the same class and data. Its TTL
  may differ. So may the ASCII case of the names in its data, for the types of RFC 1035 and for RP,
  AFSDB, RT, SIG, PX, NXT, SRV, NAPTR, KX, DNAME and RRSIG. All other bytes have to match, and so
  does all of the data of other types and of a class CH A record, which isn't looked into. A copy
  that's kept has its own spelling.
- A signature is an RRSIG record, and covers the type in the first two bytes of its data. A name's
  RRSIG records that have no data are one set. The older SIG is a type like any other.
- Signatures go by themselves if their set isn't among the entries, if they cover OPT or RRSIG, or
  if they have no data.
- Spare copies of a set go with its signatures if those are optional or spare too, and the reverse.
- A set and the signatures that go with it take the turn of the first entry among them, and count as
  one set in the rules for replies over 16 KB.
- An OPT record is never shed, whatever its role, so it can take an answer's room.
- Suffixes are only shared if their case matches, so that each name reads back as it was given.
- Names in a record's data are only shared for the types of RFC 1035, such as NS, CNAME, SOA and MX.
- Records keep their order within a section, and duplicates aren't merged.
- Over 16 KB the choice of sets needn't be exact, since a pointer reaches no further. Each set is
  measured at the end of the message, so one that goes ahead of those already chosen can make them
  grow. The last sets chosen are then dropped: one, then two more, then four more, until it fits.
  That may be more than had to go, even all of the optional sets, but it never causes a truncation.
- Unless everything fits, the required sets have to fit by themselves. So a reply over 16 KB is
  truncated even if an optional record would have made room, by bringing a name within reach.
- One bad question or entry fails the call, even if it would have been omitted.
- The limit may be below 512, and can't be over 65,535. To add a TSIG record, take its size off the
  limit, and append it afterward.
- OPT records aren't counted, and their name isn't checked. Only `pack_padded` checks their place.

Padding:
- `pack_padded` keeps the same records as `pack`, with the same omitted list and truncation flag.
- If any entry is an OPT record, the last entry for the additional section has to be one, even if
  that entry would be omitted. Entries for other sections may follow it. Only that one is padded.
- The option (RFC 7830) has the fewest zeros, possibly none, that make the size a multiple of the
  block size or exactly the limit. It follows the caller's own OPT data.
- The call fails if the record to be padded already has a padding option, even with no room to pad.
  Options are read from the start of its data: a code, a count, and that many bytes. Other OPT
  records aren't looked into, and nor is this one by the other calls.
- An option that's cut short doesn't count, and is passed on. The padding still follows it, so a
  client reads the padding as more of that option.
- A reply gets no option if it has no OPT record, or fewer than four bytes to spare.
- The block size is from 1 to 65,535, even with no OPT record. It may be over the limit.
- Whatever `pack` refuses comes first, then `bad_block_size`, `misplaced_opt` and `already_padded`.
- The padding doesn't allow for a TSIG record that's appended afterward.

Packing a series:
- There's at least one message, and no cap on messages or entries. Each has the header, the
  questions and any OPT record, and is byte for byte what `pack` makes of those and its own entries.
  None is marked as truncated.
- The rules for sets, signatures and spare copies, applied to the whole reply, say what's required.
- Required records go out by section, and within a section in the order given. A set's records are
  never gathered up.
- A group is a run of neighbours in that order that `pack` keeps together: records of one set, and
  its signatures. It may span sections. An OPT record is in no group, and doesn't interrupt one.
- A message takes the next group if all of it fits. But once it holds all or part of a group and has
  16,384 bytes or more, counting any OPT record, it takes no further group.
- A group that isn't taken begins a new message. If it doesn't fit there, it's split between
  records, and each message takes as many as fit in the limit. More groups may follow its last part.
- Optional sets and spare copies never add a message or move a required record. They're tried in the
  last message only, by `pack`'s rules, up to its limit, and those left out are listed.
- Whatever `pack` refuses is refused in the same way, and that comes first. Otherwise the call fails
  with `entry_too_large` if a required record can't fit with just the header, the questions and any
  OPT record, and gives the first such entry to go out. A call that fails returns no messages.
- That's so even if the record would fit behind another, which brings its names within reach.
- Over 16 KB, one more record can make a message smaller, if it brings the names of several OPT
  records within reach. A part of a split group then ends where the next record wouldn't fit, even
  if a still longer part would. With at most one OPT record that isn't named the root, that can't be.
- Time and memory grow in step with the reply's size, even when one set is huge.

The server in hosts/c:
- Each answer's name is spelled as in the question. Supporting records, and names in data, keep the
  zone's spelling, so a question in another case may leave room for fewer optional records.
- A query for ANY gets all of the name's records as answers, with the usual supporting records, or
  NXDOMAIN if there's no such name. The NS set isn't repeated as authority if it's an answer.
- A query for AXFR or IXFR gets NOTIMP, whatever its name and class.
- A query that has more than one OPT record, in any sections, gets FORMERR with one OPT record.
- If several apply, an unknown opcode's NOTIMP comes first, then FORMERR, BADVERS, a transfer's
  NOTIMP, and REFUSED.
- It goes on serving after it's paused and resumed. A pause doesn't count as a datagram, and its
  minute of waiting begins again.
