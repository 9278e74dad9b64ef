# Notes

## Open questions
None.

## Rules that must always hold
For a series, the reply in these rules is all of its messages together.

1. No message exceeds its limit, whether it's plain, padded or one of a series.
2. A reply never holds part of a set of records with the same name and type. A name's RRSIG records
   are one set for each type that they cover.
3. A reply never holds a set without the signatures that I gave for it, or those without the set,
   unless I made just one of the two required.
4. The truncation flag is set exactly when required records were omitted.
5. Optional records are shed first: no optional set or spare copy takes the room that a required
   record needs. A reply is only truncated if its required sets and any OPT record don't fit. So no
   optional record truncates a reply, even if it's a signature or a copy, but for two corners:
   - One that adds new data to a required set becomes required, and so do any copies in that set.
   - Over 16 KB, any optional record can end the case in which everything fits, and so truncate a
     reply whose required sets don't fit alone.
6. A client reads back every record that I passed, unchanged, except those listed as omitted. The
   only change is the option that `pack_padded` adds to an OPT record. But for that, a client reads
   from `pack_padded` just what it would from `pack`.
7. Each message of a series can be read without the others. A client that reads them in order gets
   every required record other than OPT exactly once, in its section and in order.
8. A group is never split between messages if it would fit in one of its own.
9. If a reply that I ask to pad has an OPT record and four bytes to spare, its size is a multiple of
   the block size or exactly the limit.
10. A padding option is never added to an OPT record that has one.
11. No pointer is written in the data of a type that a client may not know.
12. Pointers that loop or point forward are refused.
13. No datagram can crash my server or hang it.

## Other rules
These add to what SPEC.md and README.md say.

Decoding:
- A pointer has to lead past the header, to labels that begin and end before the labels that it
  follows. One that leads back into its own name counts as a loop.
- A label has at most 63 bytes, and a name 255. A name may go through 128 pointers, which is one for
  each label that it could have.
- A message is refused whole if it's cut short, even with its truncation flag set, or has bytes after
  its last record, or is over 65,535 bytes.
- Pointers are followed in the data of the types that RFC 3597 lists, and of NSAP-PTR, KX, DNAME,
  RRSIG, NSEC, TALINK, SVCB, HTTPS, DSYNC, LP, TKEY and TSIG. That data has to have its type's shape,
  though an update's record of class NONE or ANY may have none. Where what follows the name varies
  in size, as in TSIG, that part isn't checked.
- The data of A6, IPSECKEY, HIP, AMTRELAY and class CH A records isn't looked into, in either
  direction, though it may have names. A pointer there is passed on as data, even if it loops.

Packing:
- A set spans sections, and ignores ASCII case and class.
- An optional record repeats a required one of its set if it has the same class and data. Its TTL
  may differ. So may the ASCII case of the names in its data, for the types of RFC 1035 and for RP,
  AFSDB, RT, SIG, PX, NXT, SRV, NAPTR, KX, DNAME and RRSIG. All other bytes have to match, and so
  does all of the data of other types and of a class CH A record. A copy that's kept has its own
  spelling.
- Only an RRSIG record counts as a signature. It covers the type in the first two bytes of its data.
  A name's RRSIG records that have no data are one set.
- Signatures go by themselves if their set isn't among the entries, or if they have no data.
- A set and the signatures that go with it take the turn of the first entry among them, and count as
  one set in the rules for replies over 16 KB.
- An OPT record stays whatever its role, so it can take an answer's room. OPT records aren't
  counted, and their name isn't checked. Only `pack_padded` checks their place.
- Every suffix that a pointer can reach is shared if its case matches, but the names in a record's
  data only take part for the types of RFC 1035, such as NS, CNAME, SOA and MX.
- Duplicates aren't merged.
- Each set is measured at the end of the message. A pointer only reaches the first 16 KB, so in a
  longer reply a set that goes ahead of those already chosen can make them grow. The last sets
  chosen are then dropped: one, then two more, then four more, until it fits. That may be more than
  had to go, even all of the optional sets, but it never causes a truncation.
- Unless everything fits, the required sets have to fit by themselves, even if an optional record
  would have made room by bringing a name within a pointer's reach.
- One bad question or entry fails the call, even if it would have been omitted.
- The limit may be below 512, and can't be over 65,535. To add a TSIG record, take its size off the
  limit, and append it afterward.

Padding:
- An OPT record is misplaced even if the additional entries after it would be omitted. Entries for
  other sections may follow it.
- To find a padding option, the data of the record to be padded is read from its start: a code, a
  count, and that many bytes. No other OPT record's data is ever looked into.
- An option that's cut short doesn't count, and is passed on. The padding still follows it, so a
  client reads the padding as more of that option.
- The block size is checked even if there's no OPT record. It may be over the limit.
- The padding doesn't allow for a TSIG record that's appended afterward.

Packing a series:
- There's no cap on messages or entries. Time and memory grow in step with the reply's size, even
  when one set is huge.
- Each message is byte for byte what `pack` makes of the header, the questions, any OPT record and
  that message's own entries.
- The rules for sets, signatures and spare copies, applied to the whole reply, say what's required.
- A set's records are never gathered up into one group, but a group may span sections. An OPT record
  is in no group, and doesn't interrupt one.
- A message takes the next group if all of it fits. The stop at 16,384 bytes counts any OPT record,
  and only applies once the message holds all or part of a group.
- A group that isn't taken begins a new message. If it doesn't fit there, it's split between
  records, and each message takes as many as fit in the limit. More groups may follow its last part.
- Optional sets and spare copies are tried by `pack`'s rules, up to the last message's limit. They
  never add a message or move a required record.
- Whatever `pack` refuses has the same reason here, and comes before `entry_too_large`.
- A record is too large if it can't fit with just the header, the questions and any OPT record, even
  if it would fit behind another that brings its names within reach.
- Over 16 KB, one more record can make a message smaller, if it brings the names of several OPT
  records within reach. A part of a split group then ends where the next record wouldn't fit, even
  if a still longer part would. With at most one OPT record that isn't named the root, that can't be.

The server in hosts/c:
- Each answer's name is spelled as in the question. Supporting records, and names in data, keep the
  zone's spelling, so a question in another case may leave room for fewer optional records.
- A query for ANY gets all of the name's records as answers, with the usual supporting records, or
  NXDOMAIN if there's no such name. The NS set isn't repeated as authority if it's an answer.
- A query for AXFR or IXFR gets NOTIMP, whatever its name and class.
- A query that has more than one OPT record, in any sections, gets FORMERR with one OPT record.
- If several apply, an unknown opcode's NOTIMP comes first, then FORMERR, BADVERS, a transfer's
  NOTIMP, and REFUSED.
- It goes on serving after it's paused and resumed. A pause doesn't count as a datagram, and its
  minute of waiting begins again.
