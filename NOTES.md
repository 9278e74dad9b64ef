# Notes

## Open questions
- **Does rule 9 outrank the rules for sets?** They clash in two places, where signatures are treated
  as any other set is. If one optional signature adds to required ones, then optional copies of those
  become required with it, though the copies add nothing. And over 16 KB, any optional record can end
  the case in which everything fits, and so truncate a reply whose required sets don't fit alone.

## Rules that must always hold
1. A reply never exceeds its limit.
2. A reply never holds part of a set of records with the same name and type. A name's RRSIG records
   are one set for each type that they cover.
3. The truncation flag is set exactly when required records were omitted.
4. Optional records are shed first: no optional set or spare copy takes the room that a required
   record needs. A reply is only truncated if its required sets and any OPT record don't fit.
5. A client reads back every record that I passed, unchanged, except those listed as omitted.
6. Pointers that loop or point forward are refused.
7. No datagram can crash my server or hang it.
8. No pointer is written in the data of a type that a client may not know.
9. A signature that I offer as optional never truncates a reply, unless it adds to required
   signatures of the same name and covered type.
10. A reply never holds a set without the signatures that I gave for it, or those without the set,
    unless I made just one of the two required.

## Other rules
Decoding:
- A pointer has to lead past the header, to labels that begin and end before the labels that it
  follows. One that leads back into its own name counts as a loop.
- A label has at most 63 bytes, and a name 255. A name may go through 128 pointers, which is one for
  each label that it could have.
- A message is refused whole if it's cut short, even with its truncation flag set, or has bytes after
  its last record, or is over 65,535 bytes.
- Pointers are followed in the data of the types that RFC 3597 lists, and of NSAP-PTR, KX, DNAME,
  RRSIG, NSEC, TALINK, SVCB, HTTPS, DSYNC, LP, TKEY and TSIG. That data has to have its type's shape,
  though an update's record of class NONE or ANY may have none. Where what follows the name varies
  in size, as in TSIG, that part isn't checked.
- Other data isn't looked into, in either direction, so an A record of 5 bytes is passed on. An OPT
  record is decoded like any other.
- That includes the data of A6, IPSECKEY, HIP, AMTRELAY and class CH A records, though it may have
  names. A pointer there is passed on as data, even if it loops.

Packing:
- A set spans sections, and ignores ASCII case and class. An optional record that adds new data to a
  required set becomes required, with the rest of that set, and can cause a truncation. If a set's
  optional records only repeat its required ones, they're spare copies, and are shed first.
- An optional record repeats a required one of its set if it has the same class, and the same data
  byte for byte. Its TTL may differ.
- A signature is an RRSIG record, and covers the type in the first two bytes of its data. A name's
  RRSIG records that have no data are one set. The older SIG is a type like any other.
- Signatures go by themselves if their set isn't among the entries, if they cover OPT or RRSIG, or
  if they have no data.
- Spare copies of a set go with its signatures if those are optional or spare too, and the reverse.
- A set and the signatures that go with it take the turn of the first entry among them, and count as
  one set in the rules for replies over 16 KB.
- An OPT record is never shed, whatever its role, so it can take an answer's room.
- Suffixes are only shared if their case matches, so that each name reads back as it was given.
- Names in a record's data are only shared for the types of RFC 1035, such as NS, CNAME, SOA and MX.
- Records keep their order within a section, and duplicates aren't merged.
- Over 16 KB the choice of sets needn't be exact, since a pointer reaches no further. Each set is
  measured at the end of the message, so one that goes ahead of those already chosen can make them
  grow. The last sets chosen are then dropped: one, then two more, then four more, until it fits.
  That may be more than had to go, even all of the optional sets, but it never causes a truncation.
- Unless everything fits, the required sets have to fit by themselves. So a reply over 16 KB is
  truncated even if an optional record would have made room, by bringing a name within reach.
- One bad question or entry fails the call, even if it would have been omitted.
- The limit may be below 512, and can't be over 65,535. To add a TSIG record, take its size off the
  limit, and append it afterward.
- OPT records aren't counted, and their name and section aren't checked.

The server in hosts/c:
- A query for ANY gets all of the name's records as answers, with the usual supporting records, or
  NXDOMAIN if there's no such name. The NS set isn't repeated as authority if it's an answer.
- A query for AXFR or IXFR gets NOTIMP, whatever its name and class.
- A query that has more than one OPT record, in any sections, gets FORMERR with one OPT record.
- If several apply, an unknown opcode's NOTIMP comes first, then FORMERR, BADVERS, a transfer's
  NOTIMP, and REFUSED.
