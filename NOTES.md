# Notes

## Open questions
- **Does a set span sections?** SPEC.md says that a set is the records with the same name and type,
  so it does here. An optional record that adds new data to a required set becomes required, with
  the rest of that set, and can cause a truncation. The alternative is a set for each section.
- **Should signatures follow the set that they sign?** SPEC.md doesn't mention DNSSEC, so all of a
  name's RRSIG records are one set of their own. So an optional NS set's signature becomes required
  along with an answer's, and can cause a truncation. The alternative is to group each with its set.
- **Should an OPT record that's marked optional be shed?** It never is, as RFC 6891 asks, so it can
  take an answer's room. SPEC.md makes no exception for it.
- **Should suffixes be shared whatever their case?** They aren't, so a question for `eXample` costs
  the reply another copy of the name, which can truncate it. If they were, a record's name could
  read back in the question's case.
- **Does the choice of sets have to be exact over 16 KB?** By the rules under Packing, such a reply
  can omit sets that would fit, and at worst all of the optional ones. An exact choice would write
  the message again for each set.
- **Should the names in A6, IPSECKEY, HIP and AMTRELAY data be checked?** They aren't, since their
  place or number depends on other fields. No pointer belongs there, but one is passed on as data,
  even if it loops. The same goes for an A record of the class CH.

## Rules that must always hold
1. A reply never exceeds its limit.
2. A reply never holds part of a set of records with the same name and type.
3. The truncation flag is set exactly when required records were omitted.
4. Optional records are shed first: no optional set or spare copy takes the room that a required
   record needs. A reply is only truncated if its required sets and any OPT record don't fit.
5. A client reads back every record that I passed, unchanged, except those listed as omitted.
6. Pointers that loop or point forward are refused.
7. No datagram can crash my server or hang it.
8. No pointer is written in the data of a type that a client may not know.

## Other rules
Decoding:
- A pointer has to lead past the header, to labels that begin and end before the labels that it
  follows. One that leads back into its own name counts as a loop.
- A label has at most 63 bytes, and a name 255. A name may go through 128 pointers, which is one for
  each label that it could have.
- A message is refused whole if it's cut short, even with its truncation flag set, or has bytes after
  its last record, or is over 65,535 bytes.
- Pointers are followed in the data of the types that RFC 3597 lists, and of NSAP-PTR, KX, DNAME,
  RRSIG, NSEC, TALINK, SVCB, HTTPS, DSYNC, LP, TKEY and TSIG. That data has to have its type's shape,
  though an update's record of class NONE or ANY may have none. Where what follows the name varies
  in size, as in TSIG, that part isn't checked.
- Other data isn't looked into, in either direction, so an A record of 5 bytes is passed on. An OPT
  record is decoded like any other.

Packing:
- Sets ignore ASCII case and class. Suffixes are only shared if their case matches, so that each name
  reads back as it was given.
- An optional record repeats a required one of its set if it has the same class, and the same data
  byte for byte. Its TTL may differ.
- Names in a record's data are only shared for the types of RFC 1035, such as NS, CNAME, SOA and MX.
- Records keep their order within a section, and duplicates aren't merged.
- A pointer reaches only the first 16 KB. In a longer reply, each set is measured at the end of the
  message, so one that goes ahead of those already chosen can make them grow. The last sets chosen
  are then dropped: one, then two more, then four more, until it fits. That may be more than had to
  go, but it never causes a truncation.
- Unless everything fits, the required sets have to fit by themselves. So a reply over 16 KB is
  truncated even if an optional record would have made room, by bringing a name within reach.
- One bad question or entry fails the call, even if it would have been omitted.
- The limit may be below 512, and can't be over 65,535. To add a TSIG record, take its size off the
  limit, and append it afterward.
- OPT records aren't counted, and their name and section aren't checked.

The server in hosts/c:
- It answers a query for ANY or AXFR as one for a type that the name doesn't have, and ignores a
  second OPT record.
