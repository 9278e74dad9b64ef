# Notes

## Open questions
- **Does a set span sections?** SPEC.md says that a set is the records with the same name and type,
  so it does here. If an answer is repeated as an optional supporting record, the copy becomes
  required too, and can cause a truncation. A server shouldn't pass such copies (RFC 2181, 5.5).
- **Should signatures follow the set that they sign?** SPEC.md doesn't mention DNSSEC, so all of a
  name's RRSIG records are one set of their own. A server that signs its zones would want more.

## Rules that must always hold
1. A reply never exceeds its limit.
2. A reply never holds part of a set of records with the same name and type.
3. The truncation flag is set exactly when required records were omitted.
4. Optional records are shed first: none takes the room that a required one needs.
5. A client reads back every record that I passed, unchanged, except those listed as omitted.
6. Pointers that loop or point forward are refused.
7. No datagram can crash my server or hang it.
