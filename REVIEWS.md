# Reviews

## 2027-01-06, at 773a169
**No bug found.** Everything was tried through the C interface of a release build.

- About 310,000 generated replies and limits went through `pack`, `pack_padded` and `pack_series`,
  and were compared byte for byte with a model written apart from the project's own. They had mixed
  case, signatures, spare copies, several OPT records, and limits at and next to an exact fit. Half
  drew records of up to 17 KB. The only differences were in the sets chosen at limits over 16 KB,
  which NOTES.md allows (gap 4). Each message of a series was also decoded and packed again.
- Up to 200,000 records that are identical, differ only in case, class or a few middle bytes, or
  have very long names. Also 2,500 questions, 1,000 OPT records, and one of 16 KB. Time grew in
  step with the size, and no call took a second.
- 300,000 odd names as text, against a second parser, and back again.
- Four threads at once, results freed on another thread, damaged datagrams decoded and packed again,
  null empty lists, extreme limits and block sizes, and a bad role or too little memory inside
  `dnsfit_TRY`. valgrind found nothing.
- The small server, with 24 ordinary and odd datagrams.

### Gaps for the owner to decide
Each is as README.md or NOTES.md says, but could hurt a user. The question is example MX, and "MX",
"A×N" and "OPT" are as in the ticket on padding.

1. **A reply near its limit isn't padded, and no flag says so.** With blocks of 468 and a limit of
   1,232, MX, A×54, OPT gives 936 bytes, but A×55 gives 937, A×56 gives 953 and A×73 gives 1,225. An
   onlooker can tell those apart. At a limit of 512 it begins with A×26, at 473 bytes. Padding up to
   the limit would hide them, but not in whole blocks. This is NOTES.md's open question.
2. **An optional record can cost a client its answer.** Give example NS ns.example as an answer, and
   again as optional authority, at a limit of 45. That gives the answer, in 42 bytes. Spell the copy
   NS.example, which DNS takes for the same record, and the reply is truncated and has no records.
   The copy counts as new data, so it becomes required.
3. **OPT data that's already padded gets a second padding option,** which RFC 7830 forbids. OPT data
   of 00 0c 00 02 00 00 goes out followed by 00 0c 01 91 and 401 zeros. A server that passes on
   another's OPT record has to strip the padding first. The ticket says that data isn't looked into.
4. **Over 16 KB, a set can be left out with room to spare.** Give a required additional record of
   16,400 bytes, 100 addresses of one 70-byte name as optional authority, and an optional additional
   record of 60,000 bytes, at a limit of 20,000. The reply has 16,437 bytes and no addresses, though
   with them it would have 18,098. If all are required, and the addresses are answers, the truncated
   reply loses them likewise. The owner has accepted that this choice needn't be exact.
5. **A looping pointer in IPSECKEY, A6 or class CH A data is decoded without complaint,** and passed
   on as bytes. A caller that reads those names has to check them. The owner has accepted this too.
