# Reviews

## 2027-01-06, at 773a169
**No bug found.** Everything was tried through the C interface of a release build.

- About 310,000 generated replies and limits went through `pack`, `pack_padded` and `pack_series`,
  and were compared byte for byte with a model written apart from the project's own. They had mixed
  case, signatures, spare copies, several OPT records, and limits at and next to an exact fit. Half
  drew records of up to 17 KB. The only differences were in the sets chosen at limits over 16 KB,
  which NOTES.md allows (gap 4). Each message of a series was also decoded and packed again.
- Up to 200,000 records that are identical, differ only in case, class or a few middle bytes, or
  have very long names. Also 2,500 questions, 1,000 OPT records, and one of 16 KB. Time grew in
  step with the size, and no call took a second.
- 300,000 odd names as text, against a second parser, and back again.
- Four threads at once, results freed on another thread, damaged datagrams decoded and packed again,
  null empty lists, extreme limits and block sizes, and a bad role or too little memory inside
  `dnsfit_TRY`. valgrind found nothing.
- The small server, with 24 ordinary and odd datagrams.

### Gaps for the owner to decide
Each is as README.md or NOTES.md says, but could hurt a user. The question is example MX, and "MX",
"A×N" and "OPT" are as in the ticket on padding.

1. **A reply near its limit isn't padded, and no flag says so.** With blocks of 468 and a limit of
   1,232, MX, A×54, OPT gives 936 bytes, but A×55 gives 937, A×56 gives 953 and A×73 gives 1,225. An
   onlooker can tell those apart. At a limit of 512 it begins with A×26, at 473 bytes. Padding up to
   the limit would hide them, but not in whole blocks. This is NOTES.md's open question.
2. **An optional record can cost a client its answer.** Give example NS ns.example as an answer, and
   again as optional authority, at a limit of 45. That gives the answer, in 42 bytes. Spell the copy
   NS.example, which DNS takes for the same record, and the reply is truncated and has no records.
   The copy counts as new data, so it becomes required.
3. **OPT data that's already padded gets a second padding option,** which RFC 7830 forbids. OPT data
   of 00 0c 00 02 00 00 goes out followed by 00 0c 01 91 and 401 zeros. A server that passes on
   another's OPT record has to strip the padding first. The ticket says that data isn't looked into.
4. **Over 16 KB, a set can be left out with room to spare.** Give a required additional record of
   16,400 bytes, 100 addresses of one 70-byte name as optional authority, and an optional additional
   record of 60,000 bytes, at a limit of 20,000. The reply has 16,437 bytes and no addresses, though
   with them it would have 18,098. If all are required, and the addresses are answers, the truncated
   reply loses them likewise. The owner has accepted that this choice needn't be exact.
5. **A looping pointer in IPSECKEY, A6 or class CH A data is decoded without complaint,** and passed
   on as bytes. A caller that reads those names has to check them. The owner has accepted this too.

## 2027-01-06, at 4eb2019
**No bug found in the library.** The demo server has one small flaw, below. This review looked where
the last one didn't, again through the C interface of a release build.

- 600,000 generated datagrams, most of them damaged, went through `decode` and a second decoder.
  They had each type that has names, chains of about 128 pointers, and names near 16 KB. The two
  agreed on every record, and on the reason and offset of every refusal.
- Go's DNS parser read 16,000 messages from the three packing calls, and compressed them again for
  `decode`. Nothing changed. It also read transfers of IPv6 reverse zones.
- Transfers of 100,000 signed hosts, with the signatures beside their sets or apart, and one shaped
  like an IXFR. Bad questions, entries and limits together, which the three calls refuse alike.
- Inputs that are read-only and lie against an unreadable page, and results read once the datagram
  is gone. A forked child, a thread with 32 KB of stack, and a failing `getentropy`. Callers in C99
  and C++, linked statically, and in a shared object.
- Each escape in a name's text that's a digit and any two bytes.
- The small server, under sanitizers, with 18,144 mixes of name, type, class, opcode, question count
  and OPT records. Each reply had the right code and number of answers, and was within its limit.

**The demo server exits if it's paused and resumed.** Send it SIGSTOP and then SIGCONT while it
waits. It should go on serving, but it prints `recvfrom: Interrupted system call` and exits with 1.
That isn't counted as a bug, since it's a demo that stops by itself, says why, and loses nothing.

### More gaps for the owner to decide
These break no rule, but could hurt a user. Gaps 1 to 5 still stand.

6. **A question in mixed case can truncate a reply that would fit.** Give 30 addresses of
   pool.example as answers, at a limit of 512. Asked as pool.example, the reply has them all, in 510
   bytes. Asked as POOL.eXample, it's truncated and has none. Some resolvers mix the case of every
   query. README.md gives a way round it, which the demo server doesn't use.
7. **Go's parser refuses a reply whose names nest 11 deep.** For the question example, give one
   address each for a.example, a.a.example and so on, up to 11 a's. The 223 bytes are legal, but the
   last name goes through 11 pointers, and Go stops at 10. It reads the reply with 10 names. None
   of the ordinary replies or reverse zones that were tried went that deep.
8. **A stranger's datagram can take 20 ms and 3 MB to decode.** Fill 65,507 bytes with MINFO records
   whose three names each point at a name of 127 labels, reached through 127 pointers. Fifty of those
   a second keep a core busy. README.md gives 16 ms for such names. At 1,472 bytes it's 0.3 ms, so a
   server can guard itself by dropping large queries, but nothing tells it to.

## What the owner decided
Gaps 1 to 3 are fixed, and so are the demo server's part of gap 6 and its exit after a pause. Gaps
4, 5, 7 and 8 are accepted as they stand, and so is gap 6 for the library itself.
