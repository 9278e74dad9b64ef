// Sends three datagrams to a server that's listening on the given port, and checks its replies.
#include "client.h"

int main(int argc, char **argv) {
  EXPECT(argc == 2);
  int client = connect_to(argv[1]);

  // Noise gets no reply, and a name that points to itself gets FORMERR.
  send_datagram(client, BYTES("noise"));
  send_datagram(client, BYTES("\0\7\0\0\0\1\0\0\0\0\0\0" "\300\14\0\1\0\1"));
  EXPECT(receives(client, LIST("\0\7\200\1\0\0\0\0\0\0\0\0")));

  // The pool's addresses don't fit, so the reply has only the mail host's.
  send_datagram(client, BYTES("\0\10\0\0\0\1\0\0\0\0\0\0" "\7example\0\0\17\0\1"));
  EXPECT(receives(client, LIST(
      "\0\10\204\0\0\1\0\2\0\1\0\1" "\7example\0\0\17\0\1"
      "\300\14" "\0\17\0\1\0\0\16\20" "\0\11" "\0\12\4pool\300\14"
      "\300\14" "\0\17\0\1\0\0\16\20" "\0\11" "\0\24\4mail\300\14"
      "\300\14" "\0\2\0\1\0\0\16\20" "\0\5" "\2ns\300\14"
      "\300\74" "\0\1\0\1\0\0\16\20" "\0\4" "\300\0\2\31")));
  puts("The server's tests passed.");
}
