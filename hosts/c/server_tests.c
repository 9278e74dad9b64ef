// Sends three datagrams to a server that's listening on the given port, and checks its replies.
#include <arpa/inet.h>
#include <sys/socket.h>
#include <sys/time.h>

#include "expect.h"

static void send_datagram(int client, dnsfit_Bytes datagram) {
  EXPECT(send(client, datagram.data, datagram.size, 0) == (ssize_t)datagram.size);
}

static bool receives(int client, dnsfit_Bytes expected) {
  uint8_t reply[2048];
  ssize_t size = recv(client, reply, sizeof reply, 0);
  return size >= 0 && is_equal((dnsfit_U8List){reply, (size_t)size, 0}, expected);
}

int main(int argc, char **argv) {
  EXPECT(argc == 2);
  struct sockaddr_in server = {
      .sin_family = AF_INET, .sin_port = htons(atoi(argv[1])), .sin_addr = {htonl(INADDR_LOOPBACK)}};
  struct timeval patience = {.tv_sec = 30};
  int client = socket(AF_INET, SOCK_DGRAM, 0);
  EXPECT(setsockopt(client, SOL_SOCKET, SO_RCVTIMEO, &patience, sizeof patience) == 0);
  EXPECT(connect(client, (struct sockaddr *)&server, sizeof server) == 0);

  // Noise gets no reply, and a name that points to itself gets FORMERR.
  send_datagram(client, BYTES("noise"));
  send_datagram(client, BYTES("\0\7\0\0\0\1\0\0\0\0\0\0" "\300\14\0\1\0\1"));
  EXPECT(receives(client, BYTES("\0\7\200\1\0\0\0\0\0\0\0\0")));

  // The pool's addresses don't fit, so the reply has only the mail host's.
  send_datagram(client, BYTES("\0\10\0\0\0\1\0\0\0\0\0\0" "\7example\0\0\17\0\1"));
  EXPECT(receives(client, BYTES(
      "\0\10\204\0\0\1\0\2\0\1\0\1" "\7example\0\0\17\0\1"
      "\300\14" "\0\17\0\1\0\0\16\20" "\0\11" "\0\12\4pool\300\14"
      "\300\14" "\0\17\0\1\0\0\16\20" "\0\11" "\0\24\4mail\300\14"
      "\300\14" "\0\2\0\1\0\0\16\20" "\0\5" "\2ns\300\14"
      "\300\74" "\0\1\0\1\0\0\16\20" "\0\4" "\300\0\2\31")));
  puts("The server's tests passed.");
}
