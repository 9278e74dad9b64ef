// A UDP client, for the programs that test the server.
#include <arpa/inet.h>
#include <errno.h>
#include <sys/socket.h>
#include <sys/time.h>

#include "expect.h"

static inline int connect_to(const char *port) {
  struct sockaddr_in server = {
      .sin_family = AF_INET, .sin_port = htons(atoi(port)), .sin_addr = {htonl(INADDR_LOOPBACK)}};
  struct timeval patience = {.tv_sec = 30};
  int client = socket(AF_INET, SOCK_DGRAM, 0);
  EXPECT(setsockopt(client, SOL_SOCKET, SO_RCVTIMEO, &patience, sizeof patience) == 0);
  EXPECT(connect(client, (struct sockaddr *)&server, sizeof server) == 0);
  return client;
}

static inline void send_datagram(int client, dnsfit_Bytes datagram) {
  EXPECT(send(client, datagram.data, datagram.size, 0) == (ssize_t)datagram.size);
}

static inline bool receives(int client, dnsfit_U8List expected) {
  uint8_t reply[2048];
  ssize_t size;
  do {
    size = recv(client, reply, sizeof reply, 0);
  } while (size < 0 && errno == EINTR);
  return size >= 0 && has_same_bytes((dnsfit_U8List){reply, (size_t)size, 0}, expected);
}
