// A name server for the zone in zone.c, on UDP at the loopback address. It's a demo, so it stops
// after a given number of datagrams, or a minute without one.
#include <arpa/inet.h>
#include <errno.h>
#include <stdio.h>
#include <stdlib.h>
#include <sys/socket.h>
#include <sys/time.h>

#include "zone.h"

static void give_up(const char *what) {
  perror(what);
  exit(1);
}

static int open_socket(uint16_t port) {
  struct sockaddr_in address = {
      .sin_family = AF_INET, .sin_port = htons(port), .sin_addr = {htonl(INADDR_LOOPBACK)}};
  struct timeval patience = {.tv_sec = 60};
  int server = socket(AF_INET, SOCK_DGRAM, 0);
  if (server < 0) give_up("socket");
  if (setsockopt(server, SOL_SOCKET, SO_RCVTIMEO, &patience, sizeof patience) < 0) give_up("timeout");
  if (bind(server, (struct sockaddr *)&address, sizeof address) < 0) give_up("bind");
  return server;
}

static void serve_one(int server) {
  static uint8_t datagram[dnsfit_max_message_size];
  struct sockaddr_in client;
  socklen_t client_size = sizeof client;

  // A wait that has a time limit is interrupted if the process is paused and resumed.
  ssize_t size;
  do {
    size = recvfrom(server, datagram, sizeof datagram, 0, (struct sockaddr *)&client, &client_size);
  } while (size < 0 && errno == EINTR);
  if (size < 0) give_up("recvfrom");

  dnsfit_Packed packed;
  if (!answer_query((dnsfit_Bytes){datagram, (size_t)size}, &packed)) return;
  if (sendto(server, packed.bytes.data, packed.bytes.size, 0, (struct sockaddr *)&client, client_size) < 0) {
    perror("sendto");
  } else {
    printf("Sent %zu bytes, with %zu records omitted%s.\n", packed.bytes.size, packed.omitted.size,
           packed.is_truncated ? ", as truncated" : "");
    fflush(stdout);
  }
  dnsfit_drop_Packed(&packed);
}

int main(int argc, char **argv) {
  long port = argc == 3 ? strtol(argv[1], NULL, 10) : 0;
  if (port < 1 || port > 65535) {
    fputs("usage: server PORT DATAGRAMS\n", stderr);
    return 2;
  }

  load_zone();
  int server = open_socket((uint16_t)port);
  printf("Listening on port %ld.\n", port);
  fflush(stdout);
  for (long left = strtol(argv[2], NULL, 10); left > 0; left--) serve_one(server);
}
