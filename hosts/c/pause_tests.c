// Starts the given server on the given port, and pauses and resumes it while it serves.
#include <signal.h>
#include <sys/wait.h>
#include <unistd.h>

#include "client.h"

static const char *program, *port;
static pid_t server;
static FILE *output;

static void start_server(const char *datagrams) {
  int ends[2];
  EXPECT(pipe(ends) == 0);
  server = fork();
  EXPECT(server >= 0);
  if (server == 0) {
    dup2(ends[1], STDOUT_FILENO);
    execl(program, program, port, datagrams, (char *)NULL);
    _exit(127);
  }

  // It's listening once it prints its first line.
  char line[100];
  close(ends[1]);
  output = fdopen(ends[0], "r");
  EXPECT(output && fgets(line, sizeof line, output));
}

// Waits for the server to pause or end, and returns its status.
static int await_server(void) {
  int status;
  EXPECT(waitpid(server, &status, WUNTRACED) == server);
  if (!WIFSTOPPED(status)) {
    server = 0;
    fclose(output);
  }
  return status;
}

// A test that fails mustn't leave a paused server behind.
static void kill_server(void) {
  if (server > 0) kill(server, SIGKILL);
}

// The delay gives the server time to begin waiting for a datagram.
static void pause_server(void) {
  usleep(50000);
  EXPECT(kill(server, SIGSTOP) == 0);
  int status = await_server();
  EXPECT(WIFSTOPPED(status));
}

static void resume_server(void) { EXPECT(kill(server, SIGCONT) == 0); }

#define QUERY BYTES("\0\7\0\0\0\1\0\0\0\0\0\0" "\2ns\7example\0\0\1\0\1")
#define REPLY LIST("\0\7\204\0\0\1\0\1\0\1\0\0" "\2ns\7example\0\0\1\0\1" \
                   "\300\14" "\0\1\0\1\0\0\16\20" "\0\4" "\300\0\2\65"    \
                   "\300\17" "\0\2\0\1\0\0\16\20" "\0\2" "\300\14")

static void test_the_server_goes_on_after_a_pause(int client) {
  start_server("2");
  send_datagram(client, QUERY);
  EXPECT(receives(client, REPLY));

  pause_server();
  resume_server();
  send_datagram(client, QUERY);
  EXPECT(receives(client, REPLY));
  EXPECT(await_server() == 0);
}

// The query is sent during the last of the pauses, or after them all.
static void expect_answer_after(int pauses, bool is_sent_in_pause, int client) {
  for (int i = 0; i < pauses; i++) {
    resume_server();
    pause_server();
  }
  if (is_sent_in_pause) send_datagram(client, QUERY);
  resume_server();
  if (!is_sent_in_pause) send_datagram(client, QUERY);
  EXPECT(receives(client, REPLY));
}

static void test_the_server_answers_its_number_of_datagrams_whatever_the_pauses(int client) {
  for (int first = 0; first <= 2; first++) {
    for (int second = 0; second <= 2; second++) {
      for (int is_sent_in_pause = 0; is_sent_in_pause <= 1; is_sent_in_pause++) {
        start_server("2");
        expect_answer_after(first, is_sent_in_pause, client);
        expect_answer_after(second, is_sent_in_pause, client);
        EXPECT(await_server() == 0);
      }
    }
  }
}

int main(int argc, char **argv) {
  EXPECT(argc == 3);
  program = argv[1];
  port = argv[2];
  atexit(kill_server);

  int client = connect_to(port);
  test_the_server_answers_its_number_of_datagrams_whatever_the_pauses(client);
  test_the_server_goes_on_after_a_pause(client);
  puts("The tests of pausing passed.");
}
