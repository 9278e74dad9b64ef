#!/bin/sh
# Builds the library for C, and runs the programs in hosts/c against it.
set -eu

stet build --lib c dnsfit.stet -o dist/c

compile() {
  cc -O2 -Wall -Wextra -Werror -iquote dist/c "$@" dist/c/libdnsfit.a -pthread
}

compile -o dist/library_tests hosts/c/library_tests.c
dist/library_tests

compile -o dist/zone_tests hosts/c/zone_tests.c hosts/c/zone.c
dist/zone_tests

compile -o dist/resolver_tests hosts/c/resolver_tests.c -lresolv
dist/resolver_tests

# The client starts when the server prints its first line, and `cat` waits for the server to stop.
compile -o dist/server hosts/c/server.c hosts/c/zone.c
compile -o dist/server_tests hosts/c/server_tests.c
port=${PORT:-5300}
dist/server "$port" 3 | { read -r _; dist/server_tests "$port"; cat; }

compile -o dist/pause_tests hosts/c/pause_tests.c
dist/pause_tests dist/server "$port"

# Each example in README.md has to print what the line after it says.
number=0
sed -n 's/^It prints `\([^`]*\)`.*/\1/p' README.md | while read -r expected; do
  number=$((number + 1))
  awk -v wanted="$number" '/^```/ { is_c = $0 == "```c"; seen += is_c; next } is_c && seen == wanted' \
    README.md > dist/example.c
  cc -O2 -Wall -Werror -iquote dist/c dist/example.c dist/c/libdnsfit.a -pthread -o dist/example
  test "$(dist/example)" = "$expected"
  echo "Example $number prints $expected"
done

compile -o dist/load hosts/c/load.c
dist/load

compile -o dist/series_load hosts/c/series_load.c
dist/series_load
