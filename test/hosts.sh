#!/bin/sh
# Builds the library for C, and runs the programs in hosts/c against it.
set -eu

stet build --lib c dnsfit.stet -o dist/c

compile() {
  cc -O2 -Wall -Wextra -Werror -iquote dist/c "$@" dist/c/libdnsfit.a -pthread
}

compile -o dist/tests hosts/c/tests.c hosts/c/zone.c
dist/tests
