#!/bin/sh
# Builds the library for C, and runs its callers' tests. It runs in the package's folder.
set -eu

stet build --lib c mixlog.stet -o dist/c
for program in tests collector; do
  cc -O2 -Wall -Wextra -Werror -iquote dist/c "hosts/c/$program.c" dist/c/libmixlog.a -pthread -o "dist/$program"
done

dist/tests
COLLECTOR=dist/collector python3 -B -m unittest discover -s hosts/c
