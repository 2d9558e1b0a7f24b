#!/bin/sh
# Builds the library for C, and runs its callers' tests. It runs in the package's folder.
set -eu

stet build --lib c mixlog.stet -o dist/c
cc -O2 -Wall -Wextra -Werror -iquote dist/c hosts/c/tests.c dist/c/libmixlog.a -pthread -o dist/tests
dist/tests
