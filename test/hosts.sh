#!/bin/sh
set -eu

# Builds the library for C, and runs its callers. It runs in the package's folder.
stet build --lib c chair.stet -o dist/c

compile() {
  cc -Wall -Wextra -Werror -O1 -g -fsanitize=address,undefined -fno-sanitize-recover=all \
    -iquote dist/c "hosts/c/$1.c" dist/c/chair_rt.c dist/c/libchair.a -pthread -o "dist/$1"
}

compile tests
dist/tests

compile meeting
sed -n 's/^> //p' hosts/c/sample.txt | dist/meeting > dist/sample.txt
diff -u hosts/c/sample.txt dist/sample.txt
