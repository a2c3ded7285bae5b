#!/bin/sh
# Builds the library for C, and runs the programs that call it. It runs in the package's folder.
set -eu

stet build --lib c cloth.stet -o dist/c

compile() {
  name=$1
  shift
  cc -O2 -Wall -Wextra -Werror -iquote dist/c "$@" dist/c/libcloth.a -pthread -lm -o "dist/$name"
}

compile banner hosts/c/banner.c hosts/c/picture.c
dist/banner dist/banner.ppm
