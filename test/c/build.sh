# Builds the library for the script that sources this, from the package's folder. Scripts run side
# by side, so each has a folder of its own, which is $out.
set -eu

out=dist/$(basename "$0" .sh)
stet build --lib c cloth.stet -o "$out"

# Makes the program $out/NAME, given that name and its C files.
compile() {
  program=$out/$1
  shift
  cc -O2 -Wall -Wextra -Werror -iquote "$out" "$@" "$out/libcloth.a" -pthread -lm -o "$program"
}

# Makes $out/NAME from test/c/NAME.c, and the code that the tests share.
compile_test() { compile "$1" "test/c/$1.c" test/c/banners.c test/c/harness.c test/c/rig.c; }
