# Builds the library for C in $out. The scripts here run side by side, so each has a folder of its own.

stet build --lib c passages.stet -o $out

# Compiles the given C files with the library.
link() {
  cc -O2 -Wall -Wextra -Werror -iquote $out "$@" $out/passages_rt.c $out/libpassages.a -pthread
}
