#!/bin/sh
# Builds the library for C, and runs its callers. It runs in the package's folder.
set -eu

out=dist/test
stet build --lib c passages.stet -o $out

# Compiles the given C files with the library.
link() {
  cc -O2 -Wall -Wextra -Werror -iquote $out "$@" $out/passages_rt.c $out/libpassages.a -pthread
}

# Runs the demo on $manual, with any $options. What it prints, and its exit code, have to match
# standard input.
options=
expect_demo() {
  status=0
  $out/search $options $manual "$@" >$out/printed 2>&1 </dev/null || status=$?
  echo "exit $status" >>$out/printed
  diff -u - $out/printed
}

# The query has to find just this word, in the task "Wheel".
expect_word() {
  printf 'Wheel\n  *%s*\nexit 0\n' "$2" | expect_demo K200 "$1"
}

expect_nothing() {
  printf 'No passages match.\nexit 0\n' | expect_demo K200 "$1"
}

# The manual has to be refused at this line, for this reason, whatever the aircraft and the query.
expect_refusal() {
  for aircraft in K100 K200; do
    for query in nut '(near'; do
      printf '%s: line %s: %s\nexit 1\n' $manual "$1" "$2" | expect_demo $aircraft "$query"
    done
  done
}

link demo/main.c demo/index.c -o $out/search

manual=demo/manual.txt

expect_demo K200 '(near 8 "axle nut" "torque limit")' 2 <<'END'
32-41-11 Main wheel installation
  *axle* *nut* to the *torque* *limit*
32-41-12 Nose wheel installation
  *torque* *limit* for the nose *axle* *nut*
-- next page --
32-42-27 Brake installation (CHECK APPLICABILITY)
  *axle* *nut* has a *torque* *limit*
exit 0
END

expect_demo K100 '(without 1 (order 12 "axle nut" "torque limit" nm) (any new nose))' <<'END'
32-41-11 Main wheel installation
  *axle* *nut* to the *torque* *limit* of 400 *Nm.*
exit 0
END

expect_demo K200 '(any 400 rivet)' <<'END'
No passages match.
exit 0
END

expect_demo K200 '(near 0 axle nut)' <<'END'
the query has a max_words that's less than 1
exit 1
END

# Passages that can't be written are an error. Here standard output is closed.
status=0
$out/search $manual K200 nut >&- 2>$out/printed || status=$?
[ $status = 1 ] && [ -s $out/printed ] || { echo "a failed write went unreported"; exit 1; }

manual=$out/manual.txt

cat >$manual <<'END'
= 32-41-11 Main wheel installation
Install the axle nut.
[K100] Tighten it to the torque limit of 400 Nm.
[K200] Tighten it to the torque limit of 450 Nm.
END
expect_demo K200 '(near 8 "axle nut" "torque limit")' <<'END'
32-41-11 Main wheel installation
  *axle* *nut.* [...] Tighten it to the *torque* *limit*
exit 0
END

printf '= Wheel\nTorque\n[K100] 400\n[K300] 460\nlimit\n[K100] dry\nvalue\n' >$manual
expect_demo K200 '"torque limit value"' <<'END'
Wheel
  *Torque* [...] *limit* [...] *value*
exit 0
END

printf '= Wheel\n  [K100] Torque 400\n[K200, K300] Torque 450\n' >$manual
expect_demo K200 '(near 2 torque (any 400 450))' <<'END'
Wheel
  *Torque* *450*
exit 0
END

# However the file is laid out, the same text applies, and is in the same tasks.
for byte_order_mark in '' '\357\273\277'; do
  for indent in '' '  ' '\t'; do
    for between in ' ' '\t' ',' ', '; do
      for line_end in '\n' '\r\n'; do
        {
          printf "$byte_order_mark"
          for line in '= Wheel' "[K100${between}K300] Torque 400" "[K100${between}K200] Torque 450" \
            "[K200${between}K300] Torque 460" 'Torque' '= Brake' "[?${between}K100] 400 Torque 450"; do
            printf "$indent$line$line_end"
          done
        } >$manual
        expect_demo K200 '(order 2 torque (any 400 450 460))' <<'END'
Wheel
  *Torque* *450*
Wheel
  *Torque* *460*
Brake (CHECK APPLICABILITY)
  *Torque* *450*
exit 0
END
      done
    done
  done
done

# A form feed, a no-break space, an em space and a zero-width space are all plain spaces.
for space in '\f' '\302\240' '\342\200\203' '\342\200\213'; do
  printf "= Wheel\nInstall the nut.\n$space[K100] Torque 400\n$space=\tBrake\nTorque limit 60\302\240Nm\n" >$manual
  expect_nothing 400
  expect_nothing '(near 9 nut "torque limit")'
  printf 'Brake\n  *60*\nexit 0\n' | expect_demo K200 60
  printf 'Wheel\n  *400*\nexit 0\n' | expect_demo K100 400
done

for line in '[K200] [?] Torque 430' '[?] [K100] Torque 400' '[K100][K200] Torque 450'; do
  printf "= Wheel\n$line\n" >$manual
  expect_refusal 2 'the list of aircraft is followed by another bracket'
done
printf '= Wheel\n[K100 Torque 400\n' >$manual
expect_refusal 2 "the list of aircraft isn't closed"
printf '= Wheel\n[K100] = Brake\n' >$manual
expect_refusal 2 'the list of aircraft is followed by a title'

printf '= Wheel\n[K200] Torque 450 [see note]\n' >$manual
expect_word 450 450
printf '= Wheel\n[K100 ?] Torque 450\n' >$manual
printf 'Wheel (CHECK APPLICABILITY)\n  *450*\nexit 0\n' | expect_demo K200 450
printf 'Wheel\n  *450*\nexit 0\n' | expect_demo K100 450

printf '= Wheel\nTighten to 4.5 Nm, use a 1/2 socket, leave .5 mm, then go to 45.\n' >$manual
expect_word 45 45.
expect_word 4.5 4.5
expect_word 1/2 1/2
expect_word .5 .5
expect_word nm Nm,
expect_demo K200 '(any 12 5)' <<'END'
No passages match.
exit 0
END

printf '= Wheel\nThe “nose” axle nut is 210 Nm…\nThe pilot’s “torque limit” is 10–12.\n' >$manual
expect_nothing '(without 2 "axle nut" nose)'
expect_word '"torque limit"' '“torque* *limit”'
expect_word '“torque limit”' '“torque* *limit”'
expect_word "pilot's" 'pilot’s'
expect_word nm 'Nm…'
expect_word 10-12 '10–12.'
expect_nothing 1012

# Figures that differ only in their marks are different words, whatever the marks are. Punctuation
# around a figure makes no difference, and nor does any inside another word.
marks=$(awk 'BEGIN { for (c = 33; c < 127; c++) printf "%c\n", c }' | grep -v '[[:alnum:]]')
set -f
figures="12 .12 123 1.23 12.3 1.2.3 m12 m.12 1+/-2 1\"-2 1±2"
for mark in $marks; do figures="$figures 1${mark}2 1$mark${mark}2 1$mark.2.3"; done
for layout in '%s' '%s.' '(%s),' '-%s"'; do
  { echo '= Wheel'; printf " and $layout" $figures; } >$manual
  for figure in $figures; do
    written=$(printf -- "$layout" "$figure")
    expect_word "(any $figure)" "$written"
    expect_word "\"$figure,\"" "$written"
  done
done

for mark in $marks; do
  printf '= Wheel\n%s\n' "o${mark}ring 5${mark}mm" >$manual
  expect_word oring "o${mark}ring"
  expect_word 5mm "5${mark}mm"
done
set +f

# A figure isn't split into a count of words and a word.
$out/search $manual K200 '(near 4.5 mm)' 2>&1 | grep -qx 'expected a number' || { echo "4.5 was split"; exit 1; }

# ---- Excerpts ----

manual=demo/manual.txt
options='--excerpts 4'
expect_demo K200 '(near 8 "axle nut" "torque limit")' <<'END'
32-41-11 Main wheel installation
  Tighten the *axle* *nut* to the *torque* *limit* of 450 Nm.
32-41-12 Nose wheel installation
  The *torque* *limit* for the nose *axle* *nut* is 210 Nm.
32-42-27 Brake installation (CHECK APPLICABILITY)
  ... [? bulletin 17, a new *axle* *nut* has a *torque* *limit* of 430 Nm. ?]
exit 0
END

manual=$out/manual.txt
cat >$manual <<'END'
= 32-41-11 Main wheel installation
Clean the threads. Install the axle nut.
[K100] Tighten it to the torque limit of 400 Nm.
[K200] Tighten it to the torque limit of max. 450 Nm. Lock it.
= 32-42-27 Brake installation
The axle nut has a torque limit of
[?] 430 Nm.
[?] 440 Nm.
Lock it with a new cotter pin.
END
options='--excerpts 7'
expect_demo K200 '(near 8 "axle nut" "torque limit")' <<'END'
32-41-11 Main wheel installation
  Install the *axle* *nut.* [...] Tighten it to the *torque* *limit* of max. 450 Nm.
32-42-27 Brake installation (CHECK APPLICABILITY)
  The *axle* *nut* has a *torque* *limit* of [? 430 Nm. ?] [? 440 Nm. ?] Lock it ...
exit 0
END

options='--excerpts 1'
expect_demo K200 '(any 450 lock)' 2 <<'END'
32-41-11 Main wheel installation
  ... max. *450* Nm.
32-41-11 Main wheel installation
  *Lock* it.
-- next page --
32-42-27 Brake installation (CHECK APPLICABILITY)
  ... [? Nm. ?] *Lock* it ...
exit 0
END

# A word that the manual doesn't have isn't taken for the sentence mark.
expect_demo K200 '(any rivet . -2)' <<'END'
No passages match.
exit 0
END

options='--excerpts -1'
expect_demo K200 nut <<'END'
the reach is negative
exit 1
END

for arguments in '' "7" "$manual K200 nut" "7x $manual K200 nut" "7 $manual K200 nut 1 1"; do
  status=0
  $out/search --excerpts $arguments >/dev/null 2>&1 || status=$?
  [ $status = 2 ] || { echo "--excerpts $arguments wasn't refused"; exit 1; }
done

# Searches these lines for "nut", and expects this excerpt.
options='--excerpts 9223372036854775807'
expect_excerpt() {
  printf "= Wheel\n$1\n" >$manual
  printf 'Wheel%s\n  %s\nexit 0\n' "${3-}" "$2" | expect_demo K200 nut
}

for stop in . ! '?'; do
  expect_excerpt "Stop$stop A nut$stop Zero it" "A *nut$stop*"
  expect_excerpt "Stop$stop \t\r\na nut$stop\nzero it" "a *nut$stop*"
  expect_excerpt "Stop$stop a nut$stop 4 Nm$stop (Zero$stop Élan$stop @ it" \
    "Stop$stop a *nut$stop* 4 Nm$stop (Zero$stop Élan$stop @ it"
done
expect_excerpt 'Stop: A nut.)\nZero; It' 'Stop: A *nut.)* Zero; It'
expect_excerpt 'A nut\n[?] dry\n[K100] wet.\n[?] oiled\n[K100] old' 'A *nut* [? dry ?] [...] [? oiled ?]' \
  ' (CHECK APPLICABILITY)'

# ---- Files that aren't plain text ----

options='--excerpts 9'
iconv -f UTF-8 -t UTF-16 demo/manual.txt >$manual
expect_refusal 1 "the text isn't valid UTF-8"
printf '= Wheel\nYou must\0 not\nreuse the nut.\n' >$manual
expect_refusal 2 'the text has a zero byte'
printf '= Wheel\nYou must\r not\nreuse the nut.\n' >$manual
expect_refusal 2 "the text has a carriage return that isn't at the line's end"
printf '= Wheel\nYou must\240 not\nreuse the nut.\n' >$manual
expect_refusal 2 "the text isn't valid UTF-8"

printf '= Wheel\r\nYou must not\r\nreuse the nut.\r\n' >$manual
printf 'Wheel\n  You must not reuse the *nut.*\nexit 0\n' | expect_demo K200 nut

# ---- Other tests ----

python3 test/demo_manuals.py $out/search

link test/host_tests.c -o $out/host_tests
$out/host_tests

link test/range_tests.c -o $out/range_tests
$out/range_tests
