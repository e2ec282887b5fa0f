#!/bin/sh
# Runs the built program, $PROGRAM, on very large surveys and at the ends of its ranges.
set -eu

# Designs the survey on standard input, checks the exit code, and checks that the sheet is XML.
expect_exit() {
  code=0
  "$PROGRAM" - --svg sheet.svg > report || code=$?
  [ "$code" = "$1" ] || { echo "$2: expected exit code $1, but got $code"; exit 1; }
  python3 -c 'import xml.parsers.expat as x; x.ParserCreate().ParseFile(open("sheet.svg", "rb"))'
  if grep -q 'NaN\|[" ,-]inf' sheet.svg; then echo "$2: a coordinate isn't finite"; exit 1; fi
}

expect_text() {
  grep -qF -- "$1" report || { echo "expected '$1', but got: $(head report)"; exit 1; }
}

# Prints 10,000 pipes under level ground. The argument says where manhole i drains to.
town() {
  printf 'cover 1\nclearance 0.3\nsize 200 flattest 1:100 steepest 1:10\n'
  printf 'plant M0 ground 10 invert 8.5\n'
  awk "BEGIN { for (i = 1; i <= 10000; i++) {
    print \"manhole M\" i \" ground 10\"
    print \"pipe M\" i \" M\" $1 \" length 50 size 200\"
    print \"crossing Gas at 20 top 8.3 size 200\"
  } }"
}

town '(i - 1)' | expect_exit 1 "one long line"
expect_text 'reaches M0 at -4992.201'
expect_text 'Forced down by Gas, at 20.000 along the pipe from M10000 to M9999'

# The line would just reach this inlet if it crossed nothing, so every crossing is a suspect.
town '(i - 1)' | sed 's/invert 8.5/invert -4991.2 confirmed/; /pipe M10000 /a crossing Duct at 45 top 7.4 size 50' |
  expect_exit 1 "one long line that goes under two crossings"
expect_text 'Forced down by Duct'
expect_text 'the first crossing to force it too low is Gas, at 20.000 along the pipe from M10000 '

town 'int(i / 2)' | expect_exit 1 "a tree"
expect_text 'reaches M0 at 0.799'

town '(i > 1)' | expect_exit 1 "one junction"
expect_text 'reaches M0 at 6.799'

# Every pipe into the junction is 0.299 above its outlet, and is lowered to meet it.
{ town '(i > 1)'; printf 'backdrop 0.3\ndrain Mill into M1 invert 7 size 100\n'; } |
  expect_exit 1 "one junction with a backdrop"
expect_text 'reaches M0 at 6.500'
[ "$(grep -c ' to M1  .* 0.799 ' report)" = 9999 ]

town 0 | expect_exit 1 "every pipe to the plant"
[ "$(grep -c 'Forced down by Gas' report)" = 10000 ]

# Prints a line of 500 pipes under level ground, which arrives at -491.2 unless the plant's ground
# is lower. The arguments are the plant's levels, and awk that prints the lines after pipe i.
street() {
  printf 'cover 1\nclearance 0.3\nsize 200 flattest 1:100 steepest 1:10\nplant M0 %s\n' "$1"
  awk "function drain(k, joint, millimeters) {
    print \"drain D\" k, joint, \"invert\", millimeters \"e-3 size 100 confirmed\"
  }
  BEGIN { for (i = 1; i <= 500; i++) {
    print \"manhole M\" i \" ground 10\"
    print \"pipe M\" i \" M\" (i - 1) \" length 100 size 200\"
    $2
  } }"
}

# Checks how many drains have to be pumped, and that finding them takes under ten seconds.
expect_pumps() {
  began=$(date +%s)
  expect_exit 1 "$2"
  [ $(($(date +%s) - began)) -lt 10 ] || { echo "$2: took ten seconds or more"; exit 1; }
  [ "$(grep -c 'pump the drain' report)" = "$1" ] || { echo "$2: expected $1 pumps"; exit 1; }
}

street 'ground 10 invert -493.1 confirmed' 'for (k = 4 * i - 3; k <= 4 * i; k++) drain(k, "into M500", 8800 - k)' |
  expect_pumps 100 "2,000 drains that each lower the whole line"
expect_text 'It would then arrive at -493.100, level with the inlet.'

street 'ground 10 invert -880 confirmed' '
  print "crossing Gas at 50 top", (7950 - 1800 * (500 - i)) "e-3 size 200 confirmed"
  for (k = 4 * i - 3; k <= 4 * i; k++) drain(k, "into M500", 8700)' |
  expect_pumps 2000 "2,000 drains that each force the line under every crossing"

street 'ground -498 invert -499.2' '
  if (i == 1) for (k = 1; k < 2000; k++) drain(k, "at 10", -492000 - k)
  if (i == 1) drain(2000, "at 90", -503000)' |
  expect_pumps 1 "2,000 drains on one steep pipe"

# Prints a tree of 500 pipes and 2,000 drains on a hillside at 8%. The arguments are the spacing of
# the ground levels, and awk for how far the one at distance a is above the even slope.
hillside() {
  printf 'cover 1\nclearance 0.3\nsize 200 flattest 1:200 steepest 1:10\n'
  printf 'plant M0 ground 10 invert 8.5\n'
  awk -v gap="$1" 'BEGIN { srand(1); g[0] = 10; for (i = 1; i <= 500; i++) {
    to = int(i / 2); g[i] = g[to] + 8
    printf "manhole M%d ground %d\npipe M%d M%d length 100 size 200\n", i, g[i], i, to
    for (a = gap; a < 100; a += gap)
      printf "ground at %.2f level %.3f\n", a, g[i] - 0.08 * a + ('"$2"')
    for (k = 1; k <= 4; k++)
      printf "drain D%d-%d at %d invert %.3f size 100\n", i, k, 20 * k, g[i] - 1 - 2.1 * k
  } }'
}

hillside 0.5 0 | expect_pumps 1 "a hillside with a level every 0.5 m"
hillside 0.25 0 | expect_pumps 1 "a hillside with a level every 0.25 m"
hillside 0.25 '0.1 * rand() - 0.05' | expect_pumps 1 "a rough hillside"
expect_text 'pump the drain from D1-4'

# The ground's shape mustn't matter. In a hollow, one level after another holds a pipe down.
hillside 0.25 'a * (a - 100) / 5000' | expect_pumps 1 "a hillside of hollows"
hillside 0.25 'a * (100 - a) / 5000' | expect_pumps 1 "a hillside of humps"
hillside 0.25 '0.3 * sin(a + i)' | expect_pumps 1 "a hillside of furrows"
hillside 0.25 '0.08 * (a % 10)' | expect_pumps 1 "a hillside of terraces"

# To find the crossing that's to blame, the whole line is laid again and again.
hillside 0.25 'a * (a - 100) / 5000 + 0.1 * rand() - 0.05' |
  awk '1; /^manhole/ { g = $4 } /^pipe/ { print "crossing Gas at 90 top", g - 9.2, "size 200" }' |
  sed '/^plant/s/8.5/8.2/' | expect_pumps 1 "rough hollows with a main under each"
expect_text 'Forced down by Gas, at 90.000 along the pipe from M1 to M0'

expect_exit 1 "the deepest drains" <<END
cover 0
step 10000
size 10000000 flattest 1:1 steepest 1:1
manhole A ground 10000
plant B ground 10000 invert -10000 confirmed
pipe A B length 10000 size 10000000
drain X into A invert -10000 size 10000000 length 10000 slope 1:1 confirmed
drain Y at 0.001 invert -10000 size 1 length 10000 slope 1:1 confirmed
END
expect_text 'reaches B at -40000.000'
expect_text 'It would then arrive at -10000.000, level with the inlet.'

expect_exit 0 "the longest and steepest pipe" <<END
cover 0
size 1 flattest 1:1000000 steepest 1:1
manhole "<A> & 排水" ground 10000
plant B ground -9999.999 invert -10000
pipe "<A> & 排水" B length 10000 size 1
END
expect_text 'at -10000.000, level with the inlet'

expect_exit 0 "the largest drop that can be taken up" <<END
cover 0
backdrop 10000
size 1 flattest 1:1000000 steepest 1:1
manhole A ground 10000
manhole B ground 10000
plant C ground 10000 invert -10000 confirmed
pipe A B length 10000 size 1
pipe B C length 10000 size 1
drain X into B invert -0.001 size 1 confirmed
END
grep -q '^A to B .* 10000.000  *1:1.0 ' report

expect_exit 1 "the shortest and deepest pipe" <<END
cover 10000
size 10000000 flattest 1:1 steepest 1:1 wall 10000000
manhole A ground -10000
plant B ground 10000 invert 10000
pipe A B length 0.001 size 10000000
END
expect_text 'at -40000.001'
grep -qF 'Heights are drawn at 0.000000005 times' sheet.svg
