#!/bin/sh
set -eu

# Builds the library for C, and runs its callers. It runs in the package's folder.
stet build --lib c chair.stet -o dist/c

fail() {
  echo "failed: $1" >&2
  exit 1
}

# An export that takes an enum, a Str or a ranged number tests it on the way in, and aborts the server
# if it's bad. The header lists those exports. Only the bylaws may be read that way.
aborting=$(sed -n 's|^// \([^ ]*\) may stop: .* in its entry point.*|\1|p' dist/c/chair.h | paste -sd ' ' -)
[ "$aborting" = Assembly.new ] || fail "only Assembly.new aborts on a bad value, not: $aborting"

# Builds one program from hosts/c/, with memory sanitizers, into dist/.
compile() {
  cc -Wall -Wextra -Werror -O1 -g -fsanitize=address,undefined -fno-sanitize-recover=all \
    -iquote dist/c "hosts/c/$1.c" dist/c/chair_rt.c dist/c/libchair.a -pthread -o "dist/${1##*/}"
}

for topic in values crowds threads; do
  compile "tests/$topic"
  "dist/$topic"
done

compile meeting
sed -n 's/^> //p' hosts/c/sample.txt | dist/meeting > dist/sample.txt
diff -u hosts/c/sample.txt dist/sample.txt

# README.md's example prints just what the page shows.
sed -n '/^printf /,/out\/meeting$/p' README.md | sed 's|out/meeting|dist/meeting|' > dist/example.sh
sh dist/example.sh > dist/example.txt
[ -s dist/example.txt ] || fail "README.md has an example"
sed -n '/^```text$/,/^```$/p' README.md | sed '1d; $d' | diff -u - dist/example.txt

# With members 1 to 5 present, has member 1 move the first words, given as a printf format, and
# member 2 second them. It sends the rest as reports, and prints the answers from the motion on.
answers() {
  format=$1
  shift
  {
    printf 'arrive %s\n' 1 2 3 4 5
    printf "move 1 $format\n"
    printf '%s\n' 'second 2 1' "$@"
  } | dist/meeting | LC_ALL=C grep -av '^> ' | tail -n +6
}

# The same, with the reports that adopt the motion.
adopt() { answers "$1" 'open 1' 'yes 1 1' 'yes 2 1' 'yes 3 1' 'close 1'; }

# Whether the answers have this line, which is given as a printf format too.
has_line() { LC_ALL=C grep -aqxF "$(printf "$1")"; }

adopt 'Vender\rsi hay otra oficina' | has_line 'adopted: Vender\rsi hay otra oficina' ||
  fail "a carriage return doesn't cut a motion short"
adopt 'Vender\000 nada' | has_line "can't read that line" ||
  fail "a line with a zero byte is refused"
adopt 'Vender\r' | has_line 'adopted: Vender' || fail "a line may end in CR LF"

# Whatever byte is in a motion, it's adopted just as it was written, or the mover is told that it
# wasn't taken. A newline ends the report, so it can't be in one.
for code in $(seq 0 9) $(seq 11 255); do
  words="Vender$(printf '\\%03o' "$code")nada"
  if [ "$code" -eq 0 ]; then
    expected="can't read that line"
  elif [ "$code" -lt 128 ]; then
    expected="adopted: $words"
  else
    expected="refused: the words aren't valid UTF-8"
  fi
  adopt "$words" | has_line "$expected" || fail "a motion with byte $code gives: $expected"
done

# Whatever passage a member means to replace, and with whatever words, the amendment is just that one.
# If a bar in either would let the line mean another, the member is told that it wasn't taken.
motion='AB|C|D'
for start in $(seq ${#motion}); do
  for end in $(seq "$start" ${#motion}); do
    passage=$(echo "$motion" | cut -c "$start-$end")
    for words in x '' 'x y' '|' 'x|' '|x' 'x|y' '||'; do
      case $passage$words in
        *'|'*) expected="can't read that line" ;;
        *) expected="if adopted: ${motion%%"$passage"*}$words${motion#*"$passage"}" ;;
      esac
      answers "$motion" "amend 2 1 $passage|$words" | has_line "$expected" ||
        fail "replacing '$passage' with '$words' in $motion gives: $expected"
    done
  done
done

[ "$(answers 'Plan A|B' 'amend 2 1 A|B|C' 'amend 2 1 Plan|Opción')" = "question 1
next: 1 more to second
next: vote on question 1
can't read that line
next: vote on question 1
question 2
if adopted: Opción A|B
next: 1 more to second" ] || fail "an amendment with two bars is refused, and a motion may have one"

# /dev/full is a disk with no room, where the system has it.
if [ -c /dev/full ]; then
  status=0
  echo 'arrive 1' | dist/meeting > /dev/full 2> dist/errors.txt || status=$?
  [ "$status" -eq 1 ] && grep -q "can't write" dist/errors.txt ||
    fail "the caller says so if its answers can't be written"
fi

# The input stays open until the answer has been seen, or for 10 seconds.
rm -f dist/answers.txt dist/answered
{
  echo 'arrive 1'
  for _ in $(seq 100); do
    if grep -qs '^next' dist/answers.txt; then
      touch dist/answered
      break
    fi
    sleep 0.1
  done
} | dist/meeting > dist/answers.txt
[ -e dist/answered ] || fail "a report is answered before the next one is read"
