#!/bin/sh
# Runs the built program on inputs that are far larger than a real course's.
set -eu

# Each run takes a second or two. Work that grew faster than the input would take far longer.
max_seconds=25

# Checks that the course in folder $1 has findings, that its summary is $2, and that it's quick.
expect_summary() {
  start=$(date +%s)
  code=0
  "$PROGRAM" "$1" > report || code=$?
  seconds=$(( $(date +%s) - start ))
  echo "$1 took $seconds s"
  [ "$seconds" -le "$max_seconds" ] || { echo "$1: the limit is $max_seconds s"; exit 1; }
  summary=$(tail -n 2 report | head -n 1)
  [ "$code $summary" = "1 $2" ] || { echo "$1: exit code $code, $summary"; exit 1; }
}

# 100 weeks of 10,000 characters, and a dictionary of 400,000 words. Each line has one early word.
mkdir long
awk 'BEGIN {
  split("零 一 二 三 四 五 六 七 八 九", digit, " ")
  for (n = 0; n < 400000; n++) {
    word = "第"
    for (rest = n; rest > 0; rest = int(rest / 10)) word = word digit[rest % 10 + 1]
    print word, word, "[di4] /a definition/" > "long/dictionary.txt"
  }
  for (week = 1; week <= 100; week++) print "week:\nwords: 我 买 东 西\ntext: a.txt" > "long/plan.txt"
  print "week:\nwords: 东西" > "long/plan.txt"
  for (line = 0; line < 1000; line++) print "我买东，我买西东西。" > "long/a.txt"
}'
expect_summary long "Passages: 100000 untaught, 0 uncertain."

# One line of a million characters, with billions of equally good divisions.
mkdir tangled
echo '哈哈' > tangled/dictionary.txt
printf 'week:\nwords: 哈 哈哈哈\ntext: a.txt\n' > tangled/plan.txt
awk 'BEGIN { for (n = 0; n < 1000000; n++) printf "哈" }' > tangled/a.txt
expect_summary tangled "Passages: 0 untaught, 1 uncertain."

# A word that's broken at each of 100,000 breaks, the first between two lines of 200,000 characters.
mkdir wrapped
echo '东西' > wrapped/dictionary.txt
printf 'week:\nwords: 东 西 南\ntext: a.txt\n' > wrapped/plan.txt
awk 'BEGIN {
  for (n = 0; n < 200000; n++) printf "东"
  print ""
  for (n = 0; n < 200000; n++) printf "西"
  for (line = 0; line < 100000; line++) print "西东"
}' > wrapped/a.txt
expect_summary wrapped "Passages: 0 untaught, 0 uncertain." 2> warnings
count=$(grep -c '东西 may be broken across lines' warnings)
[ "$count" = 100000 ] || { echo "wrapped: $count warnings"; exit 1; }

# The first course again, with 100,000 rulings, and with 东西 left for --phrases to find.
mv long ruled
grep -v 东西 ruled/plan.txt > plan
awk 'NR > 300000 { sub(/第/, "第+", $1); print "phrase:", $1; print substr($1, index($1, "+") + 1) > "parts" }' \
  ruled/dictionary.txt >> plan
mv plan ruled/plan.txt
echo 东西 | cat parts - >> ruled/dictionary.txt
start=$(date +%s)
"$PROGRAM" ruled --phrases > candidates || [ $? = 1 ]
[ $(( $(date +%s) - start )) -le "$max_seconds" ] || { echo "--phrases was too slow"; exit 1; }
echo '# phrase: 东+西  # 100000 lines, first at a.txt:1' | diff - candidates
sed 's/#//' candidates >> ruled/plan.txt
echo 'words: 南' >> ruled/plan.txt
expect_summary ruled "Passages: 0 untaught, 0 uncertain."

# A line of a million characters, whose half a million best divisions all come out the same.
printf 'phrase: 哈+哈\nweek:\ntext: a.txt\n' > tangled/plan.txt
printf '哈' >> tangled/a.txt
expect_summary tangled "Passages: 1 untaught, 0 uncertain."
[ "$(grep -c 'however' report)" = 0 ] || { echo "tangled: two divisions are shown"; exit 1; }

# The first course's texts, with 100,000 instructions that no text has, and one that's in every line.
mv ruled quizzes
grep -v '^ *phrase:' quizzes/plan.txt > plan
awk 'NR <= 100000 { print "instruction:", $1 "题" }' quizzes/dictionary.txt >> plan
echo 'instruction: 东西。' >> plan
mv plan quizzes/plan.txt
expect_summary quizzes "Passages: 0 untaught, 0 uncertain."

# The line of a million characters, where an instruction overlaps itself at every one. It counts
# nowhere while they're all one passage, and then at every other one.
printf 'instruction: 哈哈哈哈哈哈哈哈哈哈\nweek:\ntext: a.txt\n' > tangled/plan.txt
printf '茶' >> tangled/a.txt
expect_summary tangled "Passages: 2 untaught, 0 uncertain."
[ "$(grep -c '[{}]' report)" = 0 ] || { echo "tangled: braces inside a passage"; exit 1; }
awk 'BEGIN { for (n = 0; n < 1000000; n++) printf "哈"; printf "茶" }' > tangled/a.txt
expect_summary tangled "Passages: 1 untaught, 0 uncertain."
[ "$(sed -n '2s/哈//gp' report)" = '  a.txt:1: {}[茶]' ] || { echo "tangled: wrong braces"; exit 1; }

# 400,000 lines that are only partly read, and one that has a word after 400,000 bracketed entries.
mkdir bracketed
printf 'known: 东 西\nweek:\ntext: a.txt\n' > bracketed/plan.txt
echo '东西' > bracketed/a.txt
awk 'BEGIN {
  for (n = 0; n < 400000; n++) print "大學 | 大学 | 一点(儿) | dàxué"
  printf "大学"
  for (n = 0; n < 400000; n++) printf "、爸爸（爸、爹）"
  print "、东西"
}' > bracketed/dictionary.txt
expect_summary bracketed "Passages: 1 untaught, 0 uncertain." 2> warnings
grep -q 'Chinese on 400,001 lines' warnings || { cat warnings; exit 1; }
