# Untaught Vocabulary Finder

`untaught` is a command for a Mandarin teacher who writes her own readings and quizzes. You give it your texts, a dictionary and each week's new vocabulary. It divides the texts into words, and marks the words that are used before they're taught. It also lists the taught words that never come up again, or go too long without review.

Knowing a word's characters never counts as knowing the word. Students who have learned 东 and 西 still have to be taught 东西.

## Checking a course

This project has a small course in example/. To build the program and check that course, run these two commands in the project's folder:

    stet build -o tmp/untaught
    tmp/untaught example

The second command prints this report:

```text
Week 1: Greetings
  Every word is known.

Week 2: Directions
  texts/directions.txt:3: 你|的|[东西]|在|[大学]。
    东西: early, taught in week 4; new combination of familiar characters
    大学: never taught; new combination of familiar characters

Week 3: Animals
  texts/animals.txt:1: 我|喜欢|[大象]。
    大象: never taught; unfamiliar character 象
  texts/animals.txt:2: 老师|[?研究|生命]，你|研究|动物。
    uncertain: known as 研究|生命, but not as 研究生|命
      研究生: never taught; new combination of familiar characters
      命: never taught; familiar character, new as a word by itself

Week 4: Shopping
  Every word is known.

Never used again
  再见: taught in week 1
  大: taught in week 2
  的: taught in week 2
  生命: taught in week 3

Passages: 3 untaught, 1 uncertain.
Taught words: 4 never used again, 0 too long without review.
```

Each week shows the lines that need your attention, with `|` between their words. `[…]` marks what's untaught, and `[?…]` marks what's uncertain, because it depends on [how the text is divided](#how-a-text-is-divided). The notes below a line say when each untaught word is taught, if ever, and which of its characters are new. A character is *familiar* once any word that has it has been taught.

To check your own course, [put it in a folder](#writing-a-course), and give that folder's name in place of `example`. You can add these options:

| Option | What it does |
|-|-|
| `--all` | It shows how every line is divided, and not only the lines with marks. |
| `--max-gap WEEKS` | It sets how many weeks in a row a taught word may go unused. The default is 3. |
| `--dictionary FILE` or `-d FILE` | It uses this dictionary in place of the course's dictionary.txt. A second one is refused. |
| `--phrases` | It lists the words that may only be [phrases](#phrases), in place of the report. |

The program exits with 0 if there's nothing to report, and with 1 if there is. It exits with 2 if it refuses an option, or can't read the course or print the report. Warnings go to standard error, and change neither the report nor the exit code. The program never changes your files.

## Writing a course

A course is a folder of plain UTF-8 files: plan.txt, dictionary.txt, and your readings and quizzes.

**plan.txt** lists the weeks in order. To rearrange the course, move their lines. This plan has just the first week of the example:

```text
known: 阿米娜 内罗毕

week: Greetings
words: 你 好 我 是 学生 再见
words: 老师  # lǎoshī, teacher
text: texts/greetings.txt
```

`known:` is for names, and for words that students have before the course. They're never listed for review. A week may have any number of `words:` and `text:` lines, or none, and its new words count as known in its own texts. Separate words with spaces or commas, and put any pinyin or English after a `#`.

**dictionary.txt** tells the program which words exist. Use a full dictionary, such as CC-CEDICT. Unless the dictionary or the plan lists 大学, the program can't tell that it's a word, and reads it as 大 and 学.

Each line of the dictionary begins with one or more words, separated by spaces, commas, `|` or `｜`. An entry with Chinese in round brackets, such as 一点(儿), lists nothing, but the words after it are read. A line is ignored from its pinyin or English on, so put any Chinese definition after that. Both of CC-CEDICT's spellings are read, but its sayings with a comma, such as 好好学习，天天向上, list no word.

## How a text is divided

Chinese is written without spaces, so a line can often be cut into words in several ways. Each way is a *division*, and its pieces are listed words and leftover characters. The *best divisions* are those with the fewest pieces, and of those, the ones with the fewest leftover Chinese characters.

A *passage* is a stretch between two places where all of the best divisions cut, so it's usually one word. In the example, 老师研究生命 has two best divisions, 老师|研究|生命 and 老师|研究生|命. Its passages are therefore 老师 and 研究生命. Each passage is judged by itself:

- It's *known* if all of its best divisions have only known words.
- It's *untaught* if each of them has an untaught word, even if it isn't the same word.
- Otherwise it's *uncertain*, and you're shown one division that's known and one that isn't. To settle it, put a space in the text where you mean it to divide.

A line break always divides words, as a space does. If the end of one line and the start of the next spell an untaught word, you get a warning:

    untaught: warning: a.txt:1: 东西 may be broken across lines, and isn't known in week 1

If you meant the break, as in a list, leave a blank line there or start the second line with a space.

## Phrases

A full dictionary lists entries such as 不是 and 看书, which students read from their parts. Rule on each once, anywhere in plan.txt, and the ruling applies to the whole course:

```text
phrase: 不+是 看+书 买+东西  # a note
```

Separate phrases as you do words. A full-width ＋ is the same as +.

A text is divided as it would be without your rulings, and then each phrase is replaced by its parts. The same goes for a part that's itself a phrase, as with `二十+五 二+十`. The marks, the notes and review all go by the result, so 看书 is shown as 看|书, and is a use of both words. If 书 isn't taught until week 2, then 我看书。 in week 1 gets this:

```text
  a.txt:1: 我|[看|书]。
    书: early, taught in week 2; unfamiliar character 书
```

- Divisions that come out the same count as one. With `四+十 十+二`, 四十二 is just 四|十|二.
- A phrase teaches nothing, makes no character familiar, and lists no word. One that the dictionary lacks does nothing.
- A phrase never gets the warning about broken words. Its parts do, like any word.

The plan is refused, with exit code 2 and the phrase's line, in any of these cases:
- The phrase isn't two or more Chinese words joined by +, or a + falls between two digits or two letters.
- The plan also lists its whole as a word, in `known:` or any week.
- An earlier phrase spells the same whole with different parts.
- A part of two or more characters is in neither the dictionary nor the plan's words.

**To find phrases,** check your course with `--phrases`, and paste what it prints into the plan. It prints lines like these:

```text
# phrase: 我+们  # 3 lines, first at w2.txt:1
# phrase: 东+西  # 1 line, first at w1.txt:4
```

Each is a comment until you remove its first `#`, because only you can say that 东西 is a real word.

These candidates are the words that the report calls never taught, and that can be cut wholly into words that the plan lists, in `known:` or any week. Each is cut into the fewest parts, with the longest first on a tie, and never between two digits or two letters. Its count is of the report's text lines that have a note on it, so a text that's checked in two weeks counts in each. The count is written with no commas. The highest count comes first, and ties are in the order of their first notes.

`--phrases` exits with 1 if there's a candidate. Otherwise it prints nothing, and exits with 0. Warnings and refusals are as usual, and `--all` and `--max-gap` change nothing.

## Instructions

If you explain a quiz's instructions aloud, list them anywhere in plan.txt, one on each line. They apply to the whole course:

```text
instruction: 选词填空
instruction: 对 / 错  # true or false
```

An instruction is all that stands before any `#`, with its punctuation and inner spaces, and without the spaces around it. Where a text's line has one, that stretch gets no marks or notes, and adds nothing to the counts of passages or to `--phrases`. Its words are still marked anywhere else:

```text
  a.txt:1: {选词填空}：我|喝|[茶]。{对 / 错}
    茶: never taught; unfamiliar character 茶
  a.txt:3: [对]，我|喝。
    对: never taught; unfamiliar character 对
```

- A line is divided as if you'd listed no instructions, and one counts only where it both begins and ends at the edge of a passage. So it never counts inside a word, a ruled phrase or a stretch whose best divisions differ. There it's ordinary text: with `instruction: 例`, 例：这是例子 is `{例}：这|是|[例子]`.
- If its line is shown, for another mark or by `--all`, it's in braces, undivided and as the text has it. Instructions that overlap or touch share one pair.
- It has to be all on one line. Look-alikes and full-width forms match, and characters that take up no room are ignored, as in words. So ￥ matches ¥. A full-width space (U+3000), a no-break space (U+00A0) and an ordinary one all match each other, but the number of spaces has to be the same.
- It teaches nothing, makes no character familiar, and lists no word. A taught word in it still counts as a use, so the two review lists don't change. Nor do the warnings.
- A repeat is fine, and so is one that no text has. One with no Chinese character is refused, with exit code 2 and its line.

## Limits

**In a text**
- A space, pinyin or Markdown between a word's characters hides the word, as in `大(dà)学(xué)` or `**大**学`. So does a line break in an indented or quoted paragraph, and so does spreading a word over three lines. The rarer line breaks, such as U+2028, count as spaces.
- A taught word that's broken across lines doesn't count as review.
- The radicals that a PDF may have in place of characters, such as ⼈ and ⻄, match those characters. But ⼾ (U+2F3E) matches only 戶, and not 户.
- A picture that's embedded in a text takes much time and memory. Each megabyte of it takes about a second and 500 MB.

**In the plan**
- A `known:` line counts from week 1, wherever it stands.
- A slash separates words, so `words: 星期日/天` teaches 星期日 and 天.
- A `text:` line takes no `#` note, since that would be part of the file's name.
- Only the texts that the plan names are checked.
- Digits or plain letters that touch a word become part of it, so `words: 吗ma` doesn't teach 吗.

**In the dictionary**
- Digits or plain letters that touch a word can become part of it here too. Neither `1东西` nor `东西HSK1` lists 东西, and you get no warning.
- A dictionary outside the course's folder needs `--dictionary`, since a link to it is refused.
- A line that begins with no word, even with 一点(儿), is skipped whole, with a warning.
- The program doesn't guess at what it can't read, so `東西 (东西) dōngxi` and `大学、学生。` list only their first words. If any line leaves Chinese unlisted before its first pinyin or English, as those do, and as `大学 一点(儿) 东西` does, you get the warning below. Comments and sayings don't count. Until you mend those lines, their unlisted words can pass as their characters.

      untaught: warning: couldn't read all of the Chinese on 2 lines of the dictionary, first at line 3

**With phrases and instructions**
- A ruling applies wherever its characters are divided as that entry, whatever they mean there. Once you rule `个+人`, the real word 个人 passes too.
- A phrase is read just as you cut it. With `买+东+西`, 买东西 passes without 东西, so write `买+东西`, even if `--phrases` offers the other.
- An instruction applies wherever whole passages spell it, even in a reading. With `instruction: 对`, the 对 in 对，我喝 passes. So list the whole of an instruction, as in `对 / 错`.
- An instruction keeps its marks where it forms a word with its neighbor, as 选词填空 does in 选词填空气. Put a space or a colon between them.

## What's proved, and what's tested

These rules are **proved** for every input, unless the program stops with an internal error. Each is about one step of the check. Reading your files, joining the steps and printing the report are only tested.

- **Rejoining.** A line's divided words, along with any instructions, rejoin into exactly that line. If a passage has a second division to show, that rejoins exactly too.
- **Known words.** A word is known in a week exactly if the plan lists that whole word by then. Look-alikes match, and characters that take up no room are ignored. Outside an instruction, only what has no Chinese character passes without being taught.
- **Best divisions.** The divisions that are found are exactly the best ones. Neither the order of your lessons nor your phrases can change them.
- **Uncertain passages.** A passage is judged known, untaught or uncertain exactly as described [above](#how-a-text-is-divided). An uncertain one comes with one division that's known, and one that isn't. No passage comes with the same division twice.
- **Untaught words.** The words that are picked for a passage's notes are exactly the untaught words of its best divisions. A word's unfamiliar characters are exactly its Chinese characters that aren't in any word taught by then, once each.
- **Review.** A passage is a use of a word exactly if all of its best divisions have that whole word. A word is "never used again" exactly if no later week uses it (or, for the last week's words, if that week doesn't). Its gaps are exactly the runs of later weeks that go too long without a use, each in full, in order and once.
- **Numbers and Latin words.** No word of a best division begins or ends between two digits or two letters. For a phrase's parts, that's only tested.
- **Broken words.** A line break is picked for a warning exactly if it splits a listed word that's neither known nor a phrase, and that doesn't begin or end between two digits or two letters. Spaces at the end of the first line don't matter. The longest such word is named, and of those the first. The breaks come in order, once each.
- **Phrases.** Each phrase that you've ruled on is replaced by exactly its parts, and those by theirs. The rules on rejoining, uncertain passages, untaught words and review go by the result, so a phrase passes only when its parts are all known. Once read from the plan, your phrases are refused exactly if one spells a word of the plan, cuts an earlier phrase differently, or has an unlisted part of two or more characters.
- **Other words.** A word that you haven't ruled on stays whole in any best division that has it, so it still has to be taught. That doesn't cover a word inside a phrase, such as 东西 in `买+东+西`.
- **Instructions.** A passage is left unjudged exactly if it's in a run of whole passages that spells an instruction. Instructions that overlap or touch come out as one, and none comes out empty. Every other passage is divided and judged just as if you'd listed none, and keeps its place. For review, every line is divided just as if you'd listed none.

The rest is **only tested**. Many of the tests compare the program with a slow, plain version of it, on texts and courses that are made up at random.

- **Reading the files.** The proofs go by the words that were read, so one that's missed in the dictionary can pass as its characters. The warning about unread Chinese is tested on random lines, and on every line of three entries from 18 kinds.
- **Refusals.** Tests check that a phrase is refused if it isn't Chinese words joined by +, or has a + inside a number or a Latin word, and that an instruction with no Chinese is refused. The line and the reason that any refusal gives are only tested too.
- **Characters.** Tests check which characters are Chinese, which take up no room, and which are look-alikes of others.
- **The divisions that are shown.** The slow version lists every division, with words of up to eight characters. It checks that a passage ends at every place where all of the best divisions cut, and that the divisions shown have the fewest and the most untaught words. It also checks how their ties are broken, and that a second is found whenever one comes out differently.
- **The whole report.** The command's marks, notes, braces, review lists, possible uses, counts, warnings and exit code are compared with the slow version's. That checks that each line is divided by the course's words, judged in its own week and printed without changing its text.
- **`--phrases`.** All of it is compared with a slow version that reads the report's notes. Its candidates are also pasted into the plans of random courses, to check that this changes no answer. Some are then uncommented, to check that the plan is still accepted, and that every other word keeps its notes and warnings.
- **Instructions in the report.** The slow version checks that they're left out of the counts and `--phrases`. Random courses are also run with and without instructions, to check that the other lines, the two review lists and the warnings are printed just the same.
- **Speed.** A million characters with a 400,000-word dictionary take a second or two. A script runs that size, and fails if it takes over 25 seconds. It also runs it with 100,000 phrases, with 100,000 instructions, and with 400,000 lines of a dictionary that are only partly read. A single passage that's thousands of characters long takes longer for each different word that its divisions share.

A few things are **checked as the program runs**. It checks that no listed word is empty, that choosing a division never comes to a dead end, and that any index or sum that isn't proved to be in range is so. If one of those checks fails, it stops with an internal error.

To run the proofs and the tests yourself, use `stet prove --thorough` and then `stet test --thorough --scripts`. The tests of the whole command are in src/command_tests, with a file for each topic.
