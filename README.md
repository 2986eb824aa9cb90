# Untaught Vocabulary Finder

`untaught` divides a Mandarin course's texts into words. It marks the words that are used before they're taught, and lists the taught words that never come up again or go too long without review.

    stet build -o tmp/untaught
    tmp/untaught example

```text
Week 1: Greetings
  Every word is known.

Week 2: Directions
  texts/directions.txt:3: 你|的|[东西]|在|[大学]。
    东西: early, taught in week 4; new combination of familiar characters
    大学: never taught; new combination of familiar characters

Week 3: Animals
  texts/animals.txt:1: 我|喜欢|[大象]。
    大象: never taught; unfamiliar character 象
  texts/animals.txt:2: 老师|[?研究|生命]，你|研究|动物。
    uncertain: known as 研究|生命, but not as 研究生|命
      研究生: never taught; new combination of familiar characters
      命: never taught; familiar character, new as a word by itself

Week 4: Shopping
  Every word is known.

Never used again
  再见: taught in week 1
  大: taught in week 2
  的: taught in week 2
  生命: taught in week 3

Passages: 3 untaught, 1 uncertain.
Taught words: 4 never used again, 0 too long without review.
```

`|` divides words, `[…]` marks an untaught passage, and `[?…]` an uncertain one, whose equally good divisions disagree about whether it's known. To settle one, put a space in the text where you mean it to divide. `{…}` is one of your [instructions](#instructions).

A line break always divides words. If the end of one line and the start of the next spell an untaught word, you get a warning on standard error, which doesn't change the report or the exit code:

    untaught: warning: a.txt:1: 东西 may be broken across lines, and isn't known in week 1

If you meant the break, as in a list, leave a blank line there or start the second line with a space.

| Option | What it does |
|-|-|
| `--all` | shows how every line is divided, and not only the lines with marks |
| `--max-gap WEEKS` | sets how many weeks in a row a taught word may go unused (3 by default) |
| `--dictionary FILE` | uses this dictionary in place of the course's dictionary.txt. `-d` is the same option, and a second one is refused, with exit code 2 |
| `--phrases` | lists the words that may only be phrases, in place of the report (see [Phrases](#phrases)) |

It exits with 0 if there's nothing to report, 1 if there is, and 2 if it couldn't read the course or print the report. It never changes your files.

## A course

A course is a folder of plain UTF-8 files: plan.txt, dictionary.txt, and your readings and quizzes.

**plan.txt** lists the weeks in order. To rearrange the course, move their lines.

```text
known: 阿米娜 内罗毕

week: Greetings
words: 你 好 我 是
words: 老师  # lǎoshī, teacher
text: texts/greetings.txt
```

`known:` is for names, and for words that students have before the course. They're never listed for review. A week may have any number of `words:` and `text:` lines, or none. Separate words with spaces or commas.

**dictionary.txt** has one or more words at the start of each line, separated by spaces, commas, `|` or `｜`. An entry with Chinese in round brackets, such as 一点(儿), lists nothing, but the words after it are read. The rest of the line, from its pinyin or English on, is ignored, so put any Chinese definition after that. CC-CEDICT's format is read too, with both of its spellings, but its sayings with a comma, such as 好好学习，天天向上, list no word. Use a full dictionary: the checker can't tell that 大学 is a word unless the dictionary or the plan lists it, and would read it as 大 and 学.

## Phrases

A full dictionary lists entries such as 不是 and 看书, which students read from their parts. Rule on each once, anywhere in plan.txt, and the ruling applies to the whole course:

```text
phrase: 不+是 看+书 买+东西  # a note
```

Separate phrases as you do words. ＋ is the same as +.

A text is divided as it would be without your rulings, and then each phrase is replaced by its parts. So is a part that's itself a phrase, as with `二十+五 二+十`. The marks, the notes and review all go by the result, so 看书 is shown as 看|书, and is a use of both words. If 书 is early, you get:

```text
  a.txt:1: 我|[看|书]。
    书: early, taught in week 2; unfamiliar character 书
```

- Divisions that come out the same count as one. With `四+十 十+二`, 四十二 is just 四|十|二.
- A phrase teaches nothing, makes no character familiar, and lists no word. One that the dictionary lacks does nothing.
- A phrase never gets the warning about broken words. Its parts do, like any word.

The plan is refused, with exit code 2 and the phrase's line, if:
- the phrase isn't two or more Chinese words joined by +, or a + falls between two digits or two letters
- the plan also lists its whole as a word, in `known:` or any week
- an earlier phrase spells the same whole with different parts (an exact repeat is fine)
- a part of two or more characters is in neither the dictionary nor the plan's words

**To find them,** run `untaught COURSE --phrases`, and paste what it prints into the plan:

```text
# phrase: 我+们  # 3 lines, first at w2.txt:1
# phrase: 东+西  # 1 line, first at w1.txt:4
```

Each is a comment until you remove its first `#`, because only you can say that 东西 is a real word.

These candidates are the words that the report calls never taught, and that can be cut wholly into words that the plan lists, in `known:` or any week. Each is cut into the fewest parts, with the longest first on a tie, and never between two digits or two letters. Its count is of the report's text lines that have a note on it, so a text that's checked in two weeks counts in each. The highest count comes first, and ties are in the order of their first notes.

`--phrases` exits with 1 if there's a candidate. Otherwise it prints nothing, and exits with 0. Warnings and refusals are as usual, and `--all` and `--max-gap` change nothing.

## Instructions

If you explain a quiz's instructions aloud, list them anywhere in plan.txt, one on each line. They apply to the whole course:

```text
instruction: 选词填空
instruction: 对 / 错  # true or false
```

An instruction is all that stands before any `#`, with its punctuation and inner spaces, and without the spaces around it. Where a text's line has one, that stretch gets no marks or notes, and adds nothing to the counts of passages or to `--phrases`. Its words are still marked anywhere else:

```text
  a.txt:1: {选词填空}：我|喝|[茶]。{对 / 错}
    茶: never taught; unfamiliar character 茶
  a.txt:3: [对]，我|喝。
    对: never taught; unfamiliar character 对
```

- A line is divided as if you'd listed no instructions, and one counts only where it both begins and ends at the edge of a passage. So it never counts inside a word, a ruled phrase or a stretch whose best divisions differ. There it's ordinary text: with `instruction: 例`, 例：这是例子 is `{例}：这|是|[例子]`.
- If its line is shown, for another mark or by `--all`, it's in braces, undivided and as the text has it. Instructions that overlap or touch share one pair.
- It has to be all on one line. Look-alikes and full-width forms match, and characters that take up no room are ignored, as in words. So ￥ matches ¥. A full-width space (U+3000), a no-break space (U+00A0) and an ordinary one all match each other, but the number of spaces has to be the same.
- It teaches nothing, makes no character familiar, and lists no word. A taught word in it still counts as a use, so the two review lists don't change. Nor do the warnings.
- A repeat is fine, and so is one that no text has. One with no Chinese character is refused, with exit code 2 and its line.

## Limits

- A dictionary's line that begins with no word, even with 一点(儿), is skipped whole, with a warning. On other lines, the checker doesn't guess at what it can't read: `東西 (东西) dōngxi` and `大学、学生。` list only their first words. If any line leaves Chinese unlisted before its first pinyin or English, as those do, and as `大学 一点(儿) 东西` does, you get one more warning, which doesn't change the report or the exit code. Comments and sayings don't count. Until you mend those lines, their unlisted words can pass as their characters.

      untaught: warning: couldn't read all of the Chinese on 2 lines of the dictionary, first at line 3

- An instruction applies wherever whole passages spell it, even in a reading. With `instruction: 对`, the 对 in 对，我喝 passes. So list the whole of an instruction, as in `对 / 错`.
- An instruction keeps its marks where it forms a word with its neighbor, as 选词填空 does in 选词填空气. Put a space or a colon between them.
- A ruling applies wherever its characters are divided as that entry, whatever they mean there. Once you rule `个+人`, the real word 个人 passes too.
- A phrase is read just as you cut it. With `买+东+西`, 买东西 passes without 东西, so write `买+东西`, even if `--phrases` offers the other.
- A word with a space in it, or one that's spread over three lines, isn't noticed. In a text, the rarer line breaks, such as U+2028, count as spaces.
- The radicals that a PDF may have in place of characters, such as ⼈ and ⻄, match those characters. But ⼾ (U+2F3E) matches only 戶, and not 户.

## What's proved, and what's tested

These rules are proved for every input, unless the program stops with an internal error. They're numbered as in NOTES.md. Each is about one step of the check: reading your files, joining the steps and printing the report are only tested.

A *division* is a way to cut a line into words and leftover characters. A *passage* is a stretch between two places where all of the best divisions cut.

1. **Rejoining.** A line's divided words, along with any instructions, rejoin into exactly that line. If a passage has a second division to show, that rejoins exactly too.
2. **Known words.** A word is known in a week exactly if the plan lists that whole word by then. Look-alikes match, and characters that take up no room are ignored. Outside an instruction, only what has no Chinese character passes without being taught.
3. **Best divisions.** The divisions that are found are exactly those with the fewest pieces, and then the fewest Chinese characters that aren't a listed word. Neither the order of your lessons nor your phrases can change them.
4. **Uncertain passages.** A passage is known if all of its best divisions have only known words, untaught if each has an untaught word, and otherwise uncertain. An uncertain one comes with two divisions: one that's known, and one that isn't. No passage comes with the same division twice.
5. **Untaught words.** The words that are picked for a passage's notes are exactly the untaught words of its best divisions. A word's unfamiliar characters are exactly its Chinese characters that aren't in any word taught by then, once each.
6. **Review.** A passage is a use of a word exactly if all of its best divisions have that whole word. A word is "never used again" exactly if no later week uses it (or, for the last week's words, if that week doesn't). Its gaps are exactly the runs of later weeks that go too long without a use, each in full, in order and once.
7. **Numbers and Latin words.** No word of a best division begins or ends between two digits or two letters. For a phrase's parts, that's only tested.
8. **Broken words.** A line break is picked for a warning exactly if it splits a listed word that's neither known nor a phrase, and that keeps rule 7. Spaces at the end of the first line don't matter. The longest such word is named, and of those the first. The breaks come in order, once each.
9. **Phrases.** Each phrase that you've ruled on is replaced by exactly its parts, and those by theirs. Rules 1, 4, 5 and 6 go by the result, so it passes only when its parts are all known. Once read from the plan, your phrases are refused exactly if one spells a word of the plan, cuts an earlier phrase differently, or has an unlisted part of two or more characters.
10. **Other words.** A word that you haven't ruled on stays whole in any best division that has it, so rule 5 still finds it. That doesn't cover a word inside a phrase, such as 东西 in `买+东+西`.

For **instructions**, these parts of rules 12 and 13 are proved:
- A passage is left unjudged exactly if it's in a run of whole passages that spells an instruction. Instructions that overlap or touch come out as one.
- Every other passage is divided and judged just as if you'd listed none, and keeps its place, even on a line that has one.
- For review, every line is divided just as if you'd listed none.

These are only tested:
- Reading the plan, the dictionary and the texts. The proofs go by the words that were read, so one that's missed in the dictionary can pass as its characters. Rule 14, that you're then warned, is tested on drawn lines, and on every line of three entries from 18 kinds.
- Refusing a phrase that isn't Chinese words joined by +, or that has a + inside a number or a Latin word, and an instruction with no Chinese. The same goes for the line and the reason that any refusal gives.
- Which characters are Chinese or take up no room, and which are look-alikes of others.
- That a passage ends at every place where all of the best divisions cut, that the divisions shown have the fewest and the most untaught words, how their ties are broken, and that a second is found whenever one comes out differently. These are compared with a slow version that lists every division, on words of up to eight characters.
- Putting it all together: dividing each line by the course's words and judging it in its own week, writing the marks and notes without changing the text, the two review lists with their possible uses, printing the warnings for each week's texts, the counts and the exit code. The whole command is compared with a slow version on drawn courses.
- All of `--phrases`, which is compared with a slow version that reads the report's notes. On drawn courses, its candidates are pasted into the plan and some are uncommented, to check rule 11 and that every other word keeps its notes and warnings.
- Writing the braces and the marks and notes beside them, and leaving instructions out of the counts and `--phrases`, which are compared with the slow version. Drawn courses are also run with and without instructions, to check that the other lines, the two review lists and the warnings are printed just the same.
- Speed: a million characters with a 400,000-word dictionary take a second or two. A script runs that size, and fails if it takes over 25 seconds. It also runs it with 100,000 phrases, with 100,000 instructions, and with 400,000 lines of a dictionary that are only partly read. A single passage that's thousands of characters long takes longer for each different word that its divisions share.

Checked at run time: that no listed word or passage is empty, that choosing a division never comes to a dead end, and the indexes and sums that aren't proved to be in range. If one of those checks fails, the program stops with an internal error.
