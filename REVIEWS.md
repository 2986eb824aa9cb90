# Reviews

## 2027-01-08, at 00bcd5a

One bug was found, in reading the dictionary.

### What I tried
- 20,000 drawn courses, compared with a separate checker that lists every division. They mixed phrases, instructions, ties, look-alikes, invisible characters, digits and letters. The `--all` reports, warnings, exit codes and `--phrases` all agreed, and every plan was still accepted with its candidates uncommented.
- By hand: instructions that overlap, cut words or numbers, or have odd spaces; dictionaries in a dozen layouts; pinyin, Markdown, braces and control characters in texts; byte order marks, CR LF, UTF-16, empty files and files cut short; links, one text under three names, a piped dictionary, a full disk, and `--phrases >> plan.txt`.
- Size: about a million varied characters with 400,000 words took 2 seconds, and a million on one line took 3, in 460 MB. 5,000 weeks, or 500 texts in one week, took under a second.

### Bug: words on a dictionary's line are lost with no warning, so an untaught word passes
plan.txt:

    known: 东 西 大 学
    week:
    text: a.txt

a.txt is `东西`, and dictionary.txt is any one of these lines:

    大学、爸爸（爸）、东西
    大学 一点(儿) 东西
    東西 | 东西 | dōngxi
    東西 (东西) dōngxi

**Right answer:** `[东西]`, with the note `never taught; new combination of familiar characters`, and exit code 1. README.md says that a line is ignored only "from its pinyin or English on", and NOTES.md that "Chinese that follows a dictionary's word is another word". In each line, 东西 follows a word, with no pinyin or English before it. If such a line can't be read, she needs at least a warning, as she gets when a line begins with 一点(儿).

**What it did:** printed `Every word is known.`, gave no warning, and exited with 0. A whole dictionary in either of the last two layouts would lose all of its second spellings.

### For the owner to decide
These look deliberate, or are named as limits, so I don't count them as bugs. I saw each of them.

An untaught word can pass with no warning if:
1. **An instruction cuts it.** With `instruction: 对`, 我在对面 passes once 我, 在 and 面 are known, though neither 对 nor 对面 is taught. Should there be a warning when an instruction's edge cuts a listed word?
2. **A reading has an instruction's words.** With `instruction: 回答问题`, the sentence 我回答问题 passes, even if none of those four characters is known.
3. **Something stands between its characters:** pinyin, as in `大(dà)学(xué)`, Markdown, as in `**大**学`, or a space, even a hair space (U+200A) or U+2028. README.md's limits name only the spaces.
4. **It's broken across two lines of an indented paragraph,** such as `  我买东` and `  西。`, since the indent says that the break was meant. The same goes for a word on three lines.
5. **It ends a dictionary's list with 。 or ！.** `大学、学生。` doesn't list 学生, and `你好，再见！` doesn't list 再见. NOTES.md mentions only the 。.
6. **A note in capitals touches it in the dictionary.** `东西HSK1` doesn't list 东西.

A false mark or listing:

7. **An instruction cuts a taught word.** With `instruction: 对`, the taught 对不起 is `{对}不|[起]`.
8. **A taught word in an instruction isn't always a use.** With `instruction: 请写出` and 出来 in the dictionary, 请写出来 is shown as `{请写出}[来]`, yet 写出 is "never used again", with a possible use. Counting it would break the rule that an instruction never changes the review lists.
9. **A taught word that's broken across lines isn't review,** and gets no warning. If its characters are known words, nothing says why it's listed as never used again.
10. **An instruction's space doesn't match a no-break space (U+00A0),** which looks the same, or a full-width one. So `对 / 错` keeps its marks.
11. **A dictionary's example has a comma.** `书 我买书，你买书。` lists 我买书 as a word, despite its 。, and a text gets `[我买书]`.

A refusal that's hard to understand:

12. **A link that leaves the course's folder,** such as a dictionary.txt that two courses share, is refused with advice for programmers, about package.stet and `Path.any_links`, and then "access is denied". `--dictionary` reads the same link.
13. **An invisible character on a blank line of the plan, or before a label,** gets "expected week:, words:, …" for a line that looks right.

The limits on 个+人, 买+东+西 and ⼾ are as README.md gives them, and the owner has already accepted those.

## 2027-01-08, a second review, at b4daeba

Two more bugs were found. The code hasn't changed since the first review, so its bug is still open too.

### What I tried
- By hand: dictionaries from spreadsheets and flash cards, and numbered or bulleted ones; labels in odd places in the plan; a textbook's ways of writing vocabulary; full-width signs and rare characters; odd file names and paths; links inside the course, and to it; one course inside another; and repeated or out-of-range options.
- Rearranging: 1,000 drawn courses of up to 30 weeks, each in four orders, with `--max-gap` from 0 to 7. The early and never-taught words, the two review lists and the exit codes all matched answers that were worked out separately.
- Size: 400,000 taught words over 200 weeks took 3 seconds. A dictionary of that size on one line, and a line with 100,000 notes, each took under a second.

### Bug 1: a comma-separated row is taken for a saying, so an untaught word passes with no warning
plan.txt:

    known: 东 西 大 学
    week:
    text: a.txt

a.txt is `东西`. dictionary.txt has the line `大,dà,big`, and then any one of these:

    东西,dōng xi,名词,thing [noun]
    東西,东西,dong1 xi5,thing/stuff/CL:個|个[ge4]
    东西,dōng xi,thing,我买东西。,[sound:dongxi.mp3]

**Right answer:** `[东西]`, with the note `never taught; new combination of familiar characters`, and exit code 1. README.md says that a line lists the words at its start, and that the rest, "from its pinyin or English on, is ignored, so put any Chinese definition after that". These lines do just that. The exception is a CC-CEDICT saying, which has two spellings with a space between them, and then pinyin in brackets. None of these is one.

**What it did:** printed `Every word is known.`, gave no warning, and exited with 0. Each line gives the right answer once the space is taken out of its pinyin. Unlike the first review's bug, this loses even the line's first word.

### Bug 2 (small): an instruction's ¥ doesn't match the full-width ￥
plan.txt:

    instruction: 写出价钱(¥)
    week:
    text: a.txt

a.txt is `写出价钱（￥）`, and dictionary.txt is `大学`. The plan has U+00A5, and the text has its full-width form, U+FFE5.

**Right answer:** `Every word is known.`, and exit code 0. The ticket and README.md both say of instructions that "full-width forms match".

**What it did:** printed `[写]|[出]|[价]|[钱]（￥）` with four notes, and exited with 1. The full-width brackets do match, since `写出价钱（¥）` passes. ￡, ￠, ￦, ￢, ￣, ￤, ｟ and ｠ fail as ￥ does.

### For the owner to decide
I saw each of these, and don't count them as bugs. Their numbers follow the first review's.

An untaught word can pass with no warning if:

14. **A number or a dot touches the start of a dictionary's word.** A dictionary of `1东西` and `2大学`, or of `·东西` and `·大学`, is accepted, but lists neither 东西 nor 大学. With `1.` or `•` it's refused. `东西dong1xi5名词` doesn't list 东西 either.
15. **`--dictionary` is given twice.** The first file's words are dropped.
16. **A `known:` line stands under a later week.** Its words pass from week 1, even if that later week's `words:` has them too.
17. **A slash is part of a vocabulary entry.** `words: 星期日/天` teaches 天 by itself, and `words: 见//面` teaches 见 and 面. README.md names only spaces and commas as separators.
18. **The plan doesn't name its text,** as when a `text:` line is lost in rearranging. Nothing says that a file in the folder went unchecked.
19. **It's broken across two lines of a Markdown quotation,** whose lines begin with `> `, or across a page break, where the second line begins with a form feed.

A false mark or listing:

20. **A dictionary numbers a word's senses.** With `会1` and `会2`, 我会2种 is `我|[会2]|种`, though 会 is known.
21. **A quiz's option letter spells an entry.** With A菜 in the dictionary, the option `A菜` is marked, and isn't review of 菜.
22. **Pinyin with no tone mark touches a word in the plan.** `words: 吗ma 你ni3` isn't refused, and teaches neither 吗 nor 你.
23. **An instruction's pinyin is encoded differently.** `instruction: 填空 tiánkòng` doesn't match a text whose tone marks are separate characters, though the two look the same.

Refusals and size:

24. **A `text:` line can't have a `#` note,** which is read as part of the file's name. So `--phrases >> plan.txt` gets the plan refused if it ended with a `text:` line and no line break.
25. **A picture is embedded in a Markdown reading,** as one line of base64. A 4 MB picture took 5 seconds and 2 GB of memory, and a 10 MB one took 12 seconds and 5 GB.

README.md's limit on one very long passage holds as it says. A contrived one, of overlapping phrases, took 1 second at 4,000 characters and 23 at 16,000. I found no real text like it.
