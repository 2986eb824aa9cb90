# Reviews

## 2027-01-08, at 00bcd5a

One bug was found, in reading the dictionary.

### What I tried
- 20,000 drawn courses, compared with a separate checker that lists every division. They mixed phrases, instructions, ties, look-alikes, invisible characters, digits and letters. The `--all` reports, warnings, exit codes and `--phrases` all agreed, and every plan was still accepted with its candidates uncommented.
- By hand: instructions that overlap, cut words or numbers, or have odd spaces; dictionaries in a dozen layouts; pinyin, Markdown, braces and control characters in texts; byte order marks, CR LF, UTF-16, empty files and files cut short; links, one text under three names, a piped dictionary, a full disk, and `--phrases >> plan.txt`.
- Size: about a million varied characters with 400,000 words took 2 seconds, and a million on one line took 3, in 460 MB. 5,000 weeks, or 500 texts in one week, took under a second.

### Bug: words on a dictionary's line are lost with no warning, so an untaught word passes
plan.txt:

    known: 东 西 大 学
    week:
    text: a.txt

a.txt is `东西`, and dictionary.txt is any one of these lines:

    大学、爸爸（爸）、东西
    大学 一点(儿) 东西
    東西 | 东西 | dōngxi
    東西 (东西) dōngxi

**Right answer:** `[东西]`, with the note `never taught; new combination of familiar characters`, and exit code 1. README.md says that a line is ignored only "from its pinyin or English on", and NOTES.md that "Chinese that follows a dictionary's word is another word". In each line, 东西 follows a word, with no pinyin or English before it. If such a line can't be read, she needs at least a warning, as she gets when a line begins with 一点(儿).

**What it did:** printed `Every word is known.`, gave no warning, and exited with 0. A whole dictionary in either of the last two layouts would lose all of its second spellings.

### For the owner to decide
These look deliberate, or are named as limits, so I don't count them as bugs. I saw each of them.

An untaught word can pass with no warning if:
1. **An instruction cuts it.** With `instruction: 对`, 我在对面 passes once 我, 在 and 面 are known, though neither 对 nor 对面 is taught. Should there be a warning when an instruction's edge cuts a listed word?
2. **A reading has an instruction's words.** With `instruction: 回答问题`, the sentence 我回答问题 passes, even if none of those four characters is known.
3. **Something stands between its characters:** pinyin, as in `大(dà)学(xué)`, Markdown, as in `**大**学`, or a space, even a hair space (U+200A) or U+2028. README.md's limits name only the spaces.
4. **It's broken across two lines of an indented paragraph,** such as `  我买东` and `  西。`, since the indent says that the break was meant. The same goes for a word on three lines.
5. **It ends a dictionary's list with 。 or ！.** `大学、学生。` doesn't list 学生, and `你好，再见！` doesn't list 再见. NOTES.md mentions only the 。.
6. **A note in capitals touches it in the dictionary.** `东西HSK1` doesn't list 东西.

A false mark or listing:

7. **An instruction cuts a taught word.** With `instruction: 对`, the taught 对不起 is `{对}不|[起]`.
8. **A taught word in an instruction isn't always a use.** With `instruction: 请写出` and 出来 in the dictionary, 请写出来 is shown as `{请写出}[来]`, yet 写出 is "never used again", with a possible use. Counting it would break the rule that an instruction never changes the review lists.
9. **A taught word that's broken across lines isn't review,** and gets no warning. If its characters are known words, nothing says why it's listed as never used again.
10. **An instruction's space doesn't match a no-break space (U+00A0),** which looks the same, or a full-width one. So `对 / 错` keeps its marks.
11. **A dictionary's example has a comma.** `书 我买书，你买书。` lists 我买书 as a word, despite its 。, and a text gets `[我买书]`.

A refusal that's hard to understand:

12. **A link that leaves the course's folder,** such as a dictionary.txt that two courses share, is refused with advice for programmers, about package.stet and `Path.any_links`, and then "access is denied". `--dictionary` reads the same link.
13. **An invisible character on a blank line of the plan, or before a label,** gets "expected week:, words:, …" for a line that looks right.

The limits on 个+人, 买+东+西 and ⼾ are as README.md gives them, and the owner has already accepted those.
