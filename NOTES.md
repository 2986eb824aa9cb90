# Notes

## Rules that must always hold
These are in the teacher's words.

1. The divided words, along with any instructions, rejoin into exactly the text that I wrote, look-alikes included.
2. A word is known only once that very word has been taught. Knowing each of its characters never counts. An entry that I've ruled to be a phrase isn't a word.
3. Rearranging my lessons never changes which divisions of a text are best.
4. Outside my instructions, if equally good divisions disagree about whether a passage is known, it's marked uncertain and I'm shown both.
5. Every untaught word outside my instructions is marked, and I'm told which of its characters are new, if any.
6. Every taught word that never comes up again, or goes too long without review, is listed, and no other is.
7. No listed word is found that begins or ends between two digits (0-9) or two letters (A-Z, a-z), full-width ones included, even across a line break or beside an instruction. Between a digit and a letter it may.
8. Wherever the end of a text's line and the start of its next spell a listed word that isn't known that week and isn't a phrase, I get a warning. Spaces at the end of the first line don't matter. A blank line between them, or any space at the start of the second, says that I meant the break.
9. A phrase passes only if I've ruled on it, and only in weeks when all of its parts are known. A ruling never hides any other untaught word.
10. Pasting the candidates from `--phrases` into the plan changes no answer, and the plan is still accepted once I uncomment any of them.
11. Listing an instruction never changes the two review lists, or how anything outside braces is divided, marked and given notes, even on the instruction's own line.
12. Chinese that stands before a dictionary line's pinyin or English is never dropped without a warning, except in a comment or a saying.

## Other rules
These are the ones that neither SPEC.md nor README.md gives.

### Characters
- Simplified and traditional spellings are different words. Kangxi radicals, compatibility characters and full-width forms match their standard forms, and characters that take up no room are ignored: invisible ones, control characters, and marks such as emphasis dots.
- These radicals also match the character after them, in texts, the plan and the dictionary: ⺠民 ⻁虎 ⻄西 ⻅见 ⻆角 ⻉贝 ⻋车 ⻑長 ⻓长 ⻔门 ⻘青 ⻙韦 ⻚页 ⻛风 ⻜飞 ⻝食 ⻢马 ⻣骨 ⻤鬼 ⻥鱼 ⻦鸟 ⻧卤 ⻨麦 ⻩黄 ⻬齐 ⻮齿 ⻰龙. ・ (U+30FB) and ‧ (U+2027) match ·, so like it they're part of a word, and don't separate the words of a list.
- Any of Unicode's line breaks ends a line of the plan or the dictionary. A text's lines are numbered by LF, CR and CR LF alone. Its rarer line breaks are spaces, and get no warning.

### The plan and the texts
- A `words:` or `known:` line with anything but Chinese words before its `#` is refused. A pattern such as 因为…所以… teaches each of its words.
- A word that the plan lists twice is taught in the first of those weeks.
- A refusal quotes a word, a phrase or an instruction in its standard spelling. A mistake that a line shows by itself is reported ahead of a phrase that clashes with the rest of the plan or has an unlisted part.
- A text with no Chinese characters gets a warning. One that's outside the course's folder is refused, even if a link inside leads to it. One that a week names twice, by any names, is checked once.

### The dictionary
- Chinese that follows a word is another word, even if it's meant as a definition, or as an example with no 。, ！ or ？ at its end.
- Only a line that begins with `#` is a comment. A later `#` begins none, so `大学 # 高等学校` gets the warning about unread Chinese.
- A note with no Chinese may follow a word with no space, as in 大学(dàxué). Capitals are part of the word, as in 卡拉OK. Other plain letters or digits list it both with and without them, so 打call lists 打 too.
- Pinyin with no tone mark that touches a word, as in 大学da4xue2, can't be told from 打call, and doesn't end the line's Chinese. Chinese after it is still listed, or else gets the warning. A space before the pinyin settles it.
- Digits, signs and other scripts aren't pinyin or English, so `大学 12 东西` lists only 大学, and gets the warning. A word's frequency is ignored.
- Round brackets may hold separators, as in 爸爸（爸、爹）. If they're never closed, nothing after them is listed. Pinyin or English inside them ends the line, as it does anywhere.
- A saying in CC-CEDICT's format is two spellings, each with Chinese and a comma (， or , but not 、) inside it, and then pinyin in square brackets. The two differ only in which Chinese characters they have, and any part between commas that has no Chinese has no small letters either. Its line lists no word, and gets no warning.
- A dictionary with no words is refused.

### The report
- A Chinese character that's left over, and is in neither the dictionary nor the plan, is a word that's never taught. Punctuation, digits and Latin letters are never marked, unless they're part of a listed word such as T恤.
- A passage that divides in several ways is shown with the divisions that have the fewest and the most untaught words. On a tie for the fewest, the one with the longest first word is shown, and so on. For the most, it's the shortest. Phrases are replaced by their parts before either is chosen.
- Listing a word again isn't review, and nor is using a longer word that contains it. If only some of a passage's best divisions have the word, the report says that it's possibly used there.
- A gap in review may run to the end of the course. A word that never comes up again isn't also listed for its gap.
- A line break gets at most one warning in each week that checks it, with the first line's number and the word's standard spelling. These warnings come in the report's order, after any others.
- The report shows control characters and direction marks, apart from tabs, as U+FFFD.

### Instructions
- Each occurrence of an instruction counts or not by itself. A digit or a letter that's in no listed word is a passage of its own, so an instruction may cut a number or a Latin word, as in `{第1}2[月]`.
- A full-width ＃ begins no note, so it's the way to match a text's #.
- No `|` is added beside a brace. A character that takes up no room stays on the same side of a brace as the one before it.

### Options
- A second `--dictionary` is refused even if it names the same file. Other options may be repeated, and the last `--max-gap` counts.
