# Notes

## Open questions about the spec
- **Is a `#` note at the end of a dictionary's line a comment?** It isn't: only a line that begins with `#` is. So `大学 # 高等学校` gets the warning about unread Chinese. The alternative would drop that Chinese in silence.
- **Is pinyin with no tone mark, written straight after a dictionary's word, where its pinyin begins?** It isn't, since 大学da4xue2 can't be told from 打call. So Chinese after it is still listed, or else gets the warning. A space before the pinyin settles it.

## Rules that must always hold
1. The divided words, along with any instructions, rejoin into exactly the text that I wrote, look-alikes included.
2. A word is known only once that very word has been taught. Knowing each of its characters never counts. An entry that I've ruled to be a phrase isn't a word (rule 9).
3. Rearranging my lessons never changes which divisions of a text are best.
4. Outside my instructions, if equally good divisions disagree about whether a passage is known, it's marked uncertain and I'm shown both.
5. Every untaught word outside my instructions is marked, and I'm told which of its characters are new, if any.
6. Every taught word that never comes up again, or goes too long without review, is listed, and no other is.
7. No listed word is found that begins or ends between two digits (0-9) or two letters (A-Z, a-z), full-width ones included. Between a digit and a letter it may. That goes for rule 8 too, and holds even if one of the two is in an instruction.
8. Wherever the end of a text's line and the start of its next spell a listed word that isn't known that week and isn't a phrase, I get a warning. Spaces at the end of the first line don't matter. A blank line between them, or any space at the start of the second, says that I meant the break.
9. A phrase passes only in weeks when all of its parts are known, and only if I've ruled on it.
10. A ruling never hides any other untaught word, and rule 1 still holds.
11. Pasting the candidates from `--phrases` into the plan changes no answer, and the plan is still accepted once I uncomment any of them.
12. Everything outside braces is divided, marked and given notes just as if I'd listed no instructions, even on a line that has one.
13. Listing an instruction never changes the two review lists.
14. Chinese that stands before a dictionary line's pinyin or English is never dropped without a warning, except in a comment or a saying.

## Other rules
- The best divisions have the fewest words, and then the fewest characters that aren't a listed word. A dictionary's frequencies are ignored.
- A space or a line break always divides words. So a broken word's warning changes neither the report nor the exit code.
- A break gets at most one warning in each week that checks it, with the first line's number. It names the longest of its words that aren't known or phrases, and of those the first, in its standard spelling. These warnings come in the report's order, after any others.
- A passage is untaught if each of its best divisions has an untaught word, even if it isn't the same one.
- By default, more than 3 weeks in a row without review is too long. Only a later week is review. A word from the last week has no later week, so it's listed only if that week's texts don't use it.
- A week's new words count as known in that week's own texts.
- A word that the plan lists twice is taught in the first of those weeks. Listing it again isn't review, and nor is using a longer word that contains it.
- A passage reviews a word only if every one of its best divisions has that word. If just some do, the report says that it's possibly used there.
- A gap in review may run to the end of the course. A word that never comes up again isn't also listed for its gap.
- A passage is the stretch between two places where all of the best divisions cut. If it has more than two, those with the fewest and the most untaught words are shown, and the notes cover the untaught words of them all.
- A character is familiar once any word that has it is taught. It's still untaught as a word by itself.
- A Chinese character that's left over, and is in neither the dictionary nor the plan, is a word that's never taught. Punctuation, digits and Latin letters are never marked, unless they're part of a listed word such as T恤.
- Simplified and traditional spellings are different words. Kangxi radicals, compatibility characters and full-width forms match their standard forms, and characters that take up no room are ignored: invisible ones, control characters, and marks such as emphasis dots.
- These radicals also match the character after them, in texts, the plan and the dictionary: ⺠民 ⻁虎 ⻄西 ⻅见 ⻆角 ⻉贝 ⻋车 ⻑長 ⻓长 ⻔门 ⻘青 ⻙韦 ⻚页 ⻛风 ⻜飞 ⻝食 ⻢马 ⻣骨 ⻤鬼 ⻥鱼 ⻦鸟 ⻧卤 ⻨麦 ⻩黄 ⻬齐 ⻮齿 ⻰龙. ・ (U+30FB) and ‧ (U+2027) match ·, so like it they're part of a word, and don't separate the words of a list.
- Any of Unicode's line breaks ends a line of the plan or the dictionary. A text's lines are numbered by LF, CR and CR LF alone. Its rarer line breaks are spaces, and get no warning.
- A `words:` or `known:` line with anything but Chinese words before its `#` is refused. A pattern such as 因为…所以… teaches each of its words.
- Chinese that follows a dictionary's word is another word, even if it's meant as a definition, or as an example with no 。 at its end. Lines that begin with no word get a warning, and a dictionary with no words is refused.
- Round brackets in the dictionary may hold separators, as in 爸爸（爸、爹）. If they're never closed, nothing after them is listed. Pinyin or English inside them ends the line, as it does anywhere. Digits, signs and other scripts aren't pinyin or English, so `大学 12 东西` lists only 大学, and gets the warning about unread Chinese.
- A saying in CC-CEDICT's format is two spellings, each with Chinese and a comma (， or , but not 、) inside it, and then pinyin in square brackets. The two differ only in which Chinese characters they have, and any part between commas that has no Chinese has no small letters either. Its line lists no word, and gets no warning.
- In the dictionary, a note with no Chinese may follow a word with no space, as in 大学(dàxué). Capitals are part of the word, as in 卡拉OK. Other letters or digits list it both with and without them, so 打call lists 打 too.
- A text with no Chinese characters gets a warning. One that's outside the course's folder is refused, even if a link inside leads to it. One that a week names twice, by any names, is checked once.
- A second `--dictionary` is refused even if it names the same file. Other options may be repeated, and the last `--max-gap` counts.
- The report shows control characters and direction marks, apart from tabs, as U+FFFD.
- A `phrase:` line may stand anywhere in the plan, and applies to the whole course. Its phrases are separated as words are, and ＋ is +.
- The best divisions and the passages are found without regard to phrases. Then each phrase in a division is replaced by its parts, and so is a part that's a phrase. Verdicts, notes, review and the divisions that are shown all go by the result, and divisions that come out the same count as one.
- If divisions tie for the fewest untaught words, the one with the longest first word is shown, and so on. For the most, it's the shortest. That goes by the result too.
- A phrase teaches nothing, makes no character familiar, and lists no word. One that the dictionary lacks does nothing, but may still be refused.
- A phrase's parts are taken as I wrote them, even if they cut through a real word, as 买+东+西 does.
- A phrase is refused if it isn't two or more Chinese words joined by +, if a + falls between two digits or two letters, if the plan lists its whole as a word, if an earlier phrase gives its whole different parts, or if a part of two or more characters is in neither the dictionary nor the plan's words. The message gives it in its standard spelling. A mistake that a line shows by itself is reported ahead of the last three kinds.
- A candidate for `--phrases` is a word that the report's notes call never taught, and that can be cut wholly into the plan's words, with no cut between two digits or two letters. It's offered with the fewest parts, and then the longest first part, the longest second, and so on.
- A candidate's count is that of the report's text lines that have a note on it, in each week that checks them, and is written with no commas. The highest comes first, and ties go in the order of their first notes. A line that only shows two divisions isn't a note on their words.
- `--phrases` exits with 1 if there's a candidate, and otherwise prints nothing and exits with 0. Warnings and refusals are as usual, and `--all` and `--max-gap` change nothing.
- An `instruction:` line may stand anywhere in the plan, and applies to the whole course. It gives one instruction: all that's before any `#`, without the spaces around it. One with no Chinese character is refused. A repeat is fine, and so is one that no text has.
- An instruction is found wherever one line of a text has its standard spelling, spaces and punctuation included, and it both begins and ends at the edge of a passage. Each occurrence is judged by itself, and one that doesn't count is ordinary text. A digit or a letter that's in no listed word is a passage by itself, so an instruction may cut a number or a Latin word, as in `{第1}2[月]`. A full-width ＃ begins no note, so it's the way to match a text's #.
- That stretch gets no marks or notes, and adds nothing to the counts of passages or to `--phrases`. It's shown in braces, undivided and as it's written, with no `|` beside a brace. Instructions that overlap or touch share one pair. A character that takes up no room stays on the same side of a brace as the one before it.
- An instruction teaches nothing, makes no character familiar, and lists no word.
