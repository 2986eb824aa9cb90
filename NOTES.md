# Notes

## Open questions about the spec
- **Should a rarer line break in a text, such as U+2028 or a form feed, get the warning about broken words?** It doesn't. A text's lines end only at LF, CR and CR LF, so the others count as spaces. The alternative is to warn there too, which could give one numbered line several warnings.

## Rules that must always hold
1. The divided words rejoin into exactly the text that I wrote, look-alikes included.
2. A word is known only once that very word has been taught. Knowing each of its characters never counts.
3. Rearranging my lessons never changes which divisions of a text are best.
4. If equally good divisions disagree about whether a passage is known, it's marked uncertain and I'm shown both.
5. Every untaught word is marked, and I'm told which of its characters are new, if any.
6. Every taught word that never comes up again, or goes too long without review, is listed, and no other is.
7. No listed word is found that begins or ends between two digits (0-9) or two letters (A-Z, a-z), full-width ones included. Between a digit and a letter it may. That goes for rule 8 too.
8. Wherever the end of a text's line and the start of its next spell a listed word that isn't known that week, I get a warning. Spaces at the end of the first line don't matter. A blank line between them, or any space at the start of the second, says that I meant the break.

## Other rules
- The best divisions have the fewest words, and then the fewest characters that aren't a listed word. A dictionary's frequencies are ignored.
- A space or a line break always divides words. So a broken word's warning changes neither the report nor the exit code.
- A break gets at most one warning in each week that checks it, with the first line's number. It names the longest of its words that aren't known, and of those the first, in its standard spelling. These warnings come in the report's order, after any others.
- A passage is untaught if each of its best divisions has an untaught word, even if it isn't the same one.
- By default, more than 3 weeks in a row without review is too long. Only a later week is review. A word from the last week has no later week, so it's listed only if that week's texts don't use it.
- A week's new words count as known in that week's own texts.
- A word that the plan lists twice is taught in the first of those weeks. Listing it again isn't review, and nor is using a longer word that contains it.
- A passage reviews a word only if every one of its best divisions has that word. If just some do, the report says that it's possibly used there.
- A gap in review may run to the end of the course. A word that never comes up again isn't also listed for its gap.
- A passage is the stretch between two places where all of the best divisions cut. If it has more than two, those with the fewest and the most untaught words are shown, and the notes cover the untaught words of them all.
- A character is familiar once any word that has it is taught. It's still untaught as a word by itself.
- A Chinese character that's left over, and is in neither the dictionary nor the plan, is a word that's never taught. Punctuation, digits and Latin letters are never marked, unless they're part of a listed word such as T恤.
- Simplified and traditional spellings are different words. Kangxi radicals, compatibility characters and full-width letters match their standard forms, and characters that take up no room are ignored: invisible ones, control characters, and marks such as emphasis dots.
- These radicals also match the character after them, in texts, the plan and the dictionary: ⺠民 ⻁虎 ⻄西 ⻅见 ⻆角 ⻉贝 ⻋车 ⻑長 ⻓长 ⻔门 ⻘青 ⻙韦 ⻚页 ⻛风 ⻜飞 ⻝食 ⻢马 ⻣骨 ⻤鬼 ⻥鱼 ⻦鸟 ⻧卤 ⻨麦 ⻩黄 ⻬齐 ⻮齿 ⻰龙. ・ (U+30FB) and ‧ (U+2027) match ·, so like it they're part of a word, and don't separate the words of a list.
- Any of Unicode's line breaks ends a line of the plan or the dictionary. A text's lines are numbered by LF, CR and CR LF alone.
- A `words:` or `known:` line with anything but Chinese words before its `#` is refused. A pattern such as 因为…所以… teaches each of its words.
- Chinese that follows a dictionary's word is another word, even if it's meant as a definition, or as an example with no 。 at its end. Lines that begin with no word get a warning, and a dictionary with no words is refused.
- The exception is a saying in CC-CEDICT's format: two spellings, each with Chinese and a comma (， or , but not 、) inside it, and then pinyin in square brackets. Its line lists no word, and gets no warning.
- In the dictionary, a note with no Chinese may follow a word with no space, as in 大学(dàxué). Capitals are part of the word, as in 卡拉OK. Other letters or digits list it both with and without them, so 打call lists 打 too.
- A text with no Chinese characters gets a warning. One that's outside the course's folder is refused, even if a link inside leads to it. One that a week names twice, by any names, is checked once.
- The report shows control characters and direction marks, apart from tabs, as U+FFFD.
