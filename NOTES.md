# Notes

## Open questions about the spec
- **What makes divisions equally good?** The best have the fewest words, and among those, the fewest characters that aren't a listed word. A dictionary's frequencies are ignored, since they would settle nearly every tie by a guess.
- **How long is too long without review?** More than 3 weeks in a row, unless `--max-gap` says otherwise.
- **Does the week that teaches a word count as its coming up again?** No, only a later week does. A word from the last week has no later week, so it's listed only if that week's texts don't use it.
- **What if the equally good divisions all have an untaught word, but not the same one?** They agree that the passage isn't known, so it's marked untaught and not uncertain. Two divisions are still shown.

## Rules that must always hold
1. The divided words rejoin into exactly the text that I wrote.
2. A word is known only once that very word has been taught. Knowing each of its characters never counts.
3. What my students know, and the order of my lessons, never change how a text is divided.
4. If equally good divisions disagree about whether a passage is known, it's marked uncertain and I'm shown both.
5. Every untaught word is marked, and I'm told which of its characters are new, if any.
6. Every taught word that never comes up again, or goes too long without review, is listed, and no other is.
