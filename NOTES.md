# Notes

## Open questions
- Should a common word that's put after a title get a capital? Here it does, as the next word always has. So "insert today after dr" in `I saw the Dr. We left.` gives `Dr. Today. We left.`, and that capital then reads as a new sentence. It could be left in lower case, as "and" and "or" are.
- Is the dot of a title that ends a line a period, if he never said a second one? Here it's left as one when the title is named without it, as an abbreviation's is. So "the dr period new line" and "change dr to nurse" give `The nurse.` At the very end of the letter it goes with the title, so "dear mr period" and "delete mr" give `Dear`.

## Rules that must always hold
1. What I say is a command only if the whole of it fits one. Anything else is written down.
2. If I say "literally" first, the rest is written down, whatever it is.
3. If what I asked for could mean several places, my letter doesn't change until I pick one.
4. "Scratch that" reverses exactly one utterance, and puts back all that it did, including which dots end sentences.
5. A correction changes only what I named and, right beside it, the spaces, the capital, and the marks, the hyphen and the line breaks that README.md gives. It never loses a word that I didn't name.
6. I never lose what I dictated unless I ask to, and a save that fails says so.
7. I never need a key that my recognizer can't send.
8. The editor reads no file but my letter and its recovery copy. Finding where a path leads isn't reading.

## Other rules
- "Scratch that" counts an utterance that changed nothing, such as a search that failed.
- "Scratch that" after "save" doesn't put the old file back. The save counts as the one utterance.
- An exact spelling doesn't win over a word that sounds the same. "Select their" numbers every "their", "there" and "they're".
- Turning a page, selecting, asking for help and picking a number are each an utterance to scratch. An Enter with no words isn't.
- "Scratch that" doesn't reach into an earlier session. "Redo that" works until something else is said.
- After "literally", the name of a mark is a word too. "Literally" alone, or later in an utterance, is just a word.
- A command whose target isn't in the letter changes nothing, and isn't written down.
- A lone match by sound is changed at once, even if it's spelled differently.
- Words that are only close in sound or spelling are tried when nothing sounds the same. Even one such match has to be picked before the letter changes.
- A number sounds like its digits only if it's one word, so "twelve" finds `12`, but "twenty one" doesn't find `21`.
- One word surely matches two that have only a space, a hyphen or one line break between them, as "anyway" does "any way". Across another mark, or between two digits, it's only a guess.
- "Change their to there" leaves out matches that already read "there", unless both halves were spelled alike.
- If a command can be read in several ways, the matches of every reading compete. That covers a second "to", "period" as a mark or a word, and "last word" as a place or a phrase.
- "That" is the selection, or else what was last written or corrected, until he selects something or sends the cursor elsewhere. The word itself competes only in "change" and "replace". Elsewhere, say "the word that".
- A range with several starts and several ends takes two picks, the start first.
- A number, or "cancel", is a command only while matches are numbered. "Won", "to", "too", "for" and "ate" count as numbers then. Dictating drops the numbers.
- A correction leaves the cursor where it was, and drops any selection. A cursor among the replaced words goes after the new ones. Turning a page moves neither.
- "I", weekdays, most months, titles such as Dr, and the word after a title or an opening "Dear" get a capital by themselves, unless that word is "and" or "or".
- The personal pronouns include "mine" and "myself" and their like. A contraction of a common word, such as "they're", counts as common when it replaces a name or follows a title.
- `MS` in capitals isn't a title. An ellipsis (`…`) ends its sentence only if the next word shows it, as for an abbreviation.
- A word that no longer starts its sentence loses its capital only if it's a common one or an abbreviation, with no other capital. `WHO`, `A.J.` and the initial in `A. Lee` keep theirs.
- A period that a correction brings up to an abbreviation counts as one that he said. So does one that the next word showed, once a correction there leaves no word that shows it.
- An abbreviation ends a paragraph even if quotes or brackets close after it. A letter that comes back from its recovery copy counts as newly opened.
- A mark that's joined to an abbreviation's period, as in `p.m., we`, carries the sentence on.
- If dictation in the middle of a sentence ends with an abbreviation that takes over the period, further dictation still goes in front of that period.
- A replacement or an insertion that ends with its own mark, as in "change 3 p.m. to noon comma", gets no period as well. Dictation in front of a period leaves it there, even after a comma.
- An abbreviation that's named without its last dot, as in "delete etc", is taken to include it, except at the end of a line where that dot isn't known to end the sentence. Words put after it go past that dot.
- Words go after an abbreviation's period if he named that too, as in "go after p.m. period" or "go after this sentence". After "unselect that", they go where they would after "go after" the same words.
- If the words that are replaced have a title with a dot, each title in the new words gets one. A period that was already there still ends its sentence when a correction puts a title in front of it.
- After a title, an initial or half of a hyphenated word isn't a common word. A name that replaces a common word there, as in `Dr. He` to `Dr. Lee`, shows that no sentence ended.
- Only `-` is a hyphen, and `--` is a dash. A number or an abbreviation is a word that a hyphen can join. If he names one of two hyphens, the other stays.
- A quote or a bracket keeps two marks apart, so a deletion leaves both. Spaces don't, so ". . ." stays or goes as one.
- Paragraphs are divided by an empty line. Emptying one line of a longer paragraph leaves its line breaks.
- "Quit" alone is text, since it's too easily said or misheard.
- If something else has changed the file, "save" is refused until he says "save anyway".
- A saved file ends with a line break, unless it's empty. One that had any Windows line end when it was opened gets them throughout, and a byte-order mark stays. One that isn't UTF-8 isn't opened.
- A recovery copy belongs to the file that a name leads to, through any symbolic links. It doesn't follow a file that's moved, or a hard link.
- A letter that's already open isn't opened again. Nor is one whose recovery folder can't be made, or whose recovery copy can't be read.
- An utterance that panics is dropped, and isn't one to scratch. If it came in a paste, that whole paste is dropped.
- Ctrl-C closes the editor and keeps the recovery copy. If that can't be written, the letter is printed.
