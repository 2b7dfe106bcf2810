# Notes

## Rules that must always hold
1. What I say is a command only if the whole of it fits one. Anything else is written down. The phrase book has no say in that, and what it writes is never obeyed.
2. If I say "literally" first, the rest is written down as I said it, whatever it is and whatever I've taught.
3. If what I asked for could mean several places, my letter doesn't change until I pick one. The places of one reading of "change all" count as one if they're written in the same way. It never changes places that are written in different ways in one go.
4. "Scratch that" reverses exactly one utterance, and puts back all that it did to my letter, at every place, or to my book, including which dots end sentences.
5. A correction changes only what I named and, right beside it, the spaces, the capital, and the marks, the hyphen and the line breaks that README.md gives. It never loses a word that I didn't name, and "change all" loses none outside the places that it found.
6. I never lose what I dictated unless I ask to, and a save that fails says so.
7. I never need a key that my recognizer can't send.
8. The editor reads and writes no file but my letter, its recovery copy and the phrase book. Finding where a path leads isn't reading.
9. A phrase that I've taught is never lost or altered unless I forget it, teach it again or scratch its teaching, even with two letters open or after a crash.
10. A change to the book is stored before it's reported, and a book that can't be read is never overwritten.
11. Dictation straight after "unselect that" replaces no word.

## Other rules
These are the ones that neither SPEC.md nor README.md gives.

### Commands and their history
- "Literally" alone, or later in an utterance, is just a word, and doesn't keep the phrase book out. After a first "literally", the name of a mark is a word too.
- "Quit" alone is text, since it's too easily said or misheard.
- A number, or "cancel", is a command only while matches are numbered. "Won", "to", "too", "for" and "ate" count as numbers then. Dictating drops the numbers, but teaching and forgetting leave them up.
- "Cancel that" does one thing: it closes the help or the phrases, or else drops the numbers, or else the selection. "Unselect that" does all of them.
- Every utterance is one to scratch, even if it's refused or changes no text, as a failed search, a pick, a selection, a turned page or "help" does. So is a save, but scratching it doesn't put the old file back. An Enter with no words isn't.
- An utterance that panics is dropped, and isn't one to scratch. If it came in a paste, that whole paste is dropped.
- "Scratch that" doesn't reach into an earlier session. "Redo that" works until something else is said.

### Finding a target
- A command whose target isn't in the letter changes nothing, and isn't written down.
- An exact spelling doesn't win over a word that sounds the same. "Select their" numbers every "their", "there" and "they're".
- Words that are only close in sound or spelling are guesses, which are tried when nothing sounds the same. Even a lone guess has to be picked before the letter changes.
- One word surely matches two that have only a space, a hyphen or one line break between them, as "anyway" does "any way". Across another mark, or between two digits, it's only a guess.
- A number sounds like its digits only if it's one word, so "twelve" finds `12`, but "twenty one" doesn't find `21`.
- A straight `"` that the recognizer types in a target finds both opening and closing quotes.
- A match that already reads as the new words is left out, as "there" is for "change their to there". It stays in if both halves were spelled alike, or if the new words are exactly the text of the phrase that found it, as in "change shivon to shivon".
- If a command can be read in several ways, the matches of every reading compete. That covers a second "to", "all" as a word or as "change all", "period" or "colon" as a mark or a word, and "last word" as a place or a phrase. "The word period" names just the word.
- "That" is the selection, or else what was last written or corrected, until he selects something or sends the cursor elsewhere. The word itself competes only in "change" and "replace". Elsewhere, say "the word that".
- A range with several starts and several ends takes two picks, the start first.

### The cursor
- A correction leaves the cursor where it was, and drops any selection. A cursor among the replaced words goes after the new ones. Turning a page moves neither.
- After "unselect that", words go where they would after "go after" the same words.

### Capitals
- "I", weekdays, most months, titles such as Dr, and the word after a title or an opening "Dear" get a capital by themselves, unless that word is "and" or "or".
- A common word after a title gets a capital only if it starts a sentence, whatever it replaces. An initial or half of a hyphenated word isn't a common word there. "A" is an initial if its dot is already there, or is said in the same utterance.
- A name that replaces a common word after a title gets a capital, unless that word was "and" or "or". It also shows that no sentence ended there, as when `Dr. He` becomes `Dr. Lee`.
- The personal pronouns include "mine" and "myself" and their like. A contraction of a common word, such as "they're", counts as common when it replaces a name or follows a title.
- A word that no longer starts its sentence loses its capital only if it's a common one or an abbreviation, with no other capital, and isn't in quotes or brackets. `WHO`, `A.J.` and the initial in `A. Lee` keep theirs.
- A curly quote after a comma or a colon starts a sentence, in a correction as in dictation, so "insert comma after said" turns `said “yes”` into `said, “Yes”`. A straight quote there gives no capital, but deleting a word that has one hands it to the next.

### Periods
- A last `.`, `?` or `!` replaces a period even if he says line breaks after it, but not if a quote or a bracket closes after it. No dot of ". . ." is a lone period.
- A dot that the recognizer types on a word, as in `St.`, isn't a period that he said, so "period" after it adds none. A dot after "literally" is always written, unless an abbreviation shares it.
- An ellipsis (`…`) ends its sentence only if the next word shows it, as for an abbreviation.

### Abbreviations and titles
- `MS` in capitals isn't a title.
- If the words that are replaced have a title with a dot, each title in the new words gets one.
- A period that a correction brings up to an abbreviation or a title counts as one that he said. So does one that the next word showed, once a correction there leaves no word that shows it.
- An abbreviation ends a paragraph even if quotes or brackets close after it. A letter that comes back from its recovery copy counts as newly opened.
- A mark that's joined to an abbreviation's period, as in `p.m., we`, carries the sentence on.
- A replacement or an insertion that ends with a mark, as in "change 3 p.m. to noon comma", gets no period as well. Dictation that ends with a comma leaves the period that it's in front of.
- Words go after an abbreviation's period if he named that too, as in "go after p.m. period" or "go after this sentence". If dictation in the middle of a sentence ends with an abbreviation that takes over the period, further dictation still goes in front of that period.
- An abbreviation or a title that's named without its last dot, as in "delete etc", is taken to include it, and words put after it go past that dot. But at the end of a line, a dot that isn't known to end the sentence is left as a period, so "the dr period new line" and "change dr to nurse" give `The nurse.` A title at the very end of the letter does take its dot, so "dear mr period" and "delete mr" give `Dear`.

### Signs, apostrophes and quotes
- A number that a sign can belong to starts with a digit, or is a word such as "six". A sign that a replacement keeps goes to the number among the new words, so "change 5 to about 6" gives `about $6`. A replacement that has only marks keeps no sign.
- A sign that's among the words he named is kept if a number takes that number's place, word for word, so "change $5 to 6" gives `$6` and "change costs 5 to is 6" gives `is $6`. "Change $5 to free" and "change $5 to 5" drop it, and so does replacing a passage that ends with another mark, such as a sentence.
- An apostrophe that he names is kept like one that he doesn't, unless he says the same words without it, as in "change girls' to girls".
- A straight `'` opens where a straight `"` does, and also after another opening quote or bracket.

### Deletions
- A quote or a bracket keeps two marks apart, so a deletion leaves both, unless the second would then come straight after an opening one. Spaces don't, so ". . ." stays or goes as one.
- Only `-` is a hyphen, and `--` is a dash. A number or an abbreviation is a word that a hyphen can join. If he names one of two hyphens, the other stays.
- Paragraphs are divided by an empty line. Emptying one line of a longer paragraph leaves its line breaks.

### Change all
- The places are changed from the top down, each as a single change would after those above it. That shows only where two are side by side.
- A sign or an apostrophe that belongs to the word makes a different way of writing a place, so he's asked about `$5` and `5`, or `James'` and `James`. So do accents, the spaces between words and the shape of a double quote. Different ways are different choices, even if their places overlap.
- A place is skipped only if it overlaps one that was changed. That one takes in an abbreviation's dot, a period that the new words replaced, and the opening quotes and brackets in front of a word that the change capitalized. Of two places that start together and differ by a last dot, the longer is changed.
- An utterance that fits "change all" gets no guesses, even for a phrase that starts with "all".
- When it's one of several choices, its number is at its first place, and the list opens at its page.

### The phrase book
- A phrase is kept in lower case, and `’` in it is `'`. An abbreviation in it matches with or without its last dot. So does a title, unless it's the last word, so "Dr. lee" says the phrase "dr lee", but "Ms." doesn't say "ms".
- The words after "teach that as" and "forget phrase" are taken as they are. They aren't spelled, looked up or turned into marks. Only the name of one mark is refused, so "mark" and "comma comma" can be phrases.
- A mark's name wins over a phrase that starts inside it, or that's only its first word. So "question mark" is `?` even if "question" or "mark" is a phrase.
- A hyphenated word doesn't match a phrase that has its halves, so "smith-jones" has to be taught as that.
- A phrase that was taught with its `'s` wins over the one without it.
- A text's ends are written as a dictated word's are. So `de la Cruz` can gain a capital and `eBay` can't, marks there get their usual spaces, and a text that's only a title gets a dot where a dictated one would. The exception is the last `/` that README.md gives, which is spaced from the next word in later utterances and corrections too, for as long as the book has that text.
- A word that's already after a taught text's last dot keeps the case that it had. That dot counts even if quotes or brackets come between it and the next word. A later correction gives no capital after that dot if a small letter, a comma, a colon or a semicolon there shows that the sentence goes on.
- A phrase finds its text only as whole words, with the same marks, spaces and line breaks, and not by sound. With `'s` it finds the text with `'s`. Numbered choices keep the texts that the phrases had when he asked.
- The list of phrases ignores accents and apostrophes in its order, and follows the book as it changes.

### Storing the book
- The book is read again at each utterance. If it stops being readable, he's warned once.
- A change waits five seconds for another letter to finish its own, and is then refused.
- If the disk takes a change but can't confirm it, the change stands, with a warning that a power cut could undo it.
- Another letter has changed a phrase if it has taught or forgotten it, even to the same effect, and hasn't scratched that. To notice that, the book keeps the words of a forgotten phrase, but not its text. A scratch or a redo that leaves the phrase for that reason still uses up its utterance, which then never changes the book again.
- A scratch that can't be stored says so and stays at that teaching, so earlier utterances can't be scratched until the book works again.

### The letter's file
- If something else has changed the file, "save" is refused until he says "save anyway".
- A saved file ends with a line break, unless it's empty. One that had any Windows line end when it was opened gets them throughout, and a byte-order mark stays.
- A letter isn't opened if it's already open, if it isn't UTF-8, if its recovery folder can't be made, or if its recovery copy can't be read.
- A recovery copy belongs to the file that a name leads to, through any symbolic links. It doesn't follow a file that's moved, or a hard link.
- Ctrl-C closes the editor and keeps the recovery copy. If that can't be written, the letter is printed.
