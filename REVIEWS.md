# Reviews

## 2027-01-08, after "Change all of them in one go"
All of this was seen in the built program, on a terminal, with an empty phrase book. `¶` is a line
break. "Scratch that" reverses each of the wrong edits below, if he notices it.

### Bugs, worst first
1. **"Open quote" finds closing quotes, and "close quote" finds opening ones.**
   - In `She said “yes” and left.`, "change all open quote to open paren" gives
     `She said (yes (and left.`, and says that it changed 2 places. "Change all close quote to close
     paren" gives `She said) yes) and left.`
   - In `She said “yes and left.`, "delete close quote" deletes the `“` without asking.
   - The right answers are `She said (yes” and left.`, `She said “yes) and left.` and "Nothing
     matches". README.md gives the two marks different names, the editor writes them differently, and
     rule 5 says that a correction changes only what he named.
2. **"New paragraph" finds a line of hyphens, and a correction there deletes that line.**
   - In `Costs¶-----¶Rent¶¶Tom`, "change all new paragraph to new line" gives `Costs¶Rent¶Tom`, and
     says that it changed 2 places. In `Costs¶-----¶Rent`, "delete new paragraph" gives `Costs Rent`
     without asking.
   - The right answers are `Costs¶-----¶Rent¶Tom`, with 1 place, and no change. NOTES.md says that an
     empty line divides paragraphs, and he didn't name the hyphens (rule 5).
3. **An edit beside some marks takes away a space that's needed.**

   | Letter | Say | It gives | Right answer |
   |-|-|-|-|
   | `I loved the ’90s.` | insert late after the | `I loved the late’90s.` | `I loved the late ’90s.` |
   | `I loved the ’90s.` | delete the | `I loved’90s.` | `I loved ’90s.` |
   | `He wrote "$5 each".` | insert down after wrote | `He wrote down"$5 each".` | `He wrote down "$5 each".` |
   | `Tom -- my old friend -- came.` | delete my | `Tom --old friend -- came.` | `Tom -- old friend -- came.` |

   SPEC.md asks for spaced prose, and each letter was spaced correctly before. In the first two, two
   words become one.

### For the owner to decide
These follow README.md and NOTES.md, or lie in a gap that they name, but could hurt him. A single
change would number such places. "Change all" changes them unseen, and shows only a count and the last.
- **Should "change all" ask first when its places are spelled in different ways?** A name often sounds
  like a common word, and by the editor's rules some do that don't to the ear.

  | Letter | Say | It gives |
  |-|-|-|
  | `Noah has no pain, I know.` | change all noah to owen | `Owen has owen pain, I owen.` |
  | `Zoe is so kind.` | change all zoe to chloe | `Chloe is chloe kind.` |
  | `Ann ate an apple.` | change all ann to beth | `Beth ate beth apple.` |
  | `Adam built a dam.` | change all adam to tom | `Tom built tom.` |
  | `I want to buy 2 pads for 2 weeks.` | change all 2 to 3 | `I want 3 buy 3 pads for 3 weeks.` |

  The first two also go against the ticket's "words that are only close in sound don't count". A lone
  match isn't asked about either, so "delete noah" turns `I have no pain.` into `I have pain.`
- **Should words match across the end of a sentence or a paragraph without asking?** In
  `Thank you, Mary.¶¶Ann called. Mary Ann is well.`, "change all mary ann to sue" gives
  `Thank you, Sue called. Sue is well.` A single change does the same if that's its only match.
- **Should "change all" change a name's possessive, or say that it left one?** And should it reach into
  an address? In `Jon called. Jon's dog is ill. Write to jon@example.org.`, "change all jon to tom" gives
  `Tom called. Jon's dog is ill. Write to tom@example.org.`
- **Abbreviations.** "Change u.s. to british" turns `The U.S. Army wrote.` into
  `The British. Army wrote.` "Delete last sentence" turns `Write to St. John today.` into
  `Write to St.` "Change p.m. to a.m." turns `3 P.M.` into `3 A.m.`
- **Should "quit editor" look at the file again?** If another program empties it after a save, the
  editor closes with no warning and no recovery copy, so the letter is gone.
- **Links.** A save through a hard link leaves the file's other name with the old text. If
  `phrases.json` is a symbolic link to another folder, the book is read, but each teaching is refused
  with "access is denied".

### Tried, with nothing else found
- About 75 letters by hand: "change all" with names, marks, numbers, titles and abbreviations; each
  kind of correction beside quotes, lists and indents; and letters that change size with their case.
- About 150,000 random utterances on odd text (emoji, combining marks, tabs, runs of marks), with one
  in five scratched and redone. Nothing panicked, and each scratch and redo gave the right text.
- Files: symbolic, dangling and looping links, a missing folder, a 254-byte name, Windows line ends, a
  file that's replaced or moved while open, a recovery folder that's removed, the same letter twice, a
  kill and a hangup. Disk faults and two letters teaching at once were left to the project's tests.
- A megabyte with 10,000 places, also on one line, and with 790,000 places. "Change all" took at most
  0.8 s, and the slowest utterance, which had twenty "to"s, took 1.9 s.

## 2027-01-08, a second look
This looked where the review above didn't, and doesn't repeat its bugs, which are still open. All of it
was seen in the built program, on a terminal. "Scratch that" reverses a wrong edit, if he notices it.

### Bugs, worst first
1. **"Unselect that" leaves the selection while the help, the phrases or numbered matches are up, so
   the next dictation replaces it.**
   - In `Dear Ann, all is well.`, "select all", "help", "unselect that" and "love tom" give `Love tom`.
     The whole letter is gone, with no message. "Show phrases" in place of "help" does the same.
   - In `Their dog is there. Write soon.`, "select write soon", "change their to our", "unselect that"
     and "love tom" give `Their dog is there. Love tom.`
   - The right answers keep every word, as in `Dear Ann, all is well. Love tom`, which is what he gets
     without "help". The help is where he'd look up how to unselect, and it tells him to "just carry
     on". Rule 6 says that he never loses what he dictated unless he asks to.
2. **A mark that belongs to a word is parted from it, and joined to another.**

   | Letter | Say | It gives | Right answer |
   |-|-|-|-|
   | `The girls' toys.` | insert new after girls | `The girls new' toys.` | `The girls' new toys.` |
   | `I saw James' dog.` | change james to tom's | `I saw Tom's' dog.` | `I saw Tom's dog.` |
   | `I saw James' dog.` | delete james | `I saw' dog.` | `I saw dog.` |
   | `It costs $5 each.` | insert about before 5 | `It costs $about 5 each.` | `It costs about $5 each.` |
   | `It rose 50% today.` | insert more after 50 | `It rose 50 more% today.` | `It rose 50% more today.` |

   SPEC.md asks for spaced prose. He can't say "girls'" so that it sounds different from "girls".
3. **A sentence gets no capital from an edit if it starts with a quote or a bracket.**
   - In `She waved “see you soon”`, "insert period after waved" gives `She waved. “see you soon”`.
     The right answer is `She waved. “See you soon”`, which dictating the same words gives.
   - In `I am home (the ward was noisy)`, "insert period after home" leaves `(the`, and in
     `Well “home” is best.`, "delete well" gives `“home” is best.` Without the marks, both get capitals.
4. **A match is missed, so one of two places is changed without asking (rule 3).** Both letters have
   text that was pasted from elsewhere.
   - In `I saw James’ dog and James' cat.`, "change james' to tom's" changes the second at once. With
     only `James’`, it says "Nothing matches". Inside a word, the two apostrophes do match.
   - In `With love, ❤️Tom. Ask Tom.`, "change tom to tim" changes the second at once, and "change all"
     misses the first. That heart is U+2764 U+FE0F, as phones type it. Both letters should get numbers.
   - In `Love you ❤️`, "delete last word" deletes only the unseen U+FE0F, which isn't a word.
5. **An edit in front of a dash and a number adds a space.** In `He came—3 hours late.`, "insert home
   after came" gives `He came home —3 hours late.` It should give `home—3`, as dictation does, and as
   the same edit does with `came—three`. A deletion there adds the space too.
6. **"Capital" is ignored on an accented letter.** "Ask" and then "spell capital é m i l e" give
   `Ask émile`, and not `Ask Émile`. With a plain "e" it gives `Ask Emile`.

### For the owner to decide
- **Should a taught text that ends with a dot share it with a period?** Addresses often do, and
  README.md's abbreviations leave them out. With "my address" taught for `12 High St.`, "send it to my
  address period" gives `Send it to 12 High St..`, and "i live at my address and work there" gives
  `I live at 12 High St. And work there`.
- **Should a taught e-mail address or name keep its small first letter?** With `tom@example.org` taught,
  it's written `Tom@example.org` at the start of a line, or in place of a name.
- **Should every line break end a sentence?** In a letter that another editor has wrapped, such as
  `Thank you for the¶lovely flowers that¶you sent.`, "delete last sentence" takes only `you sent.`, and
  "insert very before lovely" writes `Very`.
- **Should a capital that the editor gave in passing go again?** In `Apples pencil.`, "go after apples",
  "music period" and "garden" give `Apples music. Garden Pencil.`, but not if the last two are one
  utterance. Also, "insert but before we're" gives `But We're here.`, though `We’re` loses its capital.
- **Should a deletion tidy the marks inside quotes?** In `She said, “Yes, I will.”`, "delete yes" gives
  `She said, “, I will.”`
- **Should he be told at once that a restored letter's file has changed since?** He's shown only the
  recovery copy. "Save" is refused, but he can't see the newer text before he says "save anyway".

### Tried, with nothing else found
- About 175 cases by hand: ranges, "last", "this" and "next", changes of case, numbers, and phrases
  with marks, titles, initials and several lines.
- 3,840 generated pairs of ways to the same text: one utterance against several, and a correction
  against dictating the corrected words. They gave bugs 3 and 5, and the question about capitals.
- Keys: Escape, arrows, control keys, Backspace, pastes, a character that arrives in two halves, bytes
  that aren't UTF-8, and words that arrive before the start or after "save and quit".
- Screens from 0 by 0 to 200 by 50, resized while matches are numbered. Nothing panicked. At 40 by 12
  the list of matches leaves no room for the letter or the message.
- Files: permission bits, odd names, lone carriage returns, a save and a recovery copy that fail for
  their size, a recovery copy that's cut short, and a book that's cut, edited or removed while in use.
- 5,000 utterances in one session, and one utterance of 5,000 words, which took 5 s to type in. On a
  megabyte in one line, a key took 0.04 s and the slowest command 1.1 s. Each "change all" on a
  megabyte keeps about 3 MB until the editor closes.
