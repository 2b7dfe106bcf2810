# Reviews

## 2027-01-08, after "Change all of them in one go"
All of this was seen in the built program, on a terminal, with an empty phrase book. `¶` is a line
break. "Scratch that" reverses each of the wrong edits below, if he notices it.

### Bugs, worst first
1. **"Open quote" finds closing quotes, and "close quote" finds opening ones.**
   - In `She said “yes” and left.`, "change all open quote to open paren" gives
     `She said (yes (and left.`, and says that it changed 2 places. "Change all close quote to close
     paren" gives `She said) yes) and left.`
   - In `She said “yes and left.`, "delete close quote" deletes the `“` without asking.
   - The right answers are `She said (yes” and left.`, `She said “yes) and left.` and "Nothing
     matches". README.md gives the two marks different names, the editor writes them differently, and
     rule 5 says that a correction changes only what he named.
2. **"New paragraph" finds a line of hyphens, and a correction there deletes that line.**
   - In `Costs¶-----¶Rent¶¶Tom`, "change all new paragraph to new line" gives `Costs¶Rent¶Tom`, and
     says that it changed 2 places. In `Costs¶-----¶Rent`, "delete new paragraph" gives `Costs Rent`
     without asking.
   - The right answers are `Costs¶-----¶Rent¶Tom`, with 1 place, and no change. NOTES.md says that an
     empty line divides paragraphs, and he didn't name the hyphens (rule 5).
3. **An edit beside some marks takes away a space that's needed.**

   | Letter | Say | It gives | Right answer |
   |-|-|-|-|
   | `I loved the ’90s.` | insert late after the | `I loved the late’90s.` | `I loved the late ’90s.` |
   | `I loved the ’90s.` | delete the | `I loved’90s.` | `I loved ’90s.` |
   | `He wrote "$5 each".` | insert down after wrote | `He wrote down"$5 each".` | `He wrote down "$5 each".` |
   | `Tom -- my old friend -- came.` | delete my | `Tom --old friend -- came.` | `Tom -- old friend -- came.` |

   SPEC.md asks for spaced prose, and each letter was spaced correctly before. In the first two, two
   words become one.

### For the owner to decide
These follow README.md and NOTES.md, or lie in a gap that they name, but could hurt him. A single
change would number such places. "Change all" changes them unseen, and shows only a count and the last.
- **Should "change all" ask first when its places are spelled in different ways?** A name often sounds
  like a common word, and by the editor's rules some do that don't to the ear.

  | Letter | Say | It gives |
  |-|-|-|
  | `Noah has no pain, I know.` | change all noah to owen | `Owen has owen pain, I owen.` |
  | `Zoe is so kind.` | change all zoe to chloe | `Chloe is chloe kind.` |
  | `Ann ate an apple.` | change all ann to beth | `Beth ate beth apple.` |
  | `Adam built a dam.` | change all adam to tom | `Tom built tom.` |
  | `I want to buy 2 pads for 2 weeks.` | change all 2 to 3 | `I want 3 buy 3 pads for 3 weeks.` |

  The first two also go against the ticket's "words that are only close in sound don't count". A lone
  match isn't asked about either, so "delete noah" turns `I have no pain.` into `I have pain.`
- **Should words match across the end of a sentence or a paragraph without asking?** In
  `Thank you, Mary.¶¶Ann called. Mary Ann is well.`, "change all mary ann to sue" gives
  `Thank you, Sue called. Sue is well.` A single change does the same if that's its only match.
- **Should "change all" change a name's possessive, or say that it left one?** And should it reach into
  an address? In `Jon called. Jon's dog is ill. Write to jon@example.org.`, "change all jon to tom" gives
  `Tom called. Jon's dog is ill. Write to tom@example.org.`
- **Abbreviations.** "Change u.s. to british" turns `The U.S. Army wrote.` into
  `The British. Army wrote.` "Delete last sentence" turns `Write to St. John today.` into
  `Write to St.` "Change p.m. to a.m." turns `3 P.M.` into `3 A.m.`
- **Should "quit editor" look at the file again?** If another program empties it after a save, the
  editor closes with no warning and no recovery copy, so the letter is gone.
- **Links.** A save through a hard link leaves the file's other name with the old text. If
  `phrases.json` is a symbolic link to another folder, the book is read, but each teaching is refused
  with "access is denied".

### Tried, with nothing else found
- About 75 letters by hand: "change all" with names, marks, numbers, titles and abbreviations; each
  kind of correction beside quotes, lists and indents; and letters that change size with their case.
- About 150,000 random utterances on odd text (emoji, combining marks, tabs, runs of marks), with one
  in five scratched and redone. Nothing panicked, and each scratch and redo gave the right text.
- Files: symbolic, dangling and looping links, a missing folder, a 254-byte name, Windows line ends, a
  file that's replaced or moved while open, a recovery folder that's removed, the same letter twice, a
  kill and a hangup. Disk faults and two letters teaching at once were left to the project's tests.
- A megabyte with 10,000 places, also on one line, and with 790,000 places. "Change all" took at most
  0.8 s, and the slowest utterance, which had twenty "to"s, took 1.9 s.
