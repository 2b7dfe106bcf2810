# Notes

## Open questions
- Does "scratch that" count an utterance that changed nothing, such as a search that failed? Here it does, so it never reaches past the last thing he said and takes words that he meant to keep.
- Should an exact spelling win over a word that sounds the same? Here it doesn't, since the recognizer chose the spelling and he didn't. "Select their" numbers every "their", "there" and "they're".

## Rules that must always hold
1. What I say is a command only if the whole of it fits one. Anything else is written down.
2. If I say "literally" first, the rest is written down, whatever it is.
3. If what I asked for could mean several places, my letter doesn't change until I pick one.
4. "Scratch that" reverses exactly one utterance.
5. A correction leaves the rest of my letter alone.
6. I never lose what I dictated unless I ask to, and a save that fails says so.
7. I never need a key that my recognizer can't send.
