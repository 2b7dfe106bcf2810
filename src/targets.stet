// Finds everything that a command could mean in a letter.
import unicode
import ./choices { Action, Choice }
import ./letter { Letter }
import ./prose
import ./search { Index }

pub type Target = | phrase(Text)

// One way to understand a command. "Change go to bed to sleep" has two.
pub data Reading { target: Target, action: Action }

// Returns the choices in the order of the letter. There are guesses only if nothing is sure.
pub fn find(current: Letter, readings: [Reading]) -> List<Choice> {
  index = Index.new(current.text)
  may_guess = readings.all(reading => locate(index, reading, may_guess: false).is_empty())
  var found = readings.flat_map(reading => {
    locate(index, reading, may_guess).filter(choice => {
      not is_already_correct(choice.span.text_in(current.text), reading)
    })
  })

  found.sort_by(choice => (choice.span.start, choice.span.end))
  found.dedup()
  found
}

fn locate(index: Index, reading: Reading, may_guess: Bool) -> List<Choice> {
  action = reading.action
  match reading.target {
    :phrase(phrase) => {
      matches = index.find(phrase, may_guess)
      matches.spans.map(span => Choice { span, action, is_guess: matches.is_guess })
    }
  }
}

// "Change their to there" can't mean a word that's already "there". But if the recognizer spelled
// both halves alike, nothing says which spelling is the wrong one, so every match competes.
fn is_already_correct(found: Str, reading: Reading) -> Bool {
  reading.target is :phrase(phrase)
    and reading.action is :replace(pieces)
    and unicode.equals_no_case(found, prose.joined(pieces))
    and not unicode.equals_no_case(found, phrase)
}
