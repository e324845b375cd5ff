// What's wrong with something that the site manager wrote, in a file or in a dialog.
import unicode

pub data Mistake { message: Text }

pub fn Mistake.at(line_number: Int, message: Str) -> Mistake {
  Mistake { message: "line {line_number}: {message}" }
}

// Says whether the text can be shown as the name of a floor, a job or a crew.
pub fn is_name(text: Str) -> Bool {
  not unicode.trim(text).is_empty()
    and not text.chars.any(char => char.is_unsafe_to_print() or char is '\n' | '\t')
}
