// Something in a script or a schedule that its author has to mend.
pub data Problem { message: Text }

pub fn Problem.at(line: Int, message: Str) -> Problem {
  Problem { message: "line {line}: {message}" }
}
