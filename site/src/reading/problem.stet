// Why a map file was refused. A file is read whole or not at all, since totals that left out a line
// would look just as sure as right ones.
pub data Problem { line: Int?, message: Text }

pub fn Problem.sentence(self) -> Text {
  if @line is some(line) { "Line {line}: {@message}" } else { @message }
}
