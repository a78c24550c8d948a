// Why an input is refused: the rules, the households, their pay or a cent between bands.

// `line` is in the file that has the mistake, and counts from 1.
pub data Mistake { line: Int, message: Text }
