// Something wrong with a show, and the line of its file to look at.
pub data Mistake { line: Int, message: Text }
