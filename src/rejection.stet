// Why a request was rejected. The client gets "ERR" and the case's name.
pub type Rejection =
  | bad        // The request is malformed.
  | denied     // The token is wrong, or the command needs one.
  | missing    // There's no such bundle, edition, purchase or download.
  | duplicate  // A field is given twice, or a file clashes with a file or a folder.
  | unfilled   // The bundle inserts a field that the buyer's details lack.
  | range      // The range goes past the end of the copy.
  | large      // The request is over one of the server's limits.
  | down       // The server can't do it now. A write may or may not have been saved.

pub fn log_as_down(line: LogLine) -> Rejection {
  Log.line(line)
  :down
}
