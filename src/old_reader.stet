// The old reader, in legacy/mirror_notebook.py. old_reader.py answers this port.
import glue

// The old reader refuses a session with no mask or with several, and then both lists are empty.
pub data OldSession {
  date: Text,
  focus: List<F64>,    // millimeters beyond the innermost ring, for each ring
  profile: List<F64>,  // nanometers above the lowest glass, for each edge
}

pub port OldReader {
  // Returns the sessions in the notebook's order.
  read(text: Str) readonly -> List<OldSession> fails glue.LibraryError
}
