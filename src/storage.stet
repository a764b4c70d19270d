// The board's file. It holds the agency as JSON, and the keys are traced again when it's read.
import file_changes { Snapshot }
import io
import json
import printf
import ./agency { Agency }
import ./board { Board }
import ./changes

pub type BoardFile {
  pub readonly path: Path,
  // What the file held when it was last read or written here.
  known: Frozen<Snapshot>,
}

pub data Unreadable { reason: Text }

// The board is none if there's no such file yet.
pub fn open(path: Path) -> (BoardFile, Board?) {
  known = file_changes.snapshot(path) catch e { fail Unreadable { reason: "{e}" } }
  board = if known.bytes is some(bytes) { some(decode(bytes)) } else { none }
  (BoardFile { path, known: Frozen.of(known) }, board)
}

// Fails with the reason `:changed`, and writes nothing, if someone else has saved in the meantime.
pub fn BoardFile.save(edit self, board: Board) fails io.Error {
  claim if succeeds { Snapshot.replace_if_unchanged returned _ }
  claim never uses files except [Snapshot.replace_if_unchanged]

  text = json.pretty(json.encode(board.agency)) + "\n"
  @known.replace_if_unchanged(@path, text)
  @known = Frozen.of(Snapshot { bytes: text.into_bytes() })
}

pub fn BoardFile.has_changed(self) -> Bool fails io.Error {
  file_changes.snapshot(@path).bytes != @known.bytes
}

fn decode(bytes: [u8]) -> Board {
  agency = json.decode_saved<Agency>(bytes) catch e {
    fail Unreadable { reason: explain(e, bytes) }
  }

  changes.checked(agency) catch refusal { fail Unreadable { reason: refusal.reason } }
}

// An error's own text is meant for a log, so it hides the names that only the file has.
fn explain(error: json.Error, bytes: [u8]) -> Text {
  if error.path.is_empty() { return "{error}" }
  record = record_at(error.path, bytes).map(name => "{name}, at ") else ""
  printf.replace_control_chars("{record}\"{error.path}\": {error.reason}")
}

// As in "Stop 7". A path such as stops[1][1].dogs only has the record's position in its list.
fn record_at(path: Str, bytes: [u8]) -> Text? {
  (list, some(rest)) = path.cut('[') else return none
  kind = try kind_in(list)
  position = try rest.cut(']').0.to_int()
  doc = json.parse(bytes) catch _ { return none }
  "{kind} {try doc.at(list).item(position).item(0).as_int()}"
}

table kind_in(list: Str) -> Str? {
  "walkers" => "Walker"
  "parks"   => "Park"
  "homes"   => "Home"
  "dogs"    => "Dog"
  "keys"    => "Key"
  "stops"   => "Stop"
  else      => none
}
