// Reads the command's files, and words what's wrong with them.
import cli
import io
import json { Json }
import ../auction { Auction }

// The input could be read, but something in it is wrong.
pub data Refused { message: Text }

pub fn read_json<T: Json + Owned>(label: Str, file: cli.File) -> T {
  contents = io.read(file.path())
  json.decode_strict<T>(contents) catch e {
    // The error's own text hides a map's keys, and the user needs to know which advertiser it is.
    place = if e.path.is_empty() { "" } else { " at {e.path}" }
    fail Refused { message: "{label}{place}: {e.reason}" }
  }
}

pub fn read_auction(line: [u8], line_number: Int) -> Auction {
  json.decode_strict<Auction>(line) catch e {
    // The error's own text hides the name of a field that an auction doesn't have.
    place = if e.path.is_empty() { "" } else { "\"{e.path}\": " }
    fail Refused { message: "log line {line_number}: {place}{e.reason}" }
  }
}
