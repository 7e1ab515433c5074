// Keeps the ghosts in a file. It holds only key presses, and the scores come from replaying them.
import io
import json { Json }
import ./ghost { Recording }
import ./records { Record, Records }

data GhostFile { ghosts: List<Recording> }

GhostFile is Json { is_saved = true }

// The screen stands still while a save waits for another game's to finish.
const longest_wait = 2s

fn decode(contents: [u8]?) -> Records {
  var records = Records.new()
  if contents is some(bytes) {
    for recording in json.decode_saved<GhostFile>(bytes).ghosts {
      records.offer(Record.of(recording))
    }
  }

  records
}

pub fn load(path: Path) -> Records {
  bytes = io.read(path) catch io.Error { reason: :missing, .. } { return Records.new() }
  decode(bytes)
}

// Another game may have saved since this one loaded, so the file keeps whichever runs are better.
pub fn save(path: Path, records: Records) {
  io.update(path, wait: longest_wait, f: contents => {
    var merged = decode(contents)
    for record in records.all() { merged.offer(record) }
    json.encode(GhostFile { ghosts: merged.all().map(record => record.recording) }).into_bytes()
  })
}
