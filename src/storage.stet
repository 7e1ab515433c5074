// Keeps the ghosts in a file. It holds each one's key presses and its result.
import file_details
import io
import json { Json }
import ./gates { CartCount, Duty, Gate, duty_with, route }
import ./ghost { Press, Recording }
import ./load { bags_per_cart }
import ./records { Record, Records, Tally }

// A ghost has either its count of carts or the name of its shift. Earlier versions saved no result.
data SavedGhost {
  cart_count: CartCount?,
  shift: Duty?,
  presses: List<Press> = [],
  result: List<Tally>?,
}
  where duty_of(cart_count, shift) is not none, "must have either a cart_count or a shift",
    if result is some(tallies) and duty_of(cart_count, shift) is some(duty) {
      is_possible(tallies, duty)
    } else {
      true
    }, "has a result that no shift could have"

SavedGhost is Json { null_is_none = false }

data GhostFile { ghosts: List<SavedGhost> }

GhostFile is Json { is_saved = true }

// The screen stands still while a save waits for another game's to finish.
const longest_wait = 2s

// A shift is saved by its count of carts, unless that count means another shift. So a version
// without Red-eye refuses a file that has it, and can't take its ghost for Tonight's.
fn is_saved_by_name(duty: Duty) -> Bool { duty_with(duty.cart_count) != duty }

fn duty_of(cart_count: CartCount?, shift: Duty?) -> Duty? {
  count = cart_count else return shift
  if shift is none { duty_with(count) } else { none }
}

// Whether a shift could end like this, whatever its handling.
fn is_possible(tallies: [Tally], duty: Duty) -> Bool {
  if tallies.size != duty.cart_count { return false }
  for gate in route(duty) {
    tally = tallies[Int(gate)]
    if tally.delivered + tally.spilled + tally.aboard != bags_per_cart { return false }
    if tally.delivery_tick is some(tick) {
      if not is_in_turn(gate, tick, tallies, duty) or tally.aboard > 0 { return false }
    } else if tally.delivered > 0 {
      return false
    }
  }

  true
}

// Whether a cart could be delivered at this tick, given the carts that weren't delivered before it.
fn is_in_turn(gate: Gate, tick: Size, tallies: [Tally], duty: Duty) -> Bool {
  for other in route(duty) {
    other_tick = tallies[Int(other)].delivery_tick
    if other_tick is some(earlier) and earlier < tick { continue }

    is_at_once = other != gate and other_tick == tick
    is_behind = duty.start is :hitched and Int(other) > Int(gate)
    if is_at_once or is_behind or tick >= other.closing_tick(duty) { return false }
  }

  true
}

fn decode(contents: [u8]?) -> Records {
  var records = Records.new()
  if contents is some(bytes) {
    for saved in json.decode_saved<GhostFile>(bytes).ghosts {
      duty = duty_of(saved.cart_count, saved.shift) else panic("a SavedGhost says its shift")
      recording = Recording { duty, presses: saved.presses }
      records.offer(Record.of(recording, saved.result))
    }
  }

  records
}

fn encode(records: Records) -> List<u8> {
  ghosts = records.all().map(record => {
    duty = record.recording.duty
    SavedGhost {
      cart_count: if is_saved_by_name(duty) { none } else { duty.cart_count },
      shift: if is_saved_by_name(duty) { duty } else { none },
      presses: record.recording.presses,
      result: record.result,
    }
  })

  json.encode(GhostFile { ghosts }).into_bytes()
}

// For a file that wasn't found, this fails if its folder is missing too.
fn check_folder(path: Path) {
  // A save follows a link, so the folder that matters is its target's. The program's limits can't
  // place a link into a missing folder, and so they deny it.
  target = file_details.resolve_link(path) catch io.Error { reason: :denied, .. } {
    fail io.error(path, :missing)
  }

  if target.display().ends_with("/") { fail io.error(path, :missing) }
  if FileInfo.open_parent(target, :read) is :failed(reason) { fail io.error(path, reason) }
}

pub fn load(path: Path) -> Records {
  bytes = io.read(path) catch io.Error { reason: :missing, .. } {
    check_folder(path)
    return Records.new()
  }

  decode(bytes)
}

// Another game may have saved since this one loaded, so the file keeps whichever runs are better.
pub fn save(path: Path, records: Records) {
  if io.stat(path) is none { check_folder(path) }
  io.update(path, wait: longest_wait, f: contents => {
    var merged = decode(contents)
    for record in records.all() { merged.offer(record) }
    encode(merged)
  })
}
