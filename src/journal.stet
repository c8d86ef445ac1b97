// Keeps the day in a hidden folder beside the chapters, so that the screen can be closed and opened
// again.
import bytes { Bytes }
import fnv
import io
import time
import ./day { Day }
import ./ledger { Memory }
import ./lineage { Lineage }
import ./prose { Passage }
import ./trail { Trail }

data Entry {
  date: time.Date,
  morning: List<Passage>,
  drafts: List<Passage>,
  trail: Trail,
  memory: Memory? = none,  // The first release didn't save this.
}

Entry is Bytes { is_saved = true }

// It begins with a checksum, since one wrong byte could give wrong counts for the rest of the day.
fn encode(today: Day) -> List<u8> {
  (morning, drafts, memory) = (today.ledger.morning, today.ledger.drafts, today.ledger.memory)
  body = bytes.encode(Entry { date: today.date, morning, drafts, trail: today.trail, memory })
  concat([fnv.hash_64(body).le_bytes(), body])
}

fn decode(saved: [u8]) -> Day? {
  if (try saved.le64(0)) != fnv.hash_64(saved[8..]) { return none }
  Entry { date, morning, drafts, trail, memory } = try bytes.try_decode<Entry>(saved[8..])
  Day.resume(date, morning, drafts, trail, memory else Memory { lineage: Lineage.of(trail.tracks) })
}

// A day is reopened exactly as it was saved, so every rule holds across closing the screen. The
// program doesn't call this.
pub fn reads_back(today: Day) -> Bool {
  claim result

  decode(encode(today)) == today
}

pub type Journal { manuscript: Path, folder: Path }

pub fn Journal.of(manuscript: Path) -> Journal {
  Journal { manuscript, folder: "{manuscript}/.realwriting" }
}

pub type Found = nothing | damaged | day(Day)

pub fn Journal.load(self) -> Found {
  saved = io.read("{@folder}/day") catch io.Error { reason: :missing, .. } { return :nothing }
  :day(decode(saved) else return :damaged)
}

pub fn Journal.save(self, today: Day) {
  // If the manuscript's folder has gone, making it again would look as if the whole book were cut.
  if not io.exists(@manuscript) { fail io.error(@manuscript, :missing) }
  io.make_private_folders(@folder)
  io.save("{@folder}/day", encode(today))
}
