// Keeps the day and the record in a hidden folder beside the chapters. They're separate files, so
// that either outlives the other.
import bytes { Bytes }
import fnv
import io
import time
import ./day { Day }
import ./diary { Diary }
import ./memory { Memory }
import ./notes { Notes }
import ./older_days
import ./prose { Passage }
import ./record { Record, Row }
import ./trail { Trail }

data Entry {
  date: time.Date,
  morning: List<Passage>,
  drafts: List<Passage>,
  trail: Trail,
  memory: Memory? = none,  // Only older days lack this,
  number: Size? = none,    // or this.
  finished: List<Row> = [],
  notes: Notes = Notes.new(),
}

Entry is Bytes { is_saved = true }

// Each file begins with a checksum, since one wrong byte could give wrong counts for good.
fn sealed(body: [u8]) -> List<u8> { concat([fnv.hash_64(body).le_bytes(), body]) }

fn unsealed(saved: [u8]) -> [u8]? {
  if (try saved.le64(0)) != fnv.hash_64(saved[8..]) { return none }
  saved[8..]
}

fn encode(diary: Diary) -> List<u8> {
  Diary { today, number, finished } = diary
  (morning, drafts, memory) = (today.ledger.morning, today.ledger.drafts, today.ledger.memory)
  (date, trail, notes) = (today.date, today.trail, today.notes)
  sealed(bytes.encode(Entry { date, morning, drafts, trail, memory, number, finished, notes }))
}

fn decode(saved: [u8]) -> Diary? {
  Entry { date, morning, drafts, trail, memory, number, finished, notes } =
    try bytes.try_decode<Entry>(try unsealed(saved))
  var remembered = memory else older_days.first_release_memory(trail.tracks)
  if number is none {
    older_days.keep_near_copies(edit remembered, morning, drafts)
  }

  today = try Day.resume(date, morning, drafts, trail, remembered, notes)
  Diary { today, number: number else 0, finished }
}

fn encode_record(record: Record) -> List<u8> { sealed(bytes.encode(record)) }
fn decode_record(saved: [u8]) -> Record? { bytes.try_decode<Record>(try unsealed(saved)) }

// A day is reopened exactly as it was saved, so every rule holds across closing the screen. The
// program doesn't call this.
pub fn reads_back(diary: Diary) -> Bool {
  claim result

  decode(encode(diary)) == diary
}

// So is the record.
pub fn record_reads_back(record: Record) -> Bool {
  claim result

  decode_record(encode_record(record)) == record
}

pub type Journal { pub readonly manuscript: Path, folder: Path }

pub fn Journal.of(manuscript: Path) -> Journal {
  Journal { manuscript, folder: "{manuscript}/.realwriting" }
}

pub type Found<T> = nothing | damaged | intact(T)

pub fn Journal.load(self) -> Found<Diary> {
  saved = io.read("{@folder}/day") catch io.Error { reason: :missing, .. } { return :nothing }
  :intact(decode(saved) else return :damaged)
}

// Returns what tells the saved day from any other, which is far quicker than loading it.
pub fn Journal.checksum(self) -> u64? {
  file = io.open("{@folder}/day") catch io.Error { reason: :missing, .. } { return none }
  (try file.read_exact(0, 8)).le64(0)
}

pub fn Journal.load_record(self) -> Found<Record> {
  saved = io.read("{@folder}/record") catch io.Error { reason: :missing, .. } { return :nothing }
  :intact(decode_record(saved) else return :damaged)
}

// Two screens on one manuscript take turns to save, if the disk has locks. One may be suspended in
// its turn, so the wait has an end.
pub fn Journal.lock(self) -> io.Lock? {
  // If the manuscript's folder has gone, making it again would look as if the whole book were cut.
  if not io.exists(@manuscript) { fail io.error(@manuscript, :missing) }
  io.make_private_folders(@folder)
  io.lock("{@folder}/", wait: 2s) catch io.Error { reason: :unsupported, .. } { none }
}

// Returns the checksum of what it saved.
pub fn Journal.save(self, diary: Diary) -> u64 {
  saved = encode(diary)
  io.save("{@folder}/day", saved)
  saved.le64(0) else panic("it's sealed")
}

pub fn Journal.save_record(self, record: Record) {
  io.save("{@folder}/record", encode_record(record))
}

// Gives a damaged record a name that no earlier one has.
pub fn Journal.set_record_aside(self) {
  var count = 1
  while io.exists("{@folder}/damaged-record-{count}") { count += 1 }
  io.rename_new("{@folder}/record", "{@folder}/damaged-record-{count}")
}
