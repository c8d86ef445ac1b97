// One reading of the saved day and the record, and what a screen can go by in them.
import io
import ./diary { Diary }
import ./journal { Found, Journal }
import ./record { Record }

pub data Kept {
  record: Found<Record>,
  record_error: io.Error?,  // why the record wasn't found, if it couldn't be read
  checksum: u64?,           // the saved day's
  day: Found<Diary>,
}

pub fn Kept.load(journal: Journal) -> Kept {
  // Another screen may be ending a day. In this order the saved one never seems out of date.
  var record_error: io.Error? = none
  record: Found<Record> = journal.load_record() catch e {
    record_error = e
    :nothing
  }

  checksum = journal.checksum()
  Kept { record, record_error, checksum, day: journal.load() }
}

// Returns the record to go by. That's the one that the screen `knew`, unless the file is intact.
pub fn Kept.record_or(self, knew: Record) -> Record {
  if @record is :intact(intact) { intact } else { knew }
}

// A day that the record has finished with, as one from a backup is, can't be carried on.
pub fn Kept.day_to_carry_on(self, knew: Record) -> read Diary? {
  if @day is :intact(saved) and saved.number >= @record_or(knew).next { saved } else { none }
}
