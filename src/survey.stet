// Checks a whole coded file, and finds its costliest moments again.
import parallel
import ./batches { next_batch }
import ./file_format { FileReader }
import ./moments { Ledger }
import ./report { Report }
import ./span { whole_recording }

// Returns the same report that encoding the file did.
pub fn survey(edit file: FileReader, moment_count: Size) -> Report {
  settings = file.settings
  var ledger = Ledger(settings.rate, moment_count)
  while next_batch(edit file, whole_recording) is some(batch) {
    for log in parallel.map(batch, placed => placed.decode(settings).log) {
      for block in log { ledger.add(block) }
    }
  }

  Report { settings, coded_bytes: file.bytes_read(), leftover_bytes: file.leftover.size, ledger }
}
