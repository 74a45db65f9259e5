// Describes a coded recording and its costliest moments, for people to read.
import unicode
import ./angles { Angle, quarter_turn }
import ./elapsed { Elapsed }
import ./moments { Label, Extremes, Ledger, Second }
import ./samples { frame_bytes }
import ./settings { Settings }

pub data Report { settings: Settings, coded_bytes: Size, leftover_bytes: Size, ledger: Ledger }

pub fn Report.text(take self) -> Text {
  frames = @ledger.frames
  original_bytes = frames * frame_bytes + @leftover_bytes
  length = Elapsed.at_frame(frames, @settings.rate)
  direct = Elapsed.at_frame(@ledger.direct_frames, @settings.rate)
  error = @settings.error().text().without_trailing_zeros()

  var text = "Length:   {length}, {frames.with_commas()} samples on each wire\n"
  text.add("Size:     {@coded_bytes.with_commas()} bytes, from {original_bytes.with_commas()}\n")
  text.add("Error:    at most {error} V\n")
  text.add("Tracking: lost {@ledger.losses.with_noun("time", "times")}, {direct} coded directly\n")
  if @leftover_bytes > 0 {
    text.add("Leftover: {@leftover_bytes.with_noun("byte", "bytes")}\n")
  }

  moments = @ledger.moments()
  if moments.is_empty() { return text }

  var rows: List<List<Text>> = [["Time", "Bytes", "Hz", "Volts", "Imbalance", "Recorded"]]
  for moment in moments { rows.push(row(moment, @settings)) }
  "{text}\n{unicode.format_table(rows, [:right, :right])}"
}

fn row(moment: Second, settings: Settings) -> List<Text> {
  var cells: List<Text> = [
    "{Elapsed.at_frame(moment.frame, settings.rate)}",
    moment.bytes.with_commas(),
  ]
  cells.append(
    if moment.extremes is some(known) { wheel_cells(known, settings) } else { ["-", "-", "-"] }
  )
  cells.push(Label.all.filter(label => moment.has(label)).map(label => label.words).join(", "))
  cells
}

fn wheel_cells(extremes: Extremes, settings: Settings) -> List<Text> {
  Extremes { lowest, highest } = extremes
  [
    range(hertz(lowest.speed, settings), hertz(highest.speed, settings)),
    range(rms_volts(lowest.size, settings), rms_volts(highest.size, settings)),
    rms_volts(highest.imbalance, settings),
  ]
}

fn range(low: Str, high: Str) -> Text {
  if low == high { "{low}" } else { "{low} to {high}" }
}

fn hertz(speed: Angle, settings: Settings) -> Text {
  (F64(speed) / F64(quarter_turn) / 4.0 * F64(settings.rate)).to_fixed(1)
}

fn rms_volts(peak_counts: Int, settings: Settings) -> Text {
  (F64(peak_counts) * F64(settings.scale.units) / 1e12 / F64(2).sqrt()).to_fixed(1)
}
