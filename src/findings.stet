// Lists the events in a span of a recording, for people to read or as CSV.
import unicode
import ./elapsed { Elapsed }
import ./events { Event, Kind }
import ./rms { Mean, tenths_of_volts }
import ./settings { Settings }
import ./tachometer { tenths_of_hertz }

pub data Findings {
  settings: Settings,
  frames: Size,
  frames_with_a_speed: Size,
  events: List<Event>,
}

pub fn Findings.text(self) -> Text {
  var text = "Checked: {@time(@frames)}, with a speed for {@time(@frames_with_a_speed)}\n"
  for kind in Kind.all { text.add("{heading(kind).pad_end(9)}{@summary(kind)}\n") }
  if @events.is_empty() { return text }

  var rows: List<List<Text>> = [["Start", "Lasted", "Kind", "Wires", "Worst", "Sure"]]
  for event in @events {
    rows.push([
      "{@time(event.start)}",
      "{@time(event.frames())}",
      event.kind.name,
      wires(event),
      @with_unit(event.kind, event.worst),
      sureness(event),
    ])
  }

  "{text}\n{unicode.format_table(rows, [:right, :right])}"
}

pub fn Findings.csv(self) -> Text {
  var lines = "start,lasted,kind,wires,worst,sure\n"
  for event in @events {
    lines.add("{@time(event.start).in_seconds()},{@time(event.frames()).in_seconds()},")
    lines.add("{event.kind},{wires(event)},{@figure(event.kind, event.worst)},{sureness(event)}\n")
  }

  lines
}

fn Findings.summary(self, kind: Kind) -> Text {
  of_kind = @events.filter(event => event.kind == kind)
  var worst = of_kind.first()?.worst else return "none"
  for event in of_kind { worst = kind.worse(worst, event.worst) }
  total = @time(of_kind.sum(event => event.frames()))
  "{of_kind.size.with_commas()}, {total} in all, worst {@with_unit(kind, worst)}"
}

fn Findings.time(self, frames: Size) -> Elapsed { Elapsed.at_frame(frames, @settings.rate) }

fn Findings.figure(self, kind: Kind, mean: Mean) -> Text {
  tenths = if kind.is_voltage {
    tenths_of_volts(mean, @settings.scale)
  } else {
    tenths_of_hertz(mean)
  }

  "{tenths / 10}.{tenths % 10}"
}

fn Findings.with_unit(self, kind: Kind, mean: Mean) -> Text {
  "{@figure(kind, mean)} {if kind.is_voltage { "V" } else { "Hz" }}"
}

table heading(kind: Kind) -> Str {
  :dip    => "Dip:"
  :swell  => "Swell:"
  :outage => "Outage:"
  :slow   => "Slow:"
  :fast   => "Fast:"
}

fn wires(event: Event) -> Text {
  if not event.kind.is_voltage { return "-" }
  var names = ""
  for wire, name in ["A", "B", "C"] {
    if event.wires[wire] { names.add(name) }
  }

  names
}

fn sureness(event: Event) -> Str {
  if not event.kind.is_voltage { "-" } else if event.is_sure { "yes" } else { "maybe" }
}
