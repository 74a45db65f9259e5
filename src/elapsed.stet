// A time since the start of a recording, written as hours:minutes:seconds, as in 170:02:03.250.
import ./settings { Rate }

type Seconds = Decimal(3)

pub data Elapsed { milliseconds: Int } where milliseconds >= 0

// Returns a frame's time, rounded down.
pub fn Elapsed.at_frame(frame: Size, rate: Rate) -> Elapsed {
  claim result.milliseconds * rate <= frame * 1_000 < (result.milliseconds + 1) * rate

  Elapsed { milliseconds: frame * 1_000 / rate }
}

// Frame 0 is sampled at time 0, and each later one 1 / rate of a second after the last.
pub spec fn Elapsed.is_after(self, frame: Int, rate: Int) -> Bool {
  frame * 1_000 < @milliseconds * rate
}

// Counts the frames that come before this time. None means more than any recording could have.
pub fn Elapsed.frames(self, rate: Rate) -> Size? {
  claim every frame: Size {
    @is_after(frame, rate) == if result is some(count) { frame < count } else { true }
  }

  Size.of((i128(@milliseconds) * rate + 999) / 1_000)
}

pub fn Elapsed.in_seconds(self) -> Text { Seconds.units(@milliseconds).text() }

pub Elapsed is Shown {
  fn text(self) -> Text {
    minutes = @milliseconds / 60_000
    seconds = Seconds.units(@milliseconds % 60_000).text()
    "{minutes / 60}:{(minutes % 60).zero_pad(2)}:{seconds.pad_start(6, '0')}"
  }
}

pub Elapsed is FromText {
  misfit = "must be a time such as 90, 1:30 or 26:01:30.5"

  fn read(text: Str) -> Elapsed? {
    fields = text.split(':').list()
    if fields.size > 3 { return none }

    var milliseconds = i128(0)
    for i, field in fields {
      value = try Seconds.read(field)
      if not field[0].is_digit() or (i > 0 and value >= 60) { return none }

      // 1.30:00 is a slip for 1:30:00, so only the seconds may have a point or a fraction.
      is_whole = not field.has('.') and value.units % 1_000 == 0
      if i < fields.size - 1 and not is_whole { return none }
      milliseconds = milliseconds * 60 + value.units
    }

    Elapsed { milliseconds: try Int.of(milliseconds) }
  }
}
