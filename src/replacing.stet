// The rules for replacing files. A run looks at its output twice:
//
//   first look  as it starts, before it reads anything. It refuses an output that's the input, one
//               that exists without --force, and one with the wrong contents, in that order.
//   last look   just before the new file takes its place, which can be hours later. It repeats the
//               last two checks, in case the name has been taken since.
import io
import tasks
import ./file_format { BadFile, FileReader }

// A file counts as coded if it begins with a sound header. Any other may be somebody's recording.
pub type Contents = coded | recording

pub type BadOutput = is_the_input | exists | holds(Contents)

pub BadOutput is Shown {
  fn text(self) -> Text {
    match self {
      :is_the_input => "the output is the same file as the input"
      :exists => "the output already exists; use --force to replace it"
      :holds(:coded) => "the output is a coded file, so it won't be replaced"
      :holds(:recording) => "the output isn't a coded file, so it won't be replaced"
    }
  }
}

// An output that has passed its first look. With no path, it's standard output.
pub type Output { path: Path?, pub readonly contents: Contents, force: Bool }

// `contents` is what the run will write. With no `input`, it's standard input.
pub fn first_look(input: Path?, path: Path?, contents: Contents, force: Bool) -> Output {
  output = Output { path, contents, force }
  check_apart(input, path)
  output.check_forced()

  // A coded file comes with a report, which is an output too.
  if contents == :coded { check_stdout_apart(input) }
  output.check_contents()
  output
}

pub fn Output.last_look(self) {
  @check_forced()
  @check_contents()
}

// Saves all that `fill` writes, or nothing.
pub fn Output.save_coded<E>(self, fill: fn(fn([u8]) fails io.Error) fails E) {
  io.save_with(@path else panic("a coded file is never printed"), write => {
    fill(write)
    @last_look()
  })
}

// The same, except that a recording may also go to standard output or a pipe.
pub fn Output.save_recording<E>(self, fill: fn(fn([u8]) fails io.Error) fails E) {
  io.save_or_print(@path, write => {
    fill(part => {
      @check_not_stopped()
      write(part)
    })

    @last_look()
  })
}

// This is the only look of a run that just prints.
pub fn check_stdout_apart(input: Path?) { check_apart(input, output: none) }

// A slip such as swapping the two names mustn't cost anyone weeks of recording. With no path, it's
// a standard stream, which the shell may have redirected to any file.
fn check_apart(input: Path?, output: Path?) {
  source = io.stat(input else "/dev/stdin") else return
  target = io.stat(output else "/dev/stdout") else return
  if source.kind == :file and source.is_same_file(target) { fail BadOutput.is_the_input }
}

fn Output.check_forced(self) {
  target = @path else return
  if not @force and io.stat(target)?.kind == :file { fail BadOutput.exists }
}

// A pipe hides which file feeds it, so even --force only replaces a file with one of its own kind.
pub fn Output.check_contents(self) {
  target = @path else return
  if contents_of(target) is some(held) and held != @contents { fail BadOutput.holds(held) }
}

// Returns none if there's nothing to lose: the file is missing, empty or not an ordinary one.
fn contents_of(path: Path) -> Contents? {
  if io.stat(path)?.kind != :file { return none }
  var input = io.reader(path)
  if input.fill(1) == 0 { return none }
  _ = FileReader(input) catch BadFile(_) { return :recording }
  :coded
}

// Ctrl-C is only noticed at a wait, and a run can write gigabytes without waiting for any input.
fn Output.check_not_stopped(self) {
  target = @path else return
  if not tasks.yield_now() { fail io.error(target, :canceled) }
}
