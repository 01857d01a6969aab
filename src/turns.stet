// Commands take turns by locking folders. Printing can wait forever on a reader that has stopped,
// or that needs the lock itself, so what's said during a turn is kept back until it ends.
import io
import system { LogRecord, Stdout }

pub type Line = printed(Text) | logged(LogLine)

pub port Turns {
  begin()

  // Returns the lines that were kept back, in order, if that was the program's last lock.
  end() -> List<Line>

  // Returns false if the program has no lock, and then the line is the caller's to write.
  keep_back(take line: Line) -> Bool
}

pub data Keeper { locks: Int = 0, kept: List<Line> = [] }

pub Keeper is Turns {
  fn begin(edit self) { @locks += 1 }

  fn end(edit self) -> List<Line> {
    @locks -= 1
    if @locks > 0 { [] } else { replace(edit @kept, []) }
  }

  fn keep_back(edit self, take line: Line) -> Bool {
    if @locks > 0 { @kept.push(line) }
    @locks > 0
  }
}

// Its fields are dropped in order, so the lock is released before anything is written.
pub unique type Turn { lock: io.Lock, ending: Ending }

unique type Ending {} cleanup end_turn()

// Locks a folder as `io.Folder.lock` does, until the result is dropped.
pub fn lock(folder: io.Folder, wait: Duration = forever, shared: Bool = false) -> Turn {
  // What's in the buffer would otherwise be written during the turn. If it's lost, the exit code
  // says so.
  _ = Stdout.flush()
  held = folder.lock(wait, shared)
  Turns.begin()
  Turn { lock: held, ending: Ending {} }
}

fn end_turn() {
  for line in Turns.end() {
    match line {
      :printed(text) => print(text)
      :logged(text) => Log.line(text)
    }
  }
}

pub fn print(text: Str) {
  if not Turns.keep_back(:printed(text)) { Console.print(text) }
}

// The log is wrapped, since a library writes to it too, as when it's waiting for a second lock.
pub data PatientLog {}

pub PatientLog is Log {
  fn line(self, text: LogLine) {
    if not Turns.keep_back(:logged(text)) { Log.line(text) }
  }

  fn record(self, entry: LogRecord) {
    if not Turns.keep_back(:logged("{entry}")) { Log.record(entry) }
  }

  forward is_enabled
}
