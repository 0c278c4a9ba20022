// Follows the staff file while the server runs. The library's `reload_tokens` keeps the old tokens
// when the file is bad, so one that the same edit removed would go on working. Here none does.
import io
import system
import tasks
import server/config { Tokens }

const read_every = 500ms

// The library trusts a request's sign-in for about 3 s more, and the two have to stay under 5 s.
const max_age = 1s

// What the file held at some time after `began`.
data Reading { tokens: Frozen<Tokens>, began: MonotonicTime }

pub type LatestReading { reading: Reading? = none }

pub fn LatestReading.new() -> LatestReading { LatestReading {} }

fn LatestReading.get(self) -> Reading? uses nothing { @reading }
fn LatestReading.set(edit self, take reading: Reading) { @reading = reading }

pub locked port Latest = LatestReading { get, set }

// The tokens that work now, which is none while the file isn't usable. They're from the latest
// reading, but if `watch` hasn't begun or is late, this reads the file itself.
pub fn current_tokens(file: Path) -> Frozen<Tokens> {
  if Latest.get() is some(reading) and Clock.monotonic() - reading.began <= max_age {
    return reading.tokens
  }

  Frozen.of(read_usable(file) catch _ { config.empty_tokens() })
}

// For a running server. Beyond `read_valid`, it fails on a pipe, and on a file that lists nobody,
// so that the log says why nobody can sign in.
fn read_usable(file: Path) -> Tokens {
  // Reading a pipe could wait forever.
  if io.stat(file) is some(stat) and stat.kind is not :file {
    fail config.invalid("STAFF_FILE", "it isn't an ordinary file")
  }

  found = read_valid(file)
  if found.names().is_empty() { fail config.invalid("STAFF_FILE", "it lists nobody") }
  found
}

const min_token_size = 16

// Fails if any line is invalid, though a valid file may list nobody. The library only warns of a
// short token, so we read the file too, and start again if it was edited meanwhile.
pub fn read_valid(file: Path) -> Tokens {
  loop {
    checked = snapshot(file)
    check_token_sizes(checked.contents)
    found = config.tokens_from_file(file)
    if snapshot(file) == checked { return found }
  }
}

data Snapshot { stat: system.Stat?, contents: List<u8> }

fn snapshot(file: Path) -> Snapshot {
  (Snapshot { stat: io.stat(file), contents: io.read(file) }) catch e {
    fail config.invalid("STAFF_FILE", "it can't be read: {e.reason}")
  }
}

fn check_token_sizes(contents: [u8]) {
  lines = (contents.strip_prefix("\u{feff}") else contents).split('\n').list()
  for index, line in lines {
    [name, _, token] = line.words().list() else continue
    if not name.starts_with("#") and token.size < min_token_size {
      // If the line is in the wrong order, its name is the secret, so this shows neither.
      fail config.invalid(
        "STAFF_FILE",
        "line {index + 1} has a token of under {min_token_size} bytes. The order is name, role, token",
      )
    }
  }
}

// Reads the whole file each time, since an edit needn't change its size or its date.
pub fn watch(file: Path) {
  var logged = List<LogLine>(), sighups = 0
  while not tasks.is_canceled() {
    var report = Report {}
    with Log = edit report { refresh(file) }
    if report.lines != logged {
      for line in report.lines { Log.line(line) }
      logged = report.lines
    }

    // SIGHUP only brings the next reading forward.
    if tasks.limit_waits(read_every, () => Reload.wait(sighups)) is :again(total) {
      sighups = total
    }
  }
}

fn refresh(file: Path) {
  began = Clock.monotonic()
  found = read_usable(file) catch e {
    Log.line("staff file: nobody can sign in until it's mended: {e}")
    return Latest.set(Reading { tokens: Frozen.of(config.empty_tokens()), began })
  }

  Log.line("staff file: {found.names().size} can sign in")
  Latest.set(Reading { tokens: Frozen.of(found), began })
}

// Collects what one reading logs, including the library's warnings, so that it's only logged once.
type Report { lines: List<LogLine> = [] }

Report is Log {
  fn line(edit self, line: LogLine) { @lines.push(line) }
  fn record(edit self, record: system.LogRecord) { @lines.push(record.text()) }
  forward is_enabled
}
