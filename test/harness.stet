// What the scripts share: the built server, its staff, and the JSON that they send and read.
import exec
import io
import json { Json }
import settings
import web

pub data Reel is Json { id: Text, width_mm: Int, length_mm: Int }
pub data NewSize is Json { width_mm: Int, length_mm: Int }
pub data Strip { kind: Text = "roll", width_mm: Int, customer: Text? = none }
pub data Section { length_mm: Int, strips: List<Strip> }

pub data Layout is Json {
  sections: List<Section>,
  sections_from: Text = "start",
  strips_from: Text = "front",
}

pub data NewDefect is Json {
  across_mm: Int,
  along_mm: Int = 0,
  width_mm: Int = 1,
  length_mm: Int = 1,
  description: Text = "",
}

pub data NewRelease is Json { roll: Text, reason: Text = "sound" }

// Any reel, roll or defect.
pub data Row is Json { id: Text }
pub data Roll is Json { id: Text, status: Text, held_by: List<Text>, hold_count: Int }
pub data Cut is Json { rolls: List<Roll> }
pub data Page is Json { items: List<Row>, next: Text? }

const staff_file = """
  pat 1 test-token-of-the-planner
  ida 2 test-token-of-the-inspector
  {"i".repeat(255)} 2 test-token-of-the-inspector-with-the-longest-name
  cleo 3 test-token-of-the-clerk
  {"c".repeat(255)} 3 test-token-of-the-clerk-with-the-longest-name
  """

// `who` is the end of a token in the staff file, such as "planner".
pub fn client(who: Str) -> web.Client {
  url = settings.url("URL") else panic("URL isn't set")
  web.Client { site: web.site(url), auth: web.bearer_from_secret("test-token-of-the-{who}", url) }
}

// Returns once the server is listening.
pub fn start(variables: List<exec.EnvVar> = []) -> exec.Child {
  io.save("staff.txt", staff_file)
  program = settings.program("PROGRAM") else panic("PROGRAM isn't set")
  options = exec.Start {
    output: :pipe,
    error: :inherit,
    settings: variables,
    overrides: exec.any_environment(),
  }

  :started(server) = exec.start(program, options) else panic("the server didn't start")
  if Exec.stream(server, :output)?.next() is none { panic("the server didn't start") }
  server
}

pub fn stop(take server: exec.Child) {
  ensure(exec.stop(server, :term, 10s) is :exited(0), "the server stops cleanly")
}

pub fn ensure(holds: Bool, what: Str) {
  if not holds { panic("expected that {what}") }
}
