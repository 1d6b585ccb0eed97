// A short check of the built server, on real sockets and files. It runs in an empty folder, with
// the program's path in PROGRAM and its address in URL.
import exec
import json { Json }
import settings
import unix
import web

data Login is Json { name: Text, password: Text }
data Joined is Json { token: Text }
data Made is Json { id: Text }
data Downlink is Json { segments: List<Made> }
data Plan is Json { downlinks: List<Downlink>, leftovers: List<Made> }

// This carries exactly 10 MB.
const pass = """
  \{"starts_at": "2999-01-01T00:00:00Z", "ends_at": "2999-01-01T00:01:00Z",
   "setup_seconds": 20, "bits_per_second": 2000000\}
  """

fn upload(api: web.Client, mission: Str, priority: Int, contents: [u8]) -> Made {
  request = web.Request { method: "POST", body: :bytes("application/octet-stream", contents) }
  reply = api.request(
    "/missions/{mission}/segments?name=a.tlm&priority={priority}&recorded_at=2027-01-01T00:00:00Z",
    request,
  )
  json.decode<Made>(reply.body)
}

// Starts the server, and waits until it says that it's ready.
fn start() -> exec.Child {
  program = settings.program("PROGRAM") else panic("PROGRAM isn't set")
  options = exec.Start { output: :pipe, error: :inherit, overrides: exec.any_environment() }
  :started(server) = exec.start(program, options) else panic("the server didn't start")
  if Exec.stream(server, :output)?.next() is none { panic("the server didn't start") }
  server
}

fn main() {
  url = settings.url("URL") else panic("URL isn't set")
  var api = web.Client { site: web.site(url) }, server = start()
  login = Login { name: "ann", password: "a long password" }
  token = api.post_json<Joined>("/join", json.encode(login)).token
  api.auth = web.bearer_from_secret(copy token, url)
  mission = api.post_json<Made>("/missions", `{"name":"Aurora"}`).id
  _ = api.post_json<Made>("/missions/{mission}/passes", pass)
  contents = List.filled_by(10_000_000, i => u8(i % 251))
  left = upload(api, mission, priority: 1, "x")
  sent = upload(api, mission, priority: 2, contents)

  // The segments are really on the disk, and get planned after a crash.
  _ = exec.stop(server, :kill, 0s)
  server = start()
  expected = Plan { downlinks: [Downlink { segments: [sent] }], leftovers: [left] }
  if api.get_json<Plan>("/missions/{mission}/plan") != expected { panic("the plan is wrong") }
  file = api.request("/missions/{mission}/segments/{sent.id}/file", web.Request {})
  if file.body != contents { panic("the file has changed") }

  // On Windows, :term is a kill.
  stopped = exec.stop(server, :term, 10s)
  if stopped is not :exited(0) and Process.system() is not :windows {
    panic("the server didn't stop cleanly")
  }
}
