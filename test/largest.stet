// Runs the built server with the largest society and the largest run that it allows, on real
// sockets and files. The program's path is in PROGRAM, and its address in URL.
import exec
import json { Json }
import settings
import web

type Money = Decimal(2)

data Session is Json { token: Text }
data Correction { apartments: Int, net: Money }
data Totals is Json { total: Money, corrections: List<Correction> }

const apartment_count = 1_000
const head_count = 100
const cost = 999_999_937
const area = "floor_area_with_the_longest_name"

fn start() -> exec.Child {
  program = settings.program("PROGRAM") else panic("PROGRAM isn't set")
  options = exec.Start {
    output: :pipe,
    error: :discard,
    env: [
      exec.Variable { name: "ADMIN_NAME", value: "chair" },
      exec.Variable { name: "ADMIN_PASSWORD", value: "chair password" },
    ],
    overrides: exec.any_environment(),
  }

  :started(server) = exec.start(program, options) else panic("the server didn't start")
  if Exec.stream(server, :output)?.next() is none { panic("the server didn't start") }
  server
}

fn signed_in(path: Url, name: Str) -> web.Client {
  url = settings.url("URL") else panic("URL isn't set")
  var client = web.Client { site: web.site(url), timeout: 120s }
  login = json.object().put("name", name).put("password", "{name} password").finish()
  client.auth = web.bearer_from_secret(client.post_json<Session>(path, login).token, url)
  client
}

// The body is JSON with single quotes, which need no escapes.
fn send(client: web.Client, method: Str, path: Url, body: Str) {
  text = body.replace("'", "\"")
  _ = client.request(path, web.Request { method, body: :bytes("application/json", text) })
}

fn set_up(treasurer: web.Client, secretary: web.Client) {
  send(treasurer, "POST", "/fields", "\{'name':'{area}','kind':'number'}")
  for i in 0..apartment_count {
    details = "\{'{area}':{1_000_000 - i * 37}}"
    send(secretary, "POST", "/apartments", "\{'id':'A-{i}','from':'2026-01','details':{details}}")
  }

  // Nobody reaches the cap until the correction, so that changes every share.
  terms = "\{'method':\{'type':'share','total':{cost},'by':'{area}'},'cap':1019000}"
  for i in 0..head_count {
    names = "'name':'{i.zero_pad(32)}','label':'{"🏠".repeat(80)}'"
    send(treasurer, "POST", "/heads", "\{{names},'from':'2026-01','terms':{terms}}")
  }
}

fn main() {
  var server = start()
  admin = signed_in("/login", "chair")
  (treasurer, secretary) = (signed_in("/join", "tara"), signed_in("/join", "sam"))
  send(admin, "PUT", "/members/tara/role", "\{'role':'treasurer'}")
  send(admin, "PUT", "/members/sam/role", "\{'role':'secretary'}")
  set_up(treasurer, secretary)

  for month in ["2026-01", "2026-02"] { send(treasurer, "POST", "/runs", "\{'month':'{month}'}") }
  send(secretary, "PATCH", "/apartments/A-0/from/2026-01", "\{'details':\{'{area}':0.01}}")
  send(treasurer, "POST", "/runs", "\{'month':'2026-03'}")

  // The run is really on the disk.
  _ = exec.stop(server, :kill, 0s)
  server = start()
  march = treasurer.get_json<Totals>("/runs/2026-03")
  if march.total != Money(cost * head_count) { panic("the costs weren't divided exactly") }
  if march.corrections.any(it => it.net != 0) { panic("a redistribution doesn't add up to zero") }
  if march.corrections.sum(it => it.apartments) != 200_000 { panic("adjustments are missing") }
  _ = secretary.get("/apartments/A-0/bills/2026-03/text")
  if treasurer.get_json<Totals>("/previews/2026-04").corrections != [] {
    panic("it's adjusted again")
  }

  if exec.stop(server, :term, 30s) is not :exited(0) { panic("the server didn't stop cleanly") }
}
