// The built server, on real sockets and files. Its path is in PROGRAM, and its address in URL.
import exec
import json { Json }
import settings
import web

pub type Money = Decimal(2)

pub data Correction { month: Text, head: Text, apartments: Int, net: Money }

pub data Totals is Json {
  total: Money,
  heads: Map<Text, Money>,
  corrections: List<Correction>,
  bills: Map<Text, Money>,
}

pub type Service {
  data: Text,
  server: exec.Child,
  pub readonly treasurer: web.Client,
  pub readonly secretary: web.Client,
}

// Starts a new society, which has its two officers, with its data in this folder.
pub fn Service.new(data: Str) -> Service {
  server = start(data)
  admin = signed_in("/login", "chair")
  (treasurer, secretary) = (signed_in("/join", "tara"), signed_in("/join", "sam"))
  send(admin, "PUT", "/members/tara/role", "\{'role':'treasurer'}")
  send(admin, "PUT", "/members/sam/role", "\{'role':'secretary'}")
  Service { data, server, treasurer, secretary }
}

// Starts on the data of a society that has its officers already.
pub fn Service.open(data: Str) -> Service {
  server = start(data)
  (treasurer, secretary) = (signed_in("/login", "tara"), signed_in("/login", "sam"))
  Service { data, server, treasurer, secretary }
}

pub fn Service.kill_and_restart(edit self) {
  _ = exec.stop(@server, :kill, 0s)
  @server = start(@data)
}

pub fn Service.stop(self) {
  if exec.stop(@server, :term, 60s) is not :exited(0) { panic("the server didn't stop cleanly") }
}

// `details` is the members of a JSON object, as in 'area':500.
pub fn Service.add_apartment(self, id: Str, from: Str, details: Str = "") {
  send(@secretary, "POST", "/apartments", "\{'id':'{id}','from':'{from}','details':\{{details}}}")
}

// Its label is its name, unless one is given.
pub fn Service.add_head(self, name: Str, from: Str, terms: Str, label: Str? = none) {
  body = "\{'name':'{name}','label':'{label else name}','from':'{from}','terms':{terms}}"
  send(@treasurer, "POST", "/heads", body)
}

pub fn Service.set_terms(self, name: Str, from: Str, terms: Str) {
  send(@treasurer, "PUT", "/heads/{name}/from/{from}", terms)
}

pub fn Service.issue(self, month: Str) { send(@treasurer, "POST", "/runs", "\{'month':'{month}'}") }

pub fn Service.bill_json(self, id: Str, month: Str) -> Text {
  @treasurer.get("/apartments/{id}/bills/{month}").text()
}

// Checks that the treasurer's request gets 409, with just this code and message.
pub fn Service.check_conflict(self, method: Str, path: Url, body: Str, code: Str, message: Str) {
  text = to_json(body)
  request = web.Request { method, body: :bytes("application/json", text) }
  :response(reply) = @treasurer.send(path, request) else panic("there's no reply")
  refusal = json.object().put("error", code).put("message", message).finish()
  check(reply.status == 409 and reply.text() == refusal, "it's refused with {refusal}")
}

// Fails unless the reply's status is 2xx.
pub fn send(client: web.Client, method: Str, path: Url, body: Str) {
  text = to_json(body)
  _ = client.request(path, web.Request { method, body: :bytes("application/json", text) })
}

// The scripts write JSON with single quotes, which need no escapes.
pub fn to_json(body: Str) -> Text { body.replace("'", "\"") }

pub fn check(holds: Bool, what: Str) {
  if not holds { panic("expected that {what}") }
}

fn start(data: Str) -> exec.Child {
  program = settings.program("PROGRAM") else panic("PROGRAM isn't set")
  options = exec.Start {
    output: :pipe,
    error: :discard,
    env: [
      exec.Variable { name: "DATA", value: data },
      exec.Variable { name: "ADMIN_NAME", value: "chair" },
      exec.Variable { name: "ADMIN_PASSWORD", value: "chair password" },
    ],
    overrides: exec.any_environment(),
  }

  :started(server) = exec.start(program, options) else panic("the server didn't start")
  if Exec.stream(server, :output)?.next() is none { panic("the server didn't start") }
  server
}

data Session is Json { token: Text }

fn signed_in(path: Url, name: Str) -> web.Client {
  url = settings.url("URL") else panic("URL isn't set")
  var client = web.Client { site: web.site(url), timeout: 120s }
  login = json.object().put("name", name).put("password", "{name} password").finish()
  client.auth = web.bearer_from_secret(client.post_json<Session>(path, login).token, url)
  client
}
