// Runs the built server with the largest society and the largest run that it allows: both quotas
// are full, and every name and label is as long as it can be.
import json { Json }
import ./support/service { Money, Service, Totals, check, send }

const apartment_count = 1_000
const head_count = 100
const share_count = 93
const cost = 999_999_937
const area = "floor_area_with_the_longest_name"

data Arrears is Json { total: Money }

fn name(number: Int) -> Text { number.zero_pad(32) }

fn set_up(society: Service) {
  send(society.treasurer, "POST", "/fields", "\{'name':'{area}','kind':'number'}")
  for i in 0..apartment_count {
    society.add_apartment(name(i), "2026-01", "'{area}':{1_000_000 - i * 37}")
  }

  // Nobody reaches the cap until the correction, so that changes every share.
  terms = "\{'method':\{'type':'share','total':{cost},'by':'{area}'},'cap':1019000}"
  for i in 0..head_count {
    society.add_head(name(i), "2026-01", terms, label: "🏠".repeat(80))
  }

  // From November, the last seven heads list 200 lines, so that each bill's lines have 300 entries.
  for i in share_count..head_count {
    of = List.filled_by(if i == share_count { 20 } else { 30 }, name).join("','")
    method = "\{'type':'percent','percent':1,'of':['{of}']}"
    society.set_terms(name(i), "2026-11", "\{'method':{method}}")
  }
}

fn main() {
  var society = Service("data")
  set_up(society)

  for month in 1..=10 { society.issue("2026-{month.zero_pad(2)}") }
  correction = "\{'details':\{'{area}':0.01}}"
  send(society.secretary, "PATCH", "/apartments/{name(0)}/from/2026-01", correction)
  preview = society.treasurer.get_json<Totals>("/previews/2026-11")
  bill = society.treasurer.get("/previews/2026-11/bills/{name(0)}").body
  society.issue("2026-11")

  // The run is really on the disk.
  society.kill_and_restart()
  run = society.treasurer.get_json<Totals>("/runs/2026-11")
  check(run == preview and run.total == run.heads.values().sum(), "the preview is issued")
  check(
    every i in 0..share_count { run.heads[name(i)] == Money(cost) },
    "costs are divided exactly",
  )
  check(run.corrections.all(it => it.net == 0), "each redistribution adds up to zero")
  check(run.corrections.sum(it => it.apartments) == 1_000_000, "no adjustment is missing")
  check(society.secretary.get("/apartments/{name(0)}/bills/2026-11").body == bill, "it reads back")
  _ = society.secretary.get("/apartments/{name(0)}/bills/2026-11/text")
  arrears = society.secretary.get_json<Arrears>("/arrears")
  check(arrears.total == run.total + Money(10 * head_count * cost), "all that was billed is owed")
  next = society.treasurer.get_json<Totals>("/previews/2026-12")
  check(next.corrections == [], "it's adjusted once")
  society.stop()
}
