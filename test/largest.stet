// Runs the built server with the largest society and the largest run that it allows.
import web
import ./support/service { Money, Service, Totals, send }

const apartment_count = 1_000
const head_count = 100
const cost = 999_999_937
const area = "floor_area_with_the_longest_name"

fn set_up(treasurer: web.Client, secretary: web.Client) {
  send(treasurer, "POST", "/fields", "\{'name':'{area}','kind':'number'}")
  for i in 0..apartment_count {
    details = "\{'{area}':{1_000_000 - i * 37}}"
    send(secretary, "POST", "/apartments", "\{'id':'A-{i}','from':'2026-01','details':{details}}")
  }

  // Nobody reaches the cap until the correction, so that changes every share.
  terms = "\{'method':\{'type':'share','total':{cost},'by':'{area}'},'cap':1019000}"
  for i in 0..head_count {
    names = "'name':'{i.zero_pad(32)}','label':'{"🏠".repeat(80)}'"
    send(treasurer, "POST", "/heads", "\{{names},'from':'2026-01','terms':{terms}}")
  }
}

fn main() {
  var society = Service("data")
  set_up(society.treasurer, society.secretary)

  for month in ["2026-01", "2026-02"] { society.issue(month) }
  send(society.secretary, "PATCH", "/apartments/A-0/from/2026-01", "\{'details':\{'{area}':0.01}}")
  society.issue("2026-03")

  // The run is really on the disk.
  society.kill_and_restart()
  march = society.treasurer.get_json<Totals>("/runs/2026-03")
  if march.total != Money(cost * head_count) { panic("the costs weren't divided exactly") }
  if march.corrections.any(it => it.net != 0) { panic("a redistribution doesn't add up to zero") }
  if march.corrections.sum(it => it.apartments) != 200_000 { panic("adjustments are missing") }
  _ = society.secretary.get("/apartments/A-0/bills/2026-03/text")
  if society.treasurer.get_json<Totals>("/previews/2026-04").corrections != [] {
    panic("it's adjusted again")
  }

  society.stop()
}
