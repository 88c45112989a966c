// What a resident can learn of a neighbor from their own bills.
import server/scenarios { anonymous }
import server/two_worlds
import /src/main { with_server }
import ./steps {
  Officers, define_head, issue, move_in, set_details, set_up_heads, set_up_society, water_terms,
}

test "a resident can't tell whether a neighbor has let out their apartment" with scenarios {
  set_time_limit(5m)
  two_worlds.run(with_server, worlds => {
    Officers { treasurer, secretary } = set_up_heads()
    _ = define_head(
      treasurer,
      "letting",
      `{"method":{"type":"rate","rate":100},"only_if":["let_out"]}`,
    )
    ann = move_in(secretary, "ann", "A-1")
    _ = worlds.secretly(
      owner: secretary,
      outsiders: [ann, anonymous()],
      () => set_details(secretary, "B-1", `{"let_out":true}`),
    )

    _ = issue(treasurer, "2026-01")
    _ = ann.put("/heads/water/from/2026-01", water_terms)
    worlds.also_get(["/apartments/B-1/bills/2026-01/text", "/previews/2026-02/bills/B-1"])
  })
}

// Each sum of weights comes out the same in both worlds, and there are no odd paise.
test "a share's working doesn't tell a resident which neighbor was corrected" with scenarios {
  set_time_limit(5m)
  two_worlds.run(with_server, worlds => {
    Officers { treasurer, secretary } = set_up_heads()
    _ = define_head(treasurer, "letting", `{"method":{"type":"share","total":90,"by":"let_out"}}`)
    _ = define_head(
      treasurer,
      "lift",
      `{"method":{"type":"share","total":80},"exempt_if":["let_out"]}`,
    )
    ann = move_in(secretary, "ann", "A-1")
    expect issue(treasurer, "2026-01").status() == 201
    _ = worlds.secretly_either(
      owner: secretary,
      outsiders: [ann],
      () => set_details(secretary, "A-2", `{"area":1000}`),
      () => {
        _ = set_details(secretary, "A-2", `{"let_out":false}`)
        set_details(secretary, "B-1", `{"area":1500,"let_out":true}`)
      },
    )

    expect issue(treasurer, "2026-02").status() == 201
    expect ann.get("/apartments/A-1/bills/2026-02").json_at("adjustments.0.amount") == "-50.00"
    _ = ann.get("/apartments/A-1/bills/2026-02/text")
    _ = ann.put("/heads/water/from/2026-01", water_terms)
  })
}

// README.md lists these under "What a share gives away". Change it if they change.
test "a share's working gives away the sum of the neighbors' weights" with scenarios {
  with_server(() => {
    Officers { treasurer, secretary } = set_up_society()
    (ann, bo) = (move_in(secretary, "ann", "A-2"), move_in(secretary, "bo", "B-1"))
    by_parking = `{"method":{"type":"share","total":900,"by":"parking"}`
    _ = define_head(treasurer, "garage", by_parking + `}`)
    _ = define_head(treasurer, "gate", by_parking + `,"cap":500}`)
    _ = issue(treasurer, "2026-01")

    // A-1 has one space, and B-1 has two. Bo can subtract his own, or read A-1's under the cap.
    january = bo.get("/apartments/B-1/bills/2026-01")
    expect january.json_at("lines.0.working.divided_weight") == "3.00"
    expect january.json_at("lines.1.working.divided_weight") == "1.00"
    expect january.json_at("lines.1.working.divided") == "400.00"

    // Ann has no space and pays nothing, and still sees that a neighbor has gained one.
    _ = set_details(secretary, "A-1", `{"parking":2}`)
    _ = issue(treasurer, "2026-02")
    for (month, sum) in [("2026-01", "3.00"), ("2026-02", "4.00")] {
      expect ann.get("/apartments/A-2/bills/{month}").json_at("lines.0.working.divided_weight")
        == sum
    }

    // Bo's adjustment also tells him the month that the change is dated from.
    adjustment = bo.get("/apartments/B-1/bills/2026-02")
    expect adjustment.text_at("adjustments.0.month") == "2026-01"
    expect adjustment.json_at("adjustments.0.working.divided_weight") == "4.00"
  })
}
