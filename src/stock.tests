fn stock() -> Stock {
  Stock([
    Spare { name: "R7", part: "RES", remaining: 10 },
    Spare { name: "C1", part: "CAP", remaining: 500 },
    Spare { name: "R2", part: "RES", remaining: 500 },
    Spare { name: "R1", part: "RES", remaining: 900 },
  ])
}

fn Stock.next(edit self, part: Str, at_least: Int = 0, good_from: Int = 0) -> Text {
  given = @give_out(part, spare => {
    if spare.remaining < at_least { return :too_small }
    if spare.remaining < good_from { :last_resort } else { :good }
  })

  at = given else return "none"
  @spares[at].name
}

test "a part's spares go out in the file's order, once each" {
  var left = stock()
  for name in ["R7", "R2", "R1", "none"] { expect left.next("RES") == name }
  expect left.next("LED") == "none"
  expect left.next("CAP") == "C1"
}

test "a spare that's passed over stays in stock" {
  var left = stock()
  expect left.next("RES", at_least: 1000) == "none"
  expect left.next("RES", at_least: 100) == "R2"
  expect left.next("RES") == "R7"
}

test "a last resort only goes out when there's no good fit, and then the first does" {
  var left = stock()
  for name in ["R1", "R7", "R2", "none"] { expect left.next("RES", good_from: 900) == name }
}
