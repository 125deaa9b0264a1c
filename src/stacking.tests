import ./samples { layer_of }

// Says how kits/home stands when base has it, and season and patch have these paths.
fn standing_under(season: [Str], patch: [Str]) -> Text {
  layers = [layer_of("base", ["kits/home"]), layer_of("season", season), layer_of("patch", patch)]
  standing = resolve(layers, Route.to("kits/home")) else panic("base has the file")
  winner = standing.visible?.layer else "nobody"
  losers = standing.hidden.map(version => version.layer).join(" ")
  "{winner} over [{losers}] by {standing.cover.layer}/{standing.cover.path}"
}

test "the highest layer that has a file wins" {
  expect standing_under(["kits/away"], []) == "base over [] by base/kits/home"
  expect standing_under(["kits/home"], []) == "season over [base] by season/kits/home"
  expect standing_under(["kits/home"], ["kits/home"])
    == "patch over [base season] by patch/kits/home"
}

test "a marker hides lower layers, and neither its own nor higher ones" {
  marker = each("kits/.wh.home", ".wh.kits", "kits/.wh..wh..opq", ".wh..wh..opq")
  expect standing_under([marker], []) == "nobody over [base] by season/{marker}"
  expect standing_under([marker, "kits/home"], []) == "season over [base] by season/{marker}"
  expect standing_under([marker], ["kits/home"]) == "patch over [base] by patch/kits/home"
}

test "a marker hides only what it names" {
  marker = each(".wh.home", ".wh.kit", "kits/.wh.home2", "kits2/.wh..wh..opq", "kits/.wh.")
  expect standing_under([marker], []) == "base over [] by base/kits/home"
}

test "a file hides a folder of its name, and a folder hides a file" {
  expect standing_under(["kits"], ["kits/away"]) == "nobody over [base] by season/kits"
  expect standing_under(["kits/home/front"], []) == "nobody over [base] by season/kits/home"
}

expect resolve([], Route.to("a")) is none
expect resolve([layer_of("base", ["b"])], Route.to("a")) is none
