import ./changes { HiddenEdit }

test "each kind of line" {
  cover = Cover { kind: :marker, layer: "patch", path: ".wh.d" }
  news = Batch {
    new_order: ["base", "patch"],
    changes: [
      ("a\n", :added("base")),
      ("b", :changed("patch", "base")),
      ("c", :uncovered("base", "patch")),
      ("d", :removed("base", cover)),
      ("e", :same("base", "patch")),
    ],
    hidden_edits: [("d", HiddenEdit { layer: "base", cover })],
  }

  hidden_by = `"hidden_by":{"kind":"marker","layer":"patch","path":".wh.d"}}`
  expect batch(news) == [
    `{"event":"order","layers":["base","patch"]}`,
    `{"event":"added","path":"a\n","layer":"base"}`,
    `{"event":"changed","path":"b","layer":"patch","was":"base"}`,
    `{"event":"uncovered","path":"c","layer":"base","was":"patch"}`,
    `{"event":"removed","path":"d","was":"base",` + hidden_by,
    `{"event":"same","path":"e","layer":"base","was":"patch"}`,
    `{"event":"warning","path":"d","layer":"base",` + hidden_by,
    `{"event":"reload","files":4}`,
  ]
}

expect batch(Batch { changes: [("e", :same("base", "patch"))] }).size == 1

expect change("raw/a.psd", :ignored("season", "raw/"))
  == `{"event":"removed","path":"raw/a.psd","was":"season","ignored_by":"raw/"}`
