import ./syntax { Syntax }

test "a baseline reads back the same" (baseline: Baseline) {
  expect Baseline.decode(baseline.encode()) == baseline
}

fn sample() -> Text {
  shape = Shape.of(Syntax.outlines("def f(a):\n if a and b: return [g(x) for x in a]")[0].structure)
  Baseline {
    policy: Policy { limit: 10, floor: 0, exclude: ["build/"] },
    functions: [Entry { file: "a.py", name: "f", allowance: 4, shape }],
  }.encode()
}

const saved_sample: [u8] = embed "../test/baseline.json"

// If this fails, the baselines that people have saved no longer recognize a moved function.
test "the format and the fingerprints stay as they were" { expect saved_sample.utf8() == sample() }

test "a damaged baseline is refused" {
  (good, bad) = each(
    (`"allowance":4`, `"allowance":-4`),
    (`"allowance":4,`, ""),
    (`"floor"`, `"flor":1,"floor"`),
    ("build/", "build["),
    (`"sketch":"`, `"sketch":"AAAA`),
    ("]\n}", ""),
  )

  expect Baseline.decode(sample().replace(good, bad)) fails json.Error { .. }
}

const two_grants = `"grants":[{"start":1,"end":2,"reason":"A"},{"start":2,"end":4,"reason":"B"}],`

fn sample_with_grants() -> Text { sample().replace(`"shape"`, two_grants + `"shape"`) }

test "grants are saved on their function's line, after its allowance" {
  read = Baseline.decode(sample_with_grants())
  expect read.functions[0].grants.map(grant => grant.reason) == ["A", "B"]
  expect read.encode() == sample_with_grants()
}

test "a damaged grant is refused" {
  (good, bad) = each(
    (`"start":1`, `"start":-1`),
    (`"start":1`, `"start":2`),
    (`"start":2`, `"start":1`),
    (`,"reason":"A"`, ""),
    (`"A"`, `" "`),
    (`"A"`, `"A\nB"`),
  )

  expect Baseline.decode(sample_with_grants().replace(good, bad)) fails json.Error { .. }
}
