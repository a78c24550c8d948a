// The report that `--json` writes.
import ./run { ada, aid_cliff, no_facts, report, three_drops }

test "the JSON report has exact numbers, and says which edges are inclusive" {
  rules = "benefit aid\nadd 100 / 3 if earnings <= 10"
  expect report(rules, ada, "--to 50 --json").trim()
    == [
      `{"households":[{"household":"Ada","worse_off":[`,
      `{"from":{"earnings":"10","inclusive":false},"to":{"earnings":"130/3","inclusive":false}}],`,
      `"drops":[{"shape":"cliff","from":{"earnings":"10","inclusive":false},"bottom_at":"10",`,
      `"income_before":"130/3","income_after":"10","loss":"100/3","responsible":[`,
      `{"rule":"aid","before":"100/3","after":"0","gain":"-100/3","depends_on":[]}],`,
      `"offsetting":[],"recovery":{"earnings":"130/3","inclusive":true}}],"segments":[`,
      `{"from":{"earnings":"0","inclusive":true},"to":{"earnings":"10","inclusive":true},`,
      `"income":{"intercept":"100/3","slope":"1"},"rules":{"aid":{"intercept":"100/3","slope":"0"}}},`,
      `{"from":{"earnings":"10","inclusive":false},"to":{"earnings":"50","inclusive":true},`,
      `"income":{"intercept":"0","slope":"1"},"rules":{"aid":{"intercept":"0","slope":"0"}}}]}]}`,
    ].join("")
}

test "in JSON, a slope has its bottom, and the rules that make up part of it" {
  rules = """
    benefit aid
      add 100
      withdraw 200% of earnings
    tax levy
      add 10% of aid
    """
  expect report(rules, no_facts, "--to 60 --json").trim()
    == [
      `{"households":[{"household":"A","worse_off":[{"from":{"earnings":"0","inclusive":false},`,
      `"to":{"earnings":"60","inclusive":true}}],"drops":[{"shape":"slope",`,
      `"from":{"earnings":"0","inclusive":false},"bottom_at":"50","income_before":"90",`,
      `"income_after":"50","loss":"40","responsible":[{"rule":"aid","before":"100","after":"0",`,
      `"gain":"-100","depends_on":[]}],"offsetting":[{"rule":"levy","before":"10","after":"0",`,
      `"gain":"10","depends_on":["aid"]}],"recovery":null}],`,
      `"segments":[{"from":{"earnings":"0","inclusive":true},"to":{"earnings":"50",`,
      `"inclusive":false},"income":{"intercept":"90","slope":"-0.8"},`,
      `"rules":{"aid":{"intercept":"100","slope":"-2"},"levy":{"intercept":"10",`,
      `"slope":"-0.2"}}},{"from":{"earnings":"50","inclusive":true},"to":{"earnings":"60",`,
      `"inclusive":true},"income":{"intercept":"0","slope":"1"},`,
      `"rules":{"aid":{"intercept":"0","slope":"0"},"levy":{"intercept":"0","slope":"0"}}}]}]}`,
    ].join("")
}

test "in JSON, a drop that doesn't recover says so" {
  output = report(three_drops, ada, "--to 2000 --json")
  expect output.contains(`"offsetting":[],"recovery":null}],"segments"`)
}

test "in JSON, `current` follows the segments, and says if no raise is safe" {
  homes = "household,now\nAda,900\n"
  output = report(aid_cliff, homes, "--to 1200 --current now --json")
  expect output.trim().ends_with(
    [
      `}}}],"current":{"earnings":"900","income":"1500","worse_off":[`,
      `{"from":{"earnings":"1000","inclusive":true},"to":{"earnings":"1200","inclusive":true}}],`,
      `"safe_from":null}}]}`,
    ].join("")
  )
}

// What comes between the name and `current` for any household, with `aid_cliff` up to 2,000.
fn drops_and_segments() -> Text {
  [
    `"worse_off":[{"from":{"earnings":"1000","inclusive":true},`,
    `"to":{"earnings":"1600","inclusive":false}}],`,
    `"drops":[{"shape":"cliff","from":{"earnings":"1000","inclusive":true},`,
    `"bottom_at":"1000","income_before":"1600","income_after":"1000","loss":"600",`,
    `"responsible":[{"rule":"aid","before":"600","after":"0","gain":"-600","depends_on":[]}],`,
    `"offsetting":[],"recovery":{"earnings":"1600","inclusive":true}}],`,
    `"segments":[{"from":{"earnings":"0","inclusive":true},"to":{"earnings":"1000",`,
    `"inclusive":false},"income":{"intercept":"600","slope":"1"},`,
    `"rules":{"aid":{"intercept":"600","slope":"0"}}},{"from":{"earnings":"1000",`,
    `"inclusive":true},"to":{"earnings":"2000","inclusive":true},"income":{"intercept":"0",`,
    `"slope":"1"},"rules":{"aid":{"intercept":"0","slope":"0"}}}],`,
  ].join("")
}

test "in JSON, `offer` comes last, with nulls for what it doesn't have" {
  homes = "household,now,new\nAda,900,1200\nBo,1000,1100\n"
  expect report(aid_cliff, homes, "--to 2000 --json --current now --offer new").trim()
    == [
      `{"households":[{"household":"Ada",`,
      drops_and_segments(),
      `"current":{"earnings":"900","income":"1500","worse_off":[{"from":{"earnings":"1000",`,
      `"inclusive":true},"to":{"earnings":"1500","inclusive":false}}],`,
      `"safe_from":{"earnings":"1500","inclusive":true}},`,
      `"offer":{"earnings":"1200","income":"1200","gain":"-300","responsible":[{"rule":"aid",`,
      `"before":"600","after":"0","gain":"-600","depends_on":[]}],"offsetting":[],`,
      `"recovery":{"earnings":"1500","inclusive":true},"best":{"earnings":"1000",`,
      `"side":"below","income":"1600"}}},`,
      `{"household":"Bo",`,
      drops_and_segments(),
      `"current":{"earnings":"1000","income":"1000","worse_off":[],`,
      `"safe_from":{"earnings":"1000","inclusive":true}},`,
      `"offer":{"earnings":"1100","income":"1100","gain":"100","responsible":[],`,
      `"offsetting":[],"recovery":null,"best":null}}]}`,
    ].join("")
}

test "in JSON, an offer keeps the rules that cost apart from those that make up" {
  homes = "household,now,new\nAda,0,1500\n"
  rules = "{aid_cliff}benefit bonus\n  add 1510 - earnings if earnings > 0"
  output = report(rules, homes, "--to 2000 --json --current now --offer new")
  expect output.trim().ends_with(
    [
      `"safe_from":{"earnings":"0","inclusive":true}},`,
      `"offer":{"earnings":"1500","income":"1510","gain":"910","responsible":[`,
      `{"rule":"aid","before":"600","after":"0","gain":"-600","depends_on":[]}],"offsetting":[`,
      `{"rule":"bonus","before":"0","after":"10","gain":"10","depends_on":[]}],"recovery":null,`,
      `"best":{"earnings":"0","side":"above","income":"2110"}}}]}`,
    ].join("")
  )
}
