// A scene runs the real main on a simulated network and clock, so a wait takes no time and a race
// can be repeated. This file starts their servers and tests the start itself. The others are in
// scenes/, by subject.
import json
import server/scenarios { checkpoint }
import ./catalog { Behavior, Catalog }
import ./helpers { sample, sample_catalog }
import ./scenes/clients { outline, quick_query, send, slow_query }

const arguments: [Str] = ["--listen", "127.0.0.1:8090", "--catalog", "catalog.json"]

pub fn with_server(scenario: fn()) {
  scenarios.run(main, settings: arguments, files: [("catalog.json", sample)], scenario)
}

// A scene reads in steps of 100 ms, so a test of timing needs sources that are further apart.
pub fn with_slow_server(scenario: fn()) {
  var contents = sample_catalog()
  for (source, delay_ms) in [("recommendations", 1000), ("inventory", 1000), ("reviews", 3000)] {
    contents.sources[source] = Behavior { delay_ms }
  }

  with_server_for(contents, scenario)
}

pub fn with_server_for(contents: Catalog, options: [Str] = [], scenario: fn()) {
  scenarios.run(
    main,
    settings: arguments + options,
    files: [("catalog.json", json.encode(contents).bytes)],
    scenario,
  )
}

test "the server won't start on a catalog that contradicts itself" with scenarios {
  broken = sample.replace(`["pegs"]`, `["rope"]`)
  scenarios.run(main, autostart: false, files: [("catalog.json", broken)], () => {
    since = checkpoint()
    scenarios.start(arguments.map(word => copy word))
    expect since.exit_codes() == [2]
    expect since.was_logged("there's no product rope")
  })
}

test "the operator can set the cost limit" with scenarios {
  with_server_for(sample_catalog(), ["--max-cost", "3"], () => {
    expect outline(send("a", "query 1 {quick_query}")) == ["1 data", "1 done"]
    expect send("a", "query 2 {slow_query}").contains(`"code":"too_costly","cost":4,"limit":3`)
  })
}

test "the server won't start with a cost limit that's out of range" with scenarios {
  scenarios.run(main, autostart: false, files: [("catalog.json", sample)], () => {
    since = checkpoint()
    scenarios.start((arguments + ["--max-cost", each("0", "100001")]).map(word => copy word))
    expect since.exit_codes() == [2]
    expect since.was_logged("--max-cost must be 1 to 100000")
    expect not since.was_logged("listening")
  })
}
