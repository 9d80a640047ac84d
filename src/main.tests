// These tests, and those in scenes/, run the real main on a simulated network and clock, so a wait
// takes no time and a race can be repeated. scenes/ has a file for each subject.
import server/scenarios { checkpoint, close, send_sigterm, wait }
import ./scenes/helpers { admit, pair, send, start_streams }

pub fn with_server(scenario: fn()) {
  scenarios.run(
    main,
    settings: ["--callers", "127.0.0.1:8090", "--observers", "127.0.0.1:9000"],
    scenario,
  )
}

fn start_relay(callers: Str, observers: Str) -> scenarios.HostProcess {
  scenarios.start_command("--callers {callers} --observers {observers}")
}

test "callers and observers can't be given the same address" with scenarios {
  scenarios.run(main, autostart: false, () => {
    expect start_relay("127.0.0.1:8090", "127.0.0.1:8090").wait_for_exit(1s) == 2
  })
}

test "two addresses are refused unless they're sure to be apart, however they're spelled"
    with scenarios {
  // Each spelling has a number for the interface that it means, or 0 if that's all of them.
  hosts = [("127.0.0.1", 1), ("localhost", 1), ("127.0.0.2", 2), ("0.0.0.0", 0), ("", 0)]
  ((first, here), (second, there)) = (each(hosts), each(hosts))
  (callers, observers) = each((8090, 8090), (8090, 9000), (0, 0))
  scenarios.run(main, autostart: false, () => {
    code = start_relay("{first}:{callers}", "{second}:{observers}").wait_for_exit(1s)
    are_apart = here != there and here * there != 0 and not [first, second].has("localhost")
    expect code == if callers != observers or callers == 0 or are_apart { none } else { 2 }
  })
}

test "a shutdown doesn't wait for idle clients" with scenarios {
  with_server(() => {
    pair()
    match each("live", "watched", "waiting", "half closed", "removed") {
      "waiting" => _ = send("ann-stream", send("ann", "ready\n"))
      stage => {
        start_streams()
        if stage is "watched" | "removed" { _ = admit("carol", 1) }
        if stage == "removed" { _ = send("ann", "remove 1\n") }
        if stage == "half closed" { close("ann-stream") }
      }
    }

    wait(1s)
    since = checkpoint()
    send_sigterm()
    expect since.exit_codes() == [0]
    expect checkpoint().at - since.at < 1000
  })
}
