// These tests run the real main against two fake servers, which start out with the rules in demo/.
// Each test begins on 2027-03-01 at 09:00 UTC.
import server/scenarios {
  CommandResult, FakeResponse, PeerRequest, Peers, peer_address, run_command, set_peer, wait,
}

with scenarios

const demo = embed "../demo/"

// The keys are paths such as "center/us-visa.json".
shared type Servers { documents: Map<Text, Text> }

Servers is Peers {
  fn respond(edit self, request: PeerRequest) -> FakeResponse {
    expect request.route is ["GET", _]
    body = @documents.get("{request.peer}/{request.route[1]}")
      else return FakeResponse { status: 404 }
    FakeResponse { body }
  }
}

with Peers = Servers { documents: Map.of(demo, ((name, bytes)) => ("{name}", bytes.utf8_lossy())) }

fn at_the_shop(story: fn()) {
  variables: [Str] = ["RULES_URL={peer_address("general")}", "CENTER_URL={peer_address("center")}"]
  scenarios.run(main, autostart: false, settings: variables, story)
}

const face = "--eyes 2000 2300 --crown 1500 --chin 3200"

fn sit(arguments: Str) -> CommandResult {
  run_command("--size 4000 6000 {face} --background white {arguments}")
}

test "applications share prints and crops" {
  at_the_shop(() => {
    run = sit("schengen-visa us-visa japan-visa kenya-visa us-visa")
    expect run.exit_code == 0 and run.stderr == ""
    expect run.stdout.starts_with("""
      Crop 1: left 1135, top 1302, 1729 x 2223 px
        Prints of 35 x 45 mm: schengen-visa, japan-visa
          head 34.41 mm, eye height 24.8 mm, top margin 4.01 mm, chin margin 6.58 mm, 1254 dpi

      Crop 2: left 673, top 1305, 2653 x 2653 px
        Prints of 50.8 x 50.8 mm: us-visa
          head 32.55 mm, eye height 31.75 mm, top margin 3.73 mm, chin margin 14.51 mm, 1326 dpi
        Prints of 55 x 55 mm: kenya-visa
          head 35.24 mm, eye height 34.37 mm, top margin 4.04 mm, chin margin 15.71 mm, 1225 dpi
      """)
  })
}

test "a retake is asked for, with every reason" {
  at_the_shop(() => {
    Peers.documents["center/uk-visa.json"] = `{"requires": {"chin_margin": {"min": "5 mm"}}}`
    run = run_command("--size 4000 3300 {face} --background white uk-visa us-visa")
    expect run.exit_code == 1
    expect run.stdout.starts_with("""
      Retake against a different background, light grey:
        uk-visa: the background must be light grey or cream; leave more room below the chin

      Retake against the same background:
        us-visa: leave more room below the chin
      """)
  })
}

test "a contradiction shows both sources, and is cropped for both" {
  at_the_shop(() => {
    run = sit("india-passport us-visa")
    expect run.exit_code == 1
    expect run.stdout.contains("50.8 x 50.8 mm: india-passport (by the general rules), us-visa\n")
    expect run.stdout.contains("35 x 45 mm: india-passport (by the application center)\n")
    expect run.stdout.contains("""
      Rules for india-passport on 2027-03-01:
        CONTRADICTION on size. Ask the center which applies.
        general rules: size 50.8 x 50.8 mm, head 25.4 mm to 34.925 mm, eye height 28.575 mm to 34.925 mm, background white or off white
          inherits from us-visa
        application center: size 35 x 45 mm, head 80% to 85%, at least 600 dpi
          inherits from counter
          exception in india-passport from 2027-02-01 until 2027-12-31: new scanners
      """)
  })
}

test "a contradiction is shown even if one side can't be cropped for" {
  at_the_shop(() => {
    Peers.documents["center/us-visa.json"] = `{"requires": {"head": {"min": "6 cm"}}}`
    run = sit("us-visa")
    expect run.exit_code == 1 and run.stdout.contains("CONTRADICTION on head.")
    expect run.stdout.contains("head 25.4 mm to 34.925 mm")
    expect run.stdout.contains("application center: head at least 60 mm\n")
  })
}

test "exceptions go by the day that the application is handed in" {
  at_the_shop(() => {
    expect sit("--on 2027-01-31 india-passport").exit_code == 0
    expect sit("--on 2027-01-31 india-passport@2027-02-01").exit_code == 1
    expect not sit("india-passport@2028-01-01").stdout.contains("exception")
  })
}

test "today is the shop's day, and not Greenwich's" {
  at_the_shop(() => {
    wait(10h)  // It's now 19:00 in Greenwich, and half past midnight in Delhi.
    run = run_command("TZ=IST-5:30 --size 4000 6000 {face} --background white us-visa")
    expect run.stdout.contains("Rules for us-visa on 2027-03-02:")
  })
}

test "an application with no rules doesn't hold up the others" {
  at_the_shop(() => {
    run = sit("mars-visa us-visa")
    expect run.exit_code == 3
    expect run.stdout.contains("Prints of 50.8 x 50.8 mm: us-visa\n")
    expect run.stdout.contains("No answer for mars-visa:\n  neither source lists it\n")
  })
}

test "there's no crop from half of the rules" {
  at_the_shop(() => {
    set_peer("center", :status(503))
    run = sit("us-visa")
    expect run.exit_code == 3 and not run.stdout.contains("Crop")
    expect run.stdout.contains("application center: couldn't get us-visa: the server answered 503")
  })
}

test "a server's words can't control the terminal" {
  at_the_shop(() => {
    Peers.documents["center/us-visa.json"] = `{"requires": {"backgrounds": ["\u001b[2Jred"]}}`
    run = sit("us-visa")
    expect run.stdout.contains("[2jred") and not run.stdout.contains("\u{1b}")
  })
}

test "measurements that make no sense are refused" {
  at_the_shop(() => {
    measurements = each(
      "--size 4000 3000 {face}",
      "--size 2000 6000 {face}",
      "--size 4000 1000001 {face}",
      "--size 4000 6000 --eyes 2000 1500 --crown 1500 --chin 3200",
      "--size 4000 6000 --eyes 2000 2300 --crown=-1 --chin 3200",
    )
    run = run_command("{measurements} --background white us-visa")
    expect run.exit_code == 2 and run.stdout == ""
  })
}

test "both servers have to be named" {
  scenarios.run(main, autostart: false, () => {
    run = sit("us-visa")
    expect run.exit_code == 2 and run.stderr.contains("RULES_URL")
  })
}
