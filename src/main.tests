// These tests run the real main against two fake servers, which start out with the rules in demo/.
// Each test begins on 2027-03-01 at 09:00 UTC.
import codec
import sha256
import tasks
import server/scenarios {
  CommandResult, FakeResponse, PeerRequest, Peers, peer_address, run_command, set_peer, wait,
  write_file,
}

with scenarios

const demo = embed "../demo/"

// The keys are paths such as "center/us-visa.json".
shared type Servers {
  documents: Map<Text, Text>,
  redirects: Map<Text, Text> = Map(),
  missing_status: Int = 404,
}

Servers is Peers {
  fn respond(edit self, request: PeerRequest) -> FakeResponse {
    expect request.route is ["GET", _]

    // Without this, a proxy could answer with an old copy, which would pass for current.
    expect request.header("cache-control") == "no-cache"

    path = "{request.peer}/{request.route[1]}"
    if @redirects.get(path) is some(location) {
      return FakeResponse { status: 301, headers: [("location", location)] }
    }

    body = @documents.get(path) else return FakeResponse { status: @missing_status }
    FakeResponse { body }
  }
}

with Peers = Servers { documents: Map.of(demo, ((name, bytes)) => ("{name}", bytes.utf8_lossy())) }

fn at_the_shop(story: fn()) {
  variables: [Str] = [
    "XDG_STATE_HOME=state",
    "RULES_URL={peer_address("general")}",
    "CENTER_URL={peer_address("center")}",
  ]
  scenarios.run(main, autostart: false, settings: variables, story)
}

const face = "--eyes 2000 2300 --crown 1500 --chin 3200"

fn sit(arguments: Str) -> CommandResult {
  run_command("--size 4000 6000 {face} --background white {arguments}")
}

// The same face, `x` pixels from the left edge.
fn sit_at(x: Int, arguments: Str) -> CommandResult {
  moved = "--eyes {x} 2300 --crown 1500 --chin 3200"
  run_command("--size 4000 6000 {moved} --background white {arguments}")
}

test "applications share prints and crops" {
  at_the_shop(() => {
    run = sit("schengen-visa us-visa japan-visa kenya-visa us-visa")
    expect run.exit_code == 0 and run.stderr == ""
    expect run.stdout.starts_with("""
      Crop 1: left 1135, top 1302, 1729 x 2223 px
        Prints of 35 x 45 mm: schengen-visa, japan-visa
          head 34.41 mm, eye height 24.8 mm, top margin 4.01 mm, chin margin 6.58 mm, 1254 dpi

      Crop 2: left 673, top 1305, 2653 x 2653 px
        Prints of 50.8 x 50.8 mm: us-visa
          head 32.55 mm, eye height 31.75 mm, top margin 3.73 mm, chin margin 14.51 mm, 1326 dpi
        Prints of 55 x 55 mm: kenya-visa
          head 35.24 mm, eye height 34.37 mm, top margin 4.04 mm, chin margin 15.71 mm, 1225 dpi
      """)
  })
}

test "a crop follows a face that's off to one side" {
  at_the_shop(() => {
    (x, left) = each((1800, 331), (2001, 532), (2200, 731))  // Half the crop is 1468.5 px.
    run = sit_at(x, "us-visa")
    expect run.exit_code == 0
    expect run.stdout.starts_with("Crop 1: left {left}, top 1199, 2937 x 2937 px\n")
  })
}

test "a face that's too near one side needs more room on that side" {
  at_the_shop(() => {
    (x, side) = each((1000, "left"), (3000, "right"))
    run = sit_at(x, "us-visa")
    expect run.exit_code == 1
    expect run.stdout.starts_with(
      "Retake against the same background:\n  us-visa: leave more room on the {side}\n\n"
    )
  })
}

test "a retake is asked for, with every reason" {
  at_the_shop(() => {
    Peers.documents["center/uk-visa.json"] = `{"requires": {"chin_margin": {"min": "5 mm"}}}`
    run = run_command("--size 4000 3300 {face} --background white uk-visa us-visa")
    expect run.exit_code == 1
    expect run.stdout.starts_with("""
      Retake against a different background, light grey:
        uk-visa: the background must be light grey or cream; leave more room below the chin

      Retake against the same background:
        us-visa: leave more room below the chin
      """)
  })
}

test "no retake is asked for over the spelling of a color" {
  at_the_shop(() => {
    typed = each("offwhite", "OffWhite", "off\u{2011}white", "off\u{a0}white")
    run = run_command("--size 4000 6000 {face} --background {typed} us-visa")
    expect run.exit_code == 0 and run.stdout.starts_with("Crop 1:")
  })
}

test "a retake says when more room wouldn't help" {
  at_the_shop(() => {
    (requires, reason) = each(
      (`{"min_dpi": 2000}`, "the face has too few pixels for 2000 dpi\n"),
      (`{"top_margin": {"min": "14 mm"}}`, "no whole-pixel crop fits the head, eyes and margins"),
    )
    Peers.documents["center/us-visa.json"] = "\{\"requires\": {requires}}"
    run = sit("us-visa")
    expect run.exit_code == 1
    expect run.stdout.starts_with("Retake against the same background:\n  us-visa: {reason}")
  })
}

test "a small photograph that's also too tight is told both" {
  at_the_shop(() => {
    measured = "--size 400 330 --eyes 200 160 --crown 2 --chin 328"
    expect run_command("{measured} --background white schengen-visa").stdout.lines()[1]
      == "  schengen-visa: the face has too few pixels for 600 dpi; "
        + "leave more room above the head and below the chin"
  })
}

test "a level head isn't blamed when only whole pixels are in the way" {
  at_the_shop(() => {
    Peers.documents["general/visa.json"] = """
      \{"requires": \{
        "size": \{"width": "1.378 in", "height": "1.772 in"},
        "head": \{"min": "32 mm", "max": "36 mm"}
      }}
      """
    far_away = "--size 640 480 --eyes 320 220 --crown 200 --chin 244"
    arguments = each("--size 4000 6000 {face} visa", "{far_away} schengen-visa")
    reason = run_command("--background white {arguments}").stdout.lines()[1]
    expect reason.contains("more pixels on the face") and not reason.contains("head level")
  })
}

test "a contradiction shows both sources, and is cropped for both" {
  at_the_shop(() => {
    run = sit("india-passport us-visa")
    expect run.exit_code == 1
    expect run.stdout.contains("50.8 x 50.8 mm: india-passport (by the general rules), us-visa\n")
    expect run.stdout.contains("35 x 45 mm: india-passport (by the application center)\n")
    expect run.stdout.contains("""
      Rules for india-passport on 2027-03-01:
        CONTRADICTION on size. Ask the center which applies.
        general rules: size 50.8 x 50.8 mm, head 25.4 mm to 34.925 mm, eye height 28.575 mm to 34.925 mm, background white or off white
          inherits from us-visa
        application center: size 35 x 45 mm, head 80% to 85%, at least 600 dpi
          inherits from counter
          exception in india-passport from 2027-02-01 until 2027-12-31: new scanners
      """)
  })
}

test "a contradiction shows every requirement of both sources" {
  at_the_shop(() => {
    Peers.documents["general/visa.json"] = """
      \{"requires": \{
        "size": \{"width": "35 mm", "height": "4.5 cm"},
        "head": \{"min": "70%", "max": "1 3/8 in"},
        "eye_height": \{"min": "23 mm"},
        "top_margin": \{"max": "6 mm"},
        "chin_margin": \{"min": "5 mm", "max": "20.5%"},
        "backgrounds": ["white", "cream"],
        "min_dpi": 300
      }}
      """
    Peers.documents["center/visa.json"] = """
      \{"requires": \{
        "head": \{"max": "30 mm"},
        "eye_height": \{"min": "20 mm", "max": "31 mm"},
        "top_margin": \{"min": "7 mm"},
        "chin_margin": \{"max": "4 mm"},
        "backgrounds": ["blue"],
        "min_dpi": 600
      }}
      """
    run = sit("visa")
    expect run.exit_code == 1
    expect run.stdout.lines().last_items(4).join("\n") == """
      Rules for visa on 2027-03-01:
        CONTRADICTION on head, top margin, chin margin, background. Ask the center which applies.
        general rules: size 35 x 45 mm, head 70% to 34.925 mm, eye height at least 23 mm, top margin at most 6 mm, chin margin 5 mm to 20.5%, background white or cream, at least 300 dpi
        application center: head at most 30 mm, eye height 20 mm to 31 mm, top margin at least 7 mm, chin margin at most 4 mm, background blue, at least 600 dpi
      """
  })
}

test "a contradiction is shown even if one side can't be cropped for" {
  at_the_shop(() => {
    Peers.documents["center/us-visa.json"] = `{"requires": {"head": {"min": "6 cm"}}}`
    run = sit("us-visa")
    expect run.exit_code == 1 and run.stdout.contains("CONTRADICTION on head.")
    expect run.stdout.contains("head 25.4 mm to 34.925 mm")
    expect run.stdout.contains("application center: head at least 60 mm\n")
  })
}

test "a side isn't sent for a retake by a mix of limits that neither source states" {
  at_the_shop(() => {
    Peers.documents["general/visa.json"] = """
      \{"requires": \{
        "size": \{"width": "35 mm", "height": "45 mm"},
        "head": \{"min": "32 mm", "max": "36 mm"},
        "eye_height": \{"min": "23 mm", "max": "27 mm"},
        "top_margin": \{"min": "3 mm", "max": "5 mm"}
      }}
      """
    (requires, topics) = each(
      (`{"size": {"width": "2 in", "height": "2 in"}}`, "size, top margin"),
      (`{"head": {"min": "20 mm", "max": "25 mm"}}`, "head, top margin"),
    )
    Peers.documents["center/visa.json"] = "\{\"requires\": {requires}}"
    run = sit("visa")
    expect run.exit_code == 1 and not run.stdout.contains("Retake")
    expect run.stdout.contains(" mm: visa (by the general rules)\n")
    expect run.stdout.contains(" mm: visa (by the application center)\n")
    expect run.stdout.contains("CONTRADICTION on {topics}.")
  })
}

// 70.25% of 1 3/8 in falls between two nanometers.
test "sources that meet at one percentage agree, and a face that's exactly there is cropped" {
  at_the_shop(() => {
    Peers.documents["general/visa.json"] = """
      \{"requires": \{"size": \{"width": "1 3/8 in", "height": "1 3/8 in"}, "head": \{"max": "70.25%"}}}
      """
    Peers.documents["center/visa.json"] = `{"requires": {"head": {"min": "70.25%"}}}`
    measured = "--eyes 2000 2300 --crown 1500 --chin 3186"  // The head is 70.25% of 2400 px.
    run = run_command("--size 4000 6000 {measured} --background white visa")
    expect run.exit_code == 0
    expect run.stdout.starts_with("Crop 1: left 800, top 1143, 2400 x 2400 px\n")
  })
}

test "exceptions go by the day that the application is handed in" {
  at_the_shop(() => {
    expect sit("--on 2027-01-31 india-passport").exit_code == 0
    expect sit("--on 2027-01-31 india-passport@2027-02-01").exit_code == 1
    expect not sit("india-passport@2028-01-01").stdout.contains("exception")
  })
}

test "today is the shop's day, and not Greenwich's" {
  at_the_shop(() => {
    wait(10h)  // It's now 19:00 in Greenwich, and half past midnight in Delhi.
    run = run_command("TZ=IST-5:30 --size 4000 6000 {face} --background white us-visa")
    expect run.stdout.contains("Rules for us-visa on 2027-03-02:")
  })
}

test "an application with no rules doesn't hold up the others" {
  at_the_shop(() => {
    run = sit("mars-visa us-visa")
    expect run.exit_code == 3
    expect run.stdout.contains("Prints of 50.8 x 50.8 mm: us-visa\n")
    expect run.stdout.contains("No answer for mars-visa:\n  neither source lists it\n")
  })
}

test "rules that give nothing to crop by are shown, with the reason" {
  at_the_shop(() => {
    (requires, reason) = each(
      (`"head": {"min": "50 mm"}`, "neither source gives the size of the print"),
      (
        `"head": {"min": "50 mm"}, "size": {"width": "35 mm", "height": "45 mm"}`,
        "application center: no face could meet these measurements",
      ),
    )
    Peers.documents["center/visa.json"] = "\{\"requires\": \{{requires}}}"
    run = sit("visa")
    expect run.exit_code == 3 and run.stdout.starts_with("No answer for visa:\n  {reason}\n")
    expect run.stdout.ends_with("head at least 50 mm\n")
  })
}

test "there's no crop from half of the rules" {
  at_the_shop(() => {
    set_peer("center", :status(503))
    run = sit("us-visa")
    expect run.exit_code == 3 and not run.stdout.contains("Crop")
    expect run.stdout.contains("application center: couldn't get us-visa: the server answered 503")
  })
}

test "a rule that has moved is followed, still past any cache" {
  at_the_shop(() => {
    Peers.redirects["center/us-visa.json"] = "/counter.json"
    run = sit("us-visa")
    expect run.exit_code == 0 and run.stdout.ends_with("application center: at least 600 dpi\n")
  })
}

test "a server's words can't control the terminal" {
  at_the_shop(() => {
    Peers.documents["center/us-visa.json"] = `{"requires": {"backgrounds": ["\u001b[2Jred"]}}`
    run = sit("us-visa")
    expect run.stdout.contains("[2jred") and not run.stdout.contains("\u{1b}")
  })
}

test "a server's words can't forge a line" {
  at_the_shop(() => {
    Peers.documents["center/us-visa.json"] =
      `{"exceptions": [{"reason": "new\nCrop 2: left 0", "requires": {}}]}`
    run = sit("us-visa")
    expect run.stdout.contains("Crop 2: left 0") and not run.stdout.contains("\nCrop 2")
  })
}

test "measurements that make no sense are refused" {
  at_the_shop(() => {
    measurements = each(
      "--size 4000 3000 {face}",
      "--size 2000 6000 {face}",
      "--size 4000 1000001 {face}",
      "--size 4000 6000 --eyes 2000 1500 --crown 1500 --chin 3200",
      "--size 4000 6000 --eyes 2000 2300 --crown=-1 --chin 3200",
    )
    run = run_command("{measurements} --background white us-visa")
    expect run.exit_code == 2 and run.stdout == ""
  })
}

test "both servers have to be named" {
  scenarios.run(main, autostart: false, () => {
    run = sit("us-visa")
    expect run.exit_code == 2 and run.stderr.contains("RULES_URL")
  })
}

// ## Saved rules

test "saved rules carry the date of their last check, until they're rechecked" {
  at_the_shop(() => {
    _ = sit("schengen-visa")
    wait(24h)
    fresh = sit("schengen-visa")
    expect not fresh.stdout.contains("saved")

    wait(48h)
    set_peer("center", each(:status(500), :status(403), :drop, :down, :stall))
    run = sit("schengen-visa")
    expect run.exit_code == 0 and run.stderr == ""
    expect run.stdout.lines()[0] == fresh.stdout.lines()[0]
    expect run.stdout.contains("35 x 45 mm: schengen-visa (rules saved on 2027-03-02)\n")
    expect run.stdout.contains("NOT RECHECKED: schengen-visa as saved on 2027-03-02")
    expect run.stdout.contains("NOT RECHECKED: counter as saved on 2027-03-02")

    set_peer("center", :ok)
    expect not sit("schengen-visa").stdout.contains("saved")
  })
}

test "a saved rule's date is the day of its check, and not the day of handing in" {
  at_the_shop(() => {
    _ = sit(each("--on 2027-06-01 us-visa", "--on 2026-06-01 us-visa", "us-visa@2027-06-01"))
    wait(48h)
    set_peer(each("general", "center"), :drop)
    run = sit("--on 2027-07-01 us-visa")
    expect run.stdout.contains("50.8 x 50.8 mm: us-visa (rules saved on 2027-03-01)\n")
    expect run.stdout.contains("NOT RECHECKED: us-visa as saved on 2027-03-01")
  })
}

test "retakes, contradictions and refusals carry the date too" {
  at_the_shop(() => {
    Peers.documents["center/orphan.json"] = `{"inherits": "gone"}`
    _ = sit("uk-visa india-passport orphan")
    wait(24h)
    set_peer("center", :drop)
    printed = sit("uk-visa india-passport orphan").stdout
    note = "(rules saved on 2027-03-01)"
    expect printed.contains("  uk-visa {note}: the background must be")
    expect printed.contains("india-passport (by the general rules) {note}\n")
    expect printed.contains("india-passport (by the application center) {note}\n")
    expect printed.contains("orphan inherits from gone, which isn't listed {note}\n")
  })
}

test "an application that saved rules turn away is marked with their date" {
  at_the_shop(() => {
    _ = sit("mars-visa")
    wait(24h)
    Peers.documents["center/mars-visa.json"] = Peers.documents["general/us-visa.json"]
    set_peer("center", :drop)
    expect sit("mars-visa").stdout.starts_with(
      "No answer for mars-visa (rules saved on 2027-03-01):\n  neither source lists it\n"
    )
  })
}

test "a slow server is waited for, and a silent one for only two tries of 5 s" {
  at_the_shop(() => {
    set_peer("center", :slow(4500ms))
    slow = sit("us-visa")
    expect slow.exit_code == 0 and not slow.stdout.contains("saved")

    set_peer("center", :stall)
    started = Clock.now()
    expect sit("us-visa").stdout.contains("us-visa (rules saved on 2027-03-01)")
    expect Clock.now() - started <= 12s
  })
}

test "a saved copy that's damaged isn't used" {
  at_the_shop(() => {
    _ = sit("us-visa")
    key = codec.hex(sha256.sha256(peer_address("center"))[..16])
    write_file("state/sitting/{key}/us-visa.json", each("", `{"listing": "not_listed"}`))
    set_peer("center", :drop)
    run = sit("us-visa")
    expect run.exit_code == 3 and not run.stdout.contains("Crop")
    expect run.stdout.contains("the saved copy can't be read")
  })
}

test "an application carries the date of its oldest saved rule" {
  at_the_shop(() => {
    _ = sit("japan-visa")
    wait(24h)
    _ = sit("uk-visa")  // This rechecks icao, which both inherit from.
    set_peer("general", :drop)
    run = sit("japan-visa")
    expect run.stdout.contains("japan-visa (rules saved on 2027-03-01)\n")
    expect run.stdout.contains("icao as saved on 2027-03-02")
  })
}

test "a rule that can't be read doesn't replace the saved one" {
  at_the_shop(() => {
    _ = sit("japan-visa")
    Peers.documents["general/icao.json"] = `{"requires": {"glasses": false}}`
    for _ in 0..2 {
      wait(24h)
      run = sit("japan-visa")
      expect run.stdout.contains("icao as saved on 2027-03-01 (the rule can't be read")
      expect run.stdout.contains("glasses")
    }
  })
}

test "a withdrawn rule doesn't come back in an outage" {
  at_the_shop(() => {
    expect sit("india-passport").exit_code == 1
    _ = Peers.documents.swap_remove("center/india-passport.json")
    Peers.missing_status = each(404, 410)
    withdrawn = sit("india-passport")
    expect withdrawn.exit_code == 0 and not withdrawn.stdout.contains("saved")
    expect withdrawn.stdout.ends_with("application center: not listed\n")

    set_peer("center", :drop)
    run = sit("india-passport")
    expect run.exit_code == 0
    expect run.stdout.contains(
      "not listed\n    NOT RECHECKED: india-passport as saved on 2027-03-01"
    )
  })
}

test "a saved rule's exceptions still begin on time" {
  at_the_shop(() => {
    expect sit("--on 2027-01-31 india-passport").exit_code == 0
    set_peer("center", :drop)
    expect sit("india-passport").stdout.contains("(by the application center) (rules saved on")
  })
}

test "one center's saved rules aren't used for another" {
  at_the_shop(() => {
    _ = sit("schengen-visa")
    other = peer_address("other")
    set_peer("other", :drop)
    run = run_command("CENTER_URL={other} --size 4000 6000 {face} --background white schengen-visa")
    expect run.exit_code == 3 and run.stdout.contains("there's no saved copy")
  })
}

test "rules that can't be saved are still used" {
  at_the_shop(() => {
    write_file("state", "This is in the folder's way.")
    run = sit("us-visa")
    expect run.exit_code == 0 and run.stderr.contains("couldn't save the rule us-visa")
  })
}

// Yesterday's rules for schengen-visa are saved, and the center has changed them since.
fn after_a_change(story: fn()) {
  at_the_shop(() => {
    _ = sit("schengen-visa")
    wait(24h)
    Peers.documents["center/counter.json"] = `{"requires": {"min_dpi": 700}}`
    story()
  })
}

fn expect_current_or_dated(run: CommandResult) {
  expect run.stdout.contains("at least 700 dpi")
    != run.stdout.contains("counter as saved on 2027-03-01")
}

test "whatever fails, old rules are never shown without their date" {
  after_a_change(() => {
    run = simulate(() => sit("schengen-visa"))
    if run.exit_code == 0 { expect_current_or_dated(run) }

    set_peer("general", :status(500))
    set_peer("center", :status(500))
    offline = sit("schengen-visa")
    expect offline.exit_code == 0
    expect_current_or_dated(offline)
  })
}

test "two counters can work at once" {
  after_a_change(() => {
    set_peer("center", :flaky(30))
    for run in simulate(only: [], () => tasks.map_index(2, _ => sit("schengen-visa"))) {
      expect run.exit_code == 0 and run.stderr == ""
      expect_current_or_dated(run)
    }
  })
}
