# One Sitting, Several Visas
`sitting` takes the measurements of one photograph and a list of passport and visa applications. It fetches each application's photo rules from a general rules server and an application center's server, and prints the crops, which applications can share prints, and which need another photograph.

## Running it
`stet build` writes the program to tmp/main. demo/ has rules to try it on, which are made up and not for real applications.

    python3 -m http.server 8123 --bind 127.0.0.1 --directory demo 2> /dev/null &
    sleep 1
    export RULES_URL=http://127.0.0.1:8123/general CENTER_URL=http://127.0.0.1:8123/center
    tmp/main --size 4000 6000 --eyes 2000 2300 --crown 1500 --chin 3200 --background white \
      schengen-visa japan-visa us-visa kenya-visa uk-visa india-passport@2027-03-15

It prints this, and then what each source says of each application:

    Crop 1: left 1135, top 1302, 1729 x 2223 px
      Prints of 35 x 45 mm: schengen-visa, japan-visa
        head 34.41 mm, eye height 24.8 mm, top margin 4.01 mm, chin margin 6.58 mm, 1254 dpi

    Crop 2: left 1195, top 1315, 1610 x 2070 px
      Prints of 35 x 45 mm: india-passport@2027-03-15 (by the application center)
        head 36.96 mm, eye height 23.59 mm, top margin 4.02 mm, chin margin 4.02 mm, 1168 dpi

    Crop 3: left 673, top 1305, 2653 x 2653 px
      Prints of 50.8 x 50.8 mm: us-visa, india-passport@2027-03-15 (by the general rules)
        head 32.55 mm, eye height 31.75 mm, top margin 3.73 mm, chin margin 14.51 mm, 1326 dpi
      Prints of 55 x 55 mm: kenya-visa
        head 35.24 mm, eye height 34.37 mm, top margin 4.04 mm, chin margin 15.71 mm, 1225 dpi

    Retake against a different background, light grey:
      uk-visa: the background must be light grey or cream

Positions are in pixels from the top left corner, and `--eyes` is the point midway between the eyes. The rules are those in force today, on the day of `--on DATE`, or on an application's own day, after `@`.

If the sources contradict each other, both are shown, and the application is planned once for each. Rules are saved in `$XDG_STATE_HOME/sitting` or `~/.local/state/sitting`. If one can't be rechecked, the saved one is used, and the application is marked `(rules saved on DATE)`.

| Exit code | Meaning |
|-|-|
| 0 | Every application has a crop, perhaps by saved rules |
| 1 | There's a retake or a contradiction |
| 2 | An argument or a setting is wrong |
| 3 | Some application has no usable rules |
| 4 | The output couldn't be written |

## What the servers publish
Each answers `GET /NAME.json` below its URL, or 404 if it doesn't list that name. Every field is optional, except both sides of a `size` and an exception's `requires`.

    {
      "inherits": "icao",
      "requires": {
        "size": {"width": "35 mm", "height": "4.5 cm"},
        "head": {"min": "70%", "max": "1 3/8 in"},
        "eye_height": {"min": "23 mm"},
        "top_margin": {"min": "2 mm", "max": "6 mm"},
        "chin_margin": {"min": "5 mm"},
        "backgrounds": ["white", "light grey"],
        "min_dpi": 600
      },
      "exceptions": [
        {"from": "2027-02-01", "until": "2027-12-31", "reason": "new scanners",
         "requires": {"backgrounds": ["white"]}}
      ]
    }

`head` is from chin to crown, `top_margin` is above the crown, and `eye_height` and `chin_margin` are from the bottom edge. A percentage is of the print's height. `inherits` names a rule on the same server.

## What's proved, and what's tested
The proofs begin at each source's requirements for the day, with its limits in the lengths and percentages that it states. They end at the plan, before it's put into words. They hold for every photograph and all requirements, in every run that doesn't crash.

**Crops and retakes**
- Each crop is in whole pixels, lies inside the photograph, is centered on the eyes and has exactly the shape of its prints.
- Where an application's sources agree, its crop meets the size, head size, eye height, margins, resolution and background of both. If any centered, whole-pixel crop would do that, the application gets a crop and no retake.
- Every application is either found to have no answer or makes an order for prints, with one for each side of a contradiction. Every order that's given to the planner is in the plan once, as a crop or as a retake.
- A retake's background suits all of its applications.

**Contradictions**
- If a size is given, the sources are found to agree exactly when some size, background and position of a face would meet both.
- A contradiction has a side for each source that some face could meet. A side's crop meets all that its own source requires.
- A side also keeps some of what the other source requires, so it may get a retake for more room, more pixels or another background though its own source would accept the photograph. But what it keeps never rules out a pose that its own source accepts. Which requirements it keeps, and which topics are named, is only tested.
- An answer always rests on both sources, though one that doesn't list the application requires nothing. If both sources' rules could be had, there's no answer only if neither gives a size, or no face could meet one of them.

**Saved rules**
- Looking up a rule gives it as current only if it has just been fetched, which may be from a cache that ignores `no-cache`. Only what was just fetched is saved, under the day that the run takes for today and never the day of handing in.
- A saved rule that's used keeps the date that it was loaded with, and an application's chain of rules has the date of each saved rule in it. Reading the clock, the saved files and printing those dates are only tested.

**Checked on every run:** the search proposes groups, and each group's crop or background is then worked out afresh. If it had none, the program would crash and print no answer.

**Only tested:**
- the requests and the meaning of each status, reading rules and units, which names are the same color, inheritance and exceptions
- collecting the orders for the planner, and that the groups are the fewest
- the reasons for a retake, and the exit code
- all of the printed text. What a source requires has to read back from its line in the report
- saving, against failing servers and disks, kills, and two runs at once

test/built.py runs the built program on random rules with inheritance, exceptions, backgrounds, resolutions and contradictions. It checks the printed crops, that each retake was needed, the topics of each contradiction and the exit code against test/model.py, a plain version in exact fractions. It then repeats the run with one source down, and checks that the answer is the same, with a date on each part.
