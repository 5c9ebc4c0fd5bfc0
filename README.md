# One Sitting, Several Visas
`sitting` takes the measurements of one photograph and a list of passport and visa applications. It fetches each application's photo rules from a general rules server and an application center's server, and prints the crops, which applications can share prints, and which need another photograph.

## Running it
`stet build` writes the program to tmp/main. demo/ has rules to try it on, which are made up and not for real applications.

    python3 -m http.server 8123 --bind 127.0.0.1 --directory demo 2> /dev/null &
    sleep 1
    export RULES_URL=http://127.0.0.1:8123/general CENTER_URL=http://127.0.0.1:8123/center
    tmp/main --size 4000 6000 --eyes 2000 2300 --crown 1500 --chin 3200 --background white \
      schengen-visa japan-visa us-visa kenya-visa uk-visa india-passport@2027-03-15

It prints this, and then what each source says of each application:

    Crop 1: left 1135, top 1302, 1729 x 2223 px
      Prints of 35 x 45 mm: schengen-visa, japan-visa
        head 34.41 mm, eye height 24.8 mm, top margin 4.01 mm, chin margin 6.58 mm, 1254 dpi

    Crop 2: left 1195, top 1315, 1610 x 2070 px
      Prints of 35 x 45 mm: india-passport@2027-03-15 (by the application center)
        head 36.96 mm, eye height 23.59 mm, top margin 4.02 mm, chin margin 4.02 mm, 1168 dpi

    Crop 3: left 673, top 1305, 2653 x 2653 px
      Prints of 50.8 x 50.8 mm: us-visa, india-passport@2027-03-15 (by the general rules)
        head 32.55 mm, eye height 31.75 mm, top margin 3.73 mm, chin margin 14.51 mm, 1326 dpi
      Prints of 55 x 55 mm: kenya-visa
        head 35.24 mm, eye height 34.37 mm, top margin 4.04 mm, chin margin 15.71 mm, 1225 dpi

    Retake against a different background, light grey:
      uk-visa: the background must be light grey or cream

Positions are in pixels from the top left corner, and `--eyes` is the point midway between the eyes. The rules are those in force today, on the day of `--on DATE`, or on an application's own day, after `@`.

If the sources contradict each other, both are shown, and the application is planned once for each. Rules are saved in `$XDG_STATE_HOME/sitting` or `~/.local/state/sitting`. If one can't be rechecked, the saved one is used, and the application is marked `(rules saved on DATE)`.

| Exit code | Meaning |
|-|-|
| 0 | Every application has a crop, perhaps by saved rules |
| 1 | There's a retake or a contradiction |
| 2 | An argument or a setting is wrong |
| 3 | Some application has no usable rules |
| 4 | The output couldn't be written |

## What the servers publish
Each answers `GET /NAME.json` below its URL, or 404 if it doesn't list that name. Every field is optional, except both sides of a `size` and an exception's `requires`.

    {
      "inherits": "icao",
      "requires": {
        "size": {"width": "35 mm", "height": "4.5 cm"},
        "head": {"min": "70%", "max": "1 3/8 in"},
        "eye_height": {"min": "23 mm"},
        "top_margin": {"min": "2 mm", "max": "6 mm"},
        "chin_margin": {"min": "5 mm"},
        "backgrounds": ["white", "light grey"],
        "min_dpi": 600
      },
      "exceptions": [
        {"from": "2027-02-01", "until": "2027-12-31", "reason": "new scanners",
         "requires": {"backgrounds": ["white"]}}
      ]
    }

`head` is from chin to crown, `top_margin` is above the crown, and `eye_height` and `chin_margin` are from the bottom edge. A percentage is of the print's height. `inherits` names a rule on the same server.

## What's proved, and what's tested
These are proved, for every photograph and every set of requirements:
- Each crop in the plan is in whole pixels, lies inside the photograph and has exactly the shape of its prints. It meets the head size, eye height, margins, resolution and background in the combined requirements of every application that it's planned for.
- A retake is planned only if the background is wrong, or no centered, whole-pixel crop would meet the combined requirements.
- Where the sources are found to agree, the combined requirements are at least as strict as each source's. Each side of a contradiction is at least as strict as its own source.
- Looking up a rule gives it as current only if it has just been fetched.

These are only tested: reading units, inheritance and exceptions; passing each application's rules, and the dates of saved ones, from one stage to the next; that combined requirements are no stricter than they need be; that no application is left out, and the groups are the fewest; the reasons for a retake; and all of the printed text, including both sides of a contradiction and the dates of saved rules. Saving is tested against failing servers and disks, kills, and two runs at once. test/built.py checks the built program's printed crops with exact fractions.
