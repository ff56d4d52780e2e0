# Three Tugs and a Tide

A terminal game. You run a shallow port for a year, with three tugs and a dredger. Deep ships need high water, tall ones need extra tugs in a crosswind, and whatever you dredge silts up again. The pilot books every passage. You decide where to dig, where the tugs wait, and who goes first.

    stet build -o tmp/tugs
    tmp/tugs              # a new year of ships and weather
    tmp/tugs --seed 7     # the same year each time

It needs a window of at least 80 by 24, and looks best with 256 colors.

## Playing
| Key | What it does |
|-|-|
| Tab | switches between the lists of ships, channels and tugs |
| ↑ ↓ | picks a row |
| ← → | changes a ship's priority, a channel's dredging order, or a tug's station |
| Enter | moves a dredging order to the head of the queue |
| p | changes the pilot's policy for ships of equal priority |
| t | shows the tide table for the next 16 days, for any depth and berth |
| r | shows the monthly reports, with the delays from mud, berths and busy tugs |
| Space, 1 to 4 | pause, and speed |
| ?, q | help, and quit |

Beside each ship, the tide chart has a column for each coming hour: `░` enough water, `·` only mud is in the way, `w` too much wind, `>` coming in, `═` at her berth, `<` sailing, and `x` gives up. Her status is red if the pilot can't find her a way in, or a way out.

A ship pays her dues when she has sailed. You pay her for each hour that she waits, and after two days at anchor she leaves. You also pay for dredging, for tugs' runs to and from their jobs, and for upkeep. End two months running in debt and you're dismissed. Last the year, and your purse earns you a title, from Mudlark up to Admiral of the Tides at $700,000.

## What's proved
- At every minute of every booked passage, the predicted depth where the ship will be is at least what she needs. The pilot never turns a passage down for depth if it has that.
- No tug is booked for two ships in the same minute, counting her run out and home.
- No berth is booked for two ships in the same minute, and two ships for one berth are never in port together, from starting in to starting out.
- When the pilot withdraws bookings to plan afresh, he keeps every one that has begun.
- Dredging never makes any place shallower, and mud never makes one deeper.
- When the cause of a ship's ten minutes of waiting is chosen, it's either what the pilot found in her way then, or the cause that she had already, if that's on record as having stopped her less than 13 hours before. Finding what's in her way, and carrying the cause to the report and her row, are only tested.

## What's only tested
The proofs take the tide, the rate of silting, the routes and the tugs' running times as given, and those are tested. So is everything else: that the pilot does find the earliest passage, that each ship has the tugs she needs, the rest of how delays get their causes, the money and the screens. A lookout in the tests watches harbors minute by minute while orders are given at random, and checks depths, tugs, berths and delays against what he sees. He also checks each ship's row and the books against what the pilot says has stopped her in the last 13 hours. Other tests play whole years, to check that good judgment pays.

## The code
| In src/ | What it has |
|-|-|
| calendar, tide, weather, fairway, seabed, ships | the world |
| passage | the water and the tugs that a passage needs |
| diary | the bookings, and the claims about them |
| pilot, priority | the search for passages, and its order |
| tugs, dredger, call, ledger | the harbor's boats, each ship's wait, and the books |
| harbor | all of those, a minute at a time |
| app, view, screen/, main | the interface |
