# Three Tugs and a Tide

A terminal game. You run a shallow port for a year, with three tugs and a dredger. Deep ships need high water, tall ones need extra tugs in a crosswind, and whatever you dredge silts up again. The pilot books every passage, and only brings in a ship that he can get out again. You decide where to dig, where the tugs wait, and who goes first.

    stet build -o tmp/tugs
    tmp/tugs              # resume your game, or start one if there's none
    tmp/tugs --new        # a new year of ships and weather
    tmp/tugs --seed 7     # the same year each time
    tmp/tugs --game FILE  # keep the game in FILE, and not in ~/.three-tugs

It needs a window of at least 80 by 24, and looks best with 256 colors.

## Playing
| Key | What it does |
|-|-|
| Tab | switches between the lists of ships, channels and tugs |
| ↑ ↓ | picks a row |
| ← → | changes a ship's priority, a channel's dredging order, or a tug's station |
| Enter | moves a dredging order to the head of the queue |
| x | turns the selected ship away, for a fifth of her dues |
| p | changes the pilot's policy for ships of equal priority |
| t | shows the tide table for the next 16 days, for any depth and berth |
| r | shows the monthly reports, with the delays from mud, berths and busy tugs |
| b | on a report, goes back to play that month again |
| s | saves |
| Space, 1 to 4 | pause, and speed |
| ?, q | help, and save and quit |

Beside each ship, the tide chart has a column for each coming hour: `░` enough water, `·` only mud is in the way, `w` too much wind, `>` coming in, `═` at her berth, `<` sailing, and `x` gives up. Her status is red if the pilot can't find her a way in, or a way out, and the line below the list says which.

A ship pays her dues when she has sailed. You pay her for each hour that she waits, and after two days at anchor she leaves. You also pay for dredging, for tugs' runs to and from their jobs, and for upkeep. End two months running in debt and you're dismissed. Last the year, and your purse earns you a title, from Mudlark up to Admiral of the Tides at $700,000.

A ship that's on her way in, or at her berth, always has a way out. If a new plan would leave one without, all such ships hold the passages out that they had, and each then looks for an earlier one. A change of station that would leave one without is refused.

You can turn away a ship that's still expected or at anchor, unless a tug has already set off for her. `x` asks first, and you pay the fee at once, even in debt. She never pays her dues, you stop paying for her wait, and the pilot gives her berth and tugs to others. The report counts her apart from the ships that gave up.

## Saving, and playing a month again
The game is saved when you press `s`, at each month's end, and when you quit, even by Ctrl-C, SIGTERM or closing the window. If a save fails, the screen says why, and the last good one is still there. A game resumes paused, which takes a few seconds late in the year. `--new` and `--seed` ask before they replace it.

After SIGTERM, SIGINT, SIGHUP or SIGQUIT, it waits up to 30 seconds for the save, and then exits by that signal. If that's not enough, it prints "can't save: the disk took too long".

A file that isn't a good save, or that another copy is playing, is refused and left as it is, even with `--new`. To start afresh then, remove it or name another. The empty FILE.lock beside it is how copies keep out of each other's way.

If something else changes the file while you play, each save fails with "something else has changed the file", and leaves it as it is. Move it away, and the next save works. A change that's made during a save may be missed.

On any report, `b` takes you back to 00:00 on the 1st of that month, even after a dismissal. The same ships and winds follow, and the books and orders from then on are gone. Your last report counts how often you went back, and your title doesn't depend on it.

## What's proved
A passage is a ship's way in or out. It has *begun* once she or one of her tugs has set off. Where a rule says that something never changes, going back to a month's start is the one exception.

**Water**
- At every minute of every booked passage, the predicted depth where the ship will be is at least what she needs.
- The pilot's check of depth passes every passage that has that much water. He may still keep her at anchor, as when mud would leave her no way out.
- No dredging or other order ever makes any place shallower, and mud never makes one deeper.

**Tugs and berths**
- At every minute of every booked passage, as many tugs are booked to be alongside as the ship needs: her own for the half hour nearest her berth, and one or two more if she's tall and that minute's crosswind calls for them. The forecast never changes.
- A tug is booked for the whole run from her station to the ship and home again, and is alongside only while the ship is under way. A new booking starts from the station that she was last sent to.
- No tug is booked for two ships in the same minute, or for any ship while she's changing station. A ship's tugs are all home from her passage in before any sets off for her passage out.
- No berth is booked for two ships in the same minute, and two ships for one berth are never in port together, from starting in to starting out.
- No ship is booked in twice at once, or booked to sail before her cargo is done.

**A way out**
- A ship that's booked in is always booked out too, whatever you order and whenever the pilot plans.
- Until her passage in has begun, that's within three days of when her cargo will be done. After that, a new plan may put her off for longer.

**Passages that have begun**
- Whatever you order, a passage that has begun stays booked just as it was, until the ship has stopped and her tugs are home. None is booked to begin in the past.
- The pilot doesn't drop a ship that's at her berth when he rebooks, or when he clears out old bookings. He only clears one out once its berth and tugs have been free for 105 minutes, which is a tug's longest run.

**Delays and money**
- When the pilot's check finds too little water, it names the tide if there'd be too little even over bare rock, and otherwise mud. With enough water, it names the wind exactly when three tugs wouldn't do.
- Ten minutes of waiting are blamed on what the pilot found in the ship's way, or else on what stopped her less than 13 hours before. Entering them in the books adds ten minutes to that cause, and to no other.
- Each month opens with the starting purse, plus all the dues on the books, less all the costs. Each entry changes the purse by just its own amount, and a closed month never changes.
- A month's five kinds of cost add up to its costs, and the minutes of its five kinds of delay to its whole delay. The report rounds those to hours.

**Turning a ship away**
- A ship that's turned away is never listed or booked again, and can't be turned away twice.
- Turning her away takes a fifth of her dues from the purse, and enters it as a fee. No other order pays such a fee, and nor does the passing of time.

**Going back, and saved games**
- Going back puts the clock at the month's first minute, and keeps just the closed months and the orders from before it. It adds one to the count of months played again, which never falls.
- A save that's accepted gives a game with exactly its seed, minute and count. It has the same orders too, except that it may lack changes of station. It holds no bookings, depths or money, so all of the rules above hold for that game, however the file was made.
- Opening a game's file does no more than read it and take its lock. Saving only ever replaces a file whole, and doesn't count as done unless that worked.
- Each save reads the file first, and only goes ahead if it's missing or holds what this copy has noted as its own.

## Where the proofs stop
All of these are only tested:
- **The world.** The proofs take as given the tide, the rate of silting, the routes, the distances that tugs run, how much of a wind blows across a channel, and the prices of waiting, fuel and dredging.
- **The screen and the keys.** The proofs are about the bookings and the books. They don't say that the map, the charts and the report show those rightly, or that a key gives the right order for the selected row.
- **That the pilot books what he could.** One who booked nothing would keep every rule about bookings. It isn't proved that he finds the earliest passage, or finds a way out whenever there is one. Nor is it that he only refuses a change of station when he has to.
- **That the report blames the right thing.** It isn't proved that the pilot names a berth or tugs only when they're in the way, or the right cause for a ship with no way out. Nor is it that his finding reaches her row and the report, with the right channel or berth.
- **That the right entries are made,** for each wait, sailing, tug's run and hour of dredging. That includes making none for a ship after you've turned her away.
- **The rest of turning away:** that you can do it to any ship whose passage in hasn't begun, and that the ships after her come as they would have.
- **That you get your game back.** It isn't proved that a resumed game goes on exactly as it would have, or that going back restores the rest of the harbor. It's only tested that a change of station is left out just when it's refused, as one from an earlier version may be. Each resume does check the books, bookings, ships and depths against a checksum of those that were saved.
- **The rest of saving:** when a save is made, that a signal waits for it, that it puts your latest game in the right file, that a good save reads back and a bad file is refused, that two copies keep apart, and that a copy notes as its own just what it found or last wrote.

Nor is it proved that the game never hits an internal error. The numbers' ranges, and that the pilot has a reason for every ten minutes that a ship waits, are checked as it runs.

## What's only tested
A lookout in the tests watches harbors minute by minute, through gales, neaps and orders given at random. He checks depths, tugs, berths, ways out, delays and who can be turned away against what he sees.
- For every ten minutes that a ship waits, he gets a second opinion from a slow model of the rules in NOTES.md. It has to find something in her way, and the same thing as the pilot. Her row and the books may only blame what it has found in the last 13 hours. The model shares the pilot's ranking of ships, which has tests of its own.
- The same model works out every plan's departures, with their tugs, and which changes of station have to be refused. The pilot has to agree.
- A purser keeps his own books from what the lookout sees, and compares the dues, each cost and the purse every ten minutes.

Every cell of the tide table, and of the chart of a ship that isn't booked, is compared with the passages that could start in it, for ships, times and winds drawn at random. A tall ship is run twice, with the pilot planning at different times, and her wait has to be charged alike. Other tests check that blame isn't dropped early, read the screens, and play whole years to check that good judgment pays.

Games with random orders are resumed and taken back, and compared with ones that never stopped. A save is cut short at each length, has each byte changed, and meets a disk error or a power cut at each step. Saves are mixed at random with other changes to the file. The real program is played on a simulated machine through kills, signals and a disk that's full, slow or never answers. test/frozen.py signals the built program on a terminal that takes no output. test/march.stet times a resume on 30 March with over a thousand orders, which takes a few seconds.

## The code
| In src/ | What it has |
|-|-|
| calendar, tide, weather, fairway, seabed, ships | the world |
| passage | the water and the tugs that a passage needs |
| diary | the bookings, the seabed, weather and tugs that they're for, and the claims about them |
| pilot, priority | the search for passages, and its order |
| tugs, dredger, call, ledger | the harbor's boats, each ship's wait, and the books |
| harbor | all of those, a minute at a time |
| game, history | the harbor with its orders and month starts, and playing those orders again |
| save, save_file, saver | a save's bytes, its file and lock, and writing it in the background |
| app, pace, view, screen/, main | the interface |
| lookout, second_opinion, purser (.tests) | the tests' own view of a running harbor |

A game is saved as its seed and orders. So any change to how the harbor plays has to raise `this_edition` in save.stet, which refuses the games that were saved before it. A new kind of order needn't, so long as the games without it keep their checksum in history.stet. Nor need a rule that saved games are meant to go on under, since the checksum refuses those whose past it changes.
