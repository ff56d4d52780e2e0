# Three Tugs and a Tide

This is a terminal game in which you run a shallow port for a year, with three tugs and a dredger. Your aim is to end the year with as much money as you can, by getting ships in and out before they tire of waiting.

Deep ships need high water, tall ones need extra tugs in a crosswind, and whatever you dredge silts up again. The harbor pilot books every passage for you, and only brings in a ship that he can get out again. You decide where to dig, where the tugs wait, and who goes first.

## A first game
The game needs a window of at least 80 by 24, and looks best with 256 colors. Build it, and start a game in a file of its own:

    stet build -o tmp/tugs
    tmp/tugs --seed 7 --game tmp/first-game

1. It opens on its help, which says "THREE TUGS AND A TIDE" and "seed 7". Press Enter to see the harbor, and then `4` for the top speed.
2. Watch April go by, which takes about 50 seconds. The clock stops at the month's report, which says "90 ships sailed. 21 gave up". Mud kept ships waiting for 1,204 h, and the closing purse is $140,866.
3. Press `b` and then `y` to play that month again. The top line says "1 Apr 00:00 paused".
4. Press ↓ three times to select Dunlin. The line below the list says "No way out! She gives up 3 Apr 04:50." Mud would keep her from sailing, so the pilot won't bring her in.
5. Press Tab for the list of channels, ↓ three times for Long Reach, and → to have it dredged. Its row says "7.0m #1", which is the depth that you've ordered and its place in the dredger's queue.
6. Press `4`, and wait for the report. This time it says "92 ships sailed. 19 gave up", and the closing purse is $144,599.
7. Press `q` and then `y` to save and quit.

This command resumes that game, and the top line then says "1 May 00:00 paused":

    tmp/tugs --game tmp/first-game

## Playing
With no options, `tmp/tugs` resumes the game in ~/.three-tugs, or starts one if there's none. `--new` starts a new year of ships and weather, and `--seed N` starts the year that has that number, which is the same each time. `--game FILE` keeps the game in another file.

| Press | To |
|-|-|
| Tab, Shift-Tab | switch between the lists of ships, channels and tugs |
| ↑ ↓ | pick a row |
| ← → | change a ship's priority, a channel's dredging order, or a tug's station |
| Enter | move a dredging order to the head of the queue |
| x | turn the selected ship away, for a fifth of her dues |
| p | change the pilot's policy for ships of equal priority |
| t | see the tide table for the next 16 days, for any depth and berth |
| r | see the monthly reports, with the delays from mud, berths and busy tugs |
| b | play a month again, from its report |
| Space | pause, or play on |
| 1 to 4 | set the speed |
| s | save |
| ? | see the help |
| q | save and quit |

A ship pays her dues when she has sailed. You pay her for each hour that she waits, and after two days at anchor she leaves. You also pay for dredging, for tugs' runs to and from their jobs, and for upkeep. If you end two months running in debt, you're dismissed. If you last the year, your purse earns you a title, from Mudlark up to Admiral of the Tides at $700,000.

Beside each ship, the tide chart has a column for each coming hour.

| Mark | In that hour |
|-|-|
| `░` | She has enough water. |
| `·` | Only mud is in her way. |
| `w` | There's too much wind. |
| `>` | She's coming in. |
| `═` | She's at her berth. |
| `<` | She's sailing. |
| `x` | She has given up. |

A ship's status is red if the pilot can't find her a way in, or a way out, and the line below the list says which. Once she's on her way in, she always has a way out. A change of station that would leave her without one is refused.

You can turn away a ship that's still expected or at anchor, unless a tug has already set off for her. `x` asks first, and you pay the fee at once, even in debt. She never pays her dues, you stop paying for her wait, and the pilot gives her berth and tugs to others. Later ships come as they would have. The report counts her apart from the ships that gave up.

## Saving, and playing a month again
The game is saved when you press `s`, at each month's end, and when you quit, even by Ctrl-C, SIGTERM or closing the window. If a save fails, the screen says why, and the last good one is still there. A game resumes paused, which takes a few seconds late in the year. `--new` and `--seed` ask before they replace it.

After SIGTERM, SIGINT, SIGHUP or SIGQUIT, it waits up to 30 seconds for the save, and then exits by that signal. If that's not enough, it prints "can't save: the disk took too long".

A file that isn't a good save, or that another copy is playing, is refused and left as it is, even with `--new`. To start afresh then, remove it or name another. The empty FILE.lock beside it is how copies keep out of each other's way.

If something else changes the file while you play, each save fails with "something else has changed the file", and leaves it as it is. Move it away, and the next save works. A change that's made during a save may be missed.

On any report, `b` takes you back to 00:00 on the 1st of that month, even after a dismissal. The same ships and winds follow, and the books and orders from then on are gone. Your last report counts how often you went back, and your title doesn't depend on it.

## What's proved
Stet's prover checks these rules for every game that could be played. A passage is a ship's way in or out. It has *begun* once she or one of her tugs has set off. Where a rule says that something never changes, going back to a month's start is the one exception.

**Water**
- At every minute of every booked passage, the predicted depth where the ship will be is at least what she needs.
- The pilot's check of depth passes every passage that has that much water. He may still keep her at anchor, as when mud would leave her no way out.
- No dredging or other order ever makes any place shallower, and mud never makes one deeper.

**Tugs and berths**
- At every minute of every booked passage, as many tugs are booked to be alongside as the ship needs: her own for the half hour nearest her berth, and one or two more if she's tall and that minute's crosswind calls for them. The forecast never changes.
- A tug is booked for the whole run from her station to the ship and home again, and is alongside only while the ship is under way. A new booking starts from the station that she was last sent to.
- No tug is booked for two ships in the same minute, or for any ship while she's changing station. A ship's tugs are all home from her passage in before any sets off for her passage out.
- No berth is booked for two ships in the same minute, and two ships for one berth are never in port together, from starting in to starting out.
- No ship is booked in twice at once, or booked to sail before her cargo is done.

**A way out**
- A ship that's booked in is always booked out too, whatever you order and whenever the pilot plans.
- Until her passage in has begun, that's within three days of when her cargo will be done. After that, a new plan may put her off for longer.

**Passages that have begun**
- Whatever you order, a passage that has begun stays booked just as it was, until the ship has stopped and her tugs are home. None is booked to begin in the past.
- The pilot doesn't drop a ship that's at her berth when he rebooks, or when he clears out old bookings. He only clears one out once its berth and tugs have been free for 105 minutes, which is a tug's longest run.

**Delays and money**
- When the pilot's check finds too little water, it names the tide if there'd be too little even over bare rock, and otherwise mud. With enough water, it names the wind exactly when three tugs wouldn't do.
- Ten minutes of waiting are blamed on what the pilot found in the ship's way, or else on what stopped her less than 13 hours before. Entering them in the books adds ten minutes to that cause, and to no other.
- Each month opens with the starting purse, plus all the dues on the books, less all the costs. Each entry changes the purse by just its own amount, and a closed month never changes.
- A month's five kinds of cost add up to its costs, and the minutes of its five kinds of delay to its whole delay. The report rounds those to hours.

**Turning a ship away**
- A ship that's turned away is never listed or booked again, and can't be turned away twice.
- Turning her away takes a fifth of her dues from the purse, and enters it as a fee. No other order pays such a fee, and nor does the passing of time.

**Going back, and saved games**
- Going back puts the clock at the month's first minute, and keeps just the closed months and the orders from before it. It adds one to the count of months played again, which never falls.
- A save that's accepted gives a game with exactly its seed, minute and count. It has the same orders too, except that it may lack changes of station. It holds no bookings, depths or money, so all of the rules above hold for that game, however the file was made.
- Opening a game's file does no more than read it and take its lock. Saving only ever replaces a file whole, and doesn't count as done unless that worked.
- Each save reads the file first, and only goes ahead if it's missing or holds what this copy has noted as its own.

## What's only tested
Everything else is only tested. Much of that is done by a *lookout*, who watches harbors minute by minute, through gales, neaps and orders given at random. He checks depths, tugs, berths and ways out against what he sees.

- **The world.** The proofs take as given the tide, the rate of silting, the routes, the distances that tugs run, how much of a wind blows across a channel, and the prices of waiting, fuel and dredging. Tests check examples of those, and play whole years to see that good judgment pays.
- **That the pilot books what he could.** One who booked nothing would keep every proved rule about bookings. It isn't proved that he finds the earliest passage, finds a way out whenever there is one, or only refuses a change of station when he has to. The lookout gets a *second opinion* from a slow model of the rules in NOTES.md, which works out every plan's departures, with their tugs, and which changes have to be refused. The model shares the pilot's ranking of ships, which has tests of its own.
- **That the report blames the right thing.** It isn't proved that the pilot names a berth or tugs only when they're in the way, or the right cause for a ship with no way out. Nor is it that his finding reaches her row and the report, with the right channel or berth. For every ten minutes that a ship waits, the second opinion has to find the same thing in her way as the pilot, and her row and the books may only blame what it has found in the last 13 hours. Other tests check that blame isn't dropped early, and that a tall ship's wait is charged alike whenever the pilot plans.
- **That the right entries are made,** for each wait, sailing, tug's run and hour of dredging, and none for a ship after you've turned her away. A *purser* keeps his own books from what the lookout sees, and compares the dues, each cost and the purse every ten minutes.
- **The rest of turning away.** Tests check that you can do it to any ship whose passage in hasn't begun, and that the ships after her come as they would have.
- **The screen and the keys.** The proofs don't say that the map, the charts and the report show the bookings and the books rightly, or that a key gives the right order for the selected row. Tests press the keys and read the screens. Every cell of the tide table, and of the chart of a ship that isn't booked, is compared with the passages that could start in it, for ships, times and winds drawn at random.
- **That you get your game back.** It isn't proved that a resumed game goes on exactly as it would have, that going back restores the rest of the harbor, or that a saved change of station is left out just when it's now refused. Games with random orders are resumed and taken back, and compared with ones that never stopped. Real saves from older versions are tried too. Each resume also checks the books, bookings, ships and depths against a checksum of those that were saved. test/march.stet times a resume on 30 March with over a thousand orders.
- **The rest of saving.** Tests check when a save is made, that it puts your latest game in the right file, and that two copies keep apart. A good save has to read back, and be refused if it's cut short at any length or has any byte changed. Saves meet a disk error or a power cut at each step. They're mixed at random with other changes to the file, to check that a copy notes as its own just what it found or last wrote.
- **That a signal waits for the save.** The real program is played on a simulated machine through kills, signals and a disk that's full, slow or never answers. test/frozen.py signals the built program on a terminal that takes no output.
- **That the game never hits an internal error.** The numbers' ranges, and that the pilot has a reason for every ten minutes that a ship waits, are checked as it runs.

## The code
NOTES.md has the rules that the code must keep. Before you change how the harbor plays, read src/compatibility.stet, which says what that does to saved games. To check a change, run `stet prove --thorough` and then `stet test --thorough --scripts`.

| In src/ | What it has |
|-|-|
| calendar, tide, weather, fairway, seabed, ships | the world |
| passage | the water and the tugs that a passage needs |
| diary | the bookings, the seabed, weather and tugs that they're for, and the claims about them |
| pilot | the search for one ship's passages |
| plan, priority | booking all the ships again, and their order |
| tugs, dredger, call, ledger | the harbor's boats, each ship's wait, and the books |
| harbor | all of those, a minute at a time |
| game, history | the harbor with its orders and month starts, and playing those orders again |
| compatibility | which saved games can be resumed |
| save, save_file, saver | a save's bytes, its file and lock, and writing it in the background |
| app, save_status, pace | the state of the interface |
| view, keys, screen/ | its timers, its keys and what it draws |
| main, opening, stopping | the options, starting or resuming a game, and how it stops |
| testing/ | the lookout, the second opinion, the purser, and the helpers that tests share |

A module's own tests are beside it. A subject that crosses several modules has a file to itself, such as way_out.tests or turning_away.tests.
