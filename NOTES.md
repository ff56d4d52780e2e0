# Notes

## Open questions about the spec
None.

## Rules that must always hold

### Passages
1. **No ship runs aground.** The pilot starts a passage only when the predicted depth is enough at every point, at the time that the ship will be there.
2. **No tug or berth is booked for two ships in the same minute.**
3. **No ship moves without the tugs she needs,** including the extra ones that hold a tall ship in a crosswind.
4. **A ship that's booked in is always booked out too,** whatever I order and whenever the pilot plans. Until her passage in has begun, that's within the three days after her cargo is done. After that, a plan may put her off for longer.
5. **A passage that has begun is never changed,** whatever orders I give. Going back to a month's start is the only thing that undoes one, or a closed month, and it changes nothing before that minute.
6. **Dredging never makes a channel shallower, and mud never makes it deeper.**

### The books
7. **The report tells the truth.** Every minute that a ship waits is charged to exactly one cause, and the money adds up. No wait is blamed on tugs, wind or mud unless that really stopped the ship in the last 13 hours.
8. **A ship that I've turned away never comes in.** I pay her fee exactly once, and she costs me nothing after it.

### Saved games
9. **A resumed game goes on exactly as if it had never stopped,** with the same passages, tugs, delays and money for the same orders.
10. **No file, however it was made, starts a game that breaks the harbor's rules.**
11. **A save destroys nothing.** One that fails or is interrupted never costs me the last good one, and none replaces what something else put in the file before that save began.
12. **When a signal stops the game, it saves my last order or says that it couldn't.** The one limit is that a second SIGINT ends the program at once, if a stuck terminal is keeping the screen from closing.

## Other rules
These are the ones that neither SPEC.md nor README.md gives.

### The year and its ships
- Every month has 30 days, and the year runs from April to March. Each month has a busy trade, which the report before it announces. Ships get deeper as the year goes on.
- The seed alone decides the ships and the wind. Forecasts of tide, wind and mud are exact.
- High water comes later the further in you go, by up to 42 minutes.
- A ship is announced a day ahead. She needs the same depth in and out, which includes room under her keel. She's always afloat at her berth.
- The 52 names and 26 letters are used in turn, even if two ships in port then share one.

### Passages, tugs and berths
- Passages start on the ten minutes. Ships pass each other and the dredger freely, and tugs can run at any tide.
- A ship needs one or two tugs near her berth. A tall one needs one more wherever the wind across the channel is 16 knots or more, and two more from 26. No more tugs can be bought.
- The pilot picks the free tugs that have least running to do, and a tie goes to those that are first in the list. The first stays from when the ship first needs a tug to when she last does, the second likewise for two, and so on. Each goes back to her station after each job.
- A tug finishes the jobs that have begun before she changes station.
- A berth is booked from when a ship's passage in begins until she has been swung off it again. So it must be free before her first tug sets off, and she can wait for an empty berth.

### The pilot's plan
- The pilot rebooks all that hasn't begun every three hours, and whenever a ship is announced or turned away, a point is dredged, or a priority, the policy or a station changes. He books departures before arrivals, and doesn't count on dredging that's only ordered.
- The policy only ranks ships that are within three hours of arriving. A ship that's marked first is ranked ahead however far off she is.
- A ship is *inside* from when her passage in has begun until her passage out has. The pilot looks three days ahead for her way out, or three days from when her cargo will be done.
- A plan that gives every ship inside a way out stands. Otherwise every ship inside holds the passage out that she had. Then, in the pilot's usual order, each swaps hers for the earliest that fits around the others', with tugs picked as usual.
- A change of station that's refused changes nothing, and no order is saved. It says "Not now: Nereid could lose her way out.", naming the first such ship in the list.
- If a start in would leave a ship no way out, the pilot tries her later ones. If none will do, she waits at anchor and gives up like any other. A passage out that starts exactly 72 hours after her cargo is done is too late.

### What a wait is charged to
- There are five causes of delay. Beside mud, berths and tugs, the report lists a tide that no dredging would spare a ship, and a wind that three tugs can't hold.
- What stops a ship is what the pilot found when he last planned for her, among the bookings that had begun, that he made before hers, or that other ships were holding. So a half-dug point, or a ship that he books after her, only counts from his next plan.
- A wait at anchor is charged to the berth if that's booked at any time in the shortest stay that she could make, from starting in to being swung off. So it may be empty while she waits, or hold a ship that mud is keeping there.
- Otherwise a wait is charged to the tide if there'd be too little water over bare rock, and then to mud or wind, in that order.
- Otherwise, if she'd have no way out, it goes to what keeps her from sailing, even if the tugs are too busy to bring her in. That's tugs if some passage out in the three days lacks only tugs, else wind if one has water, else mud if one would have water over bare rock, and else the tide. Such mud is put down to the shallowest channel on her route, as it is when she'd have come in.
- Otherwise it's tugs, if too few are free of other jobs and changes of station, and near enough to reach her in time.
- When free tugs are only too late to reach her, take the crew that the pilot would have picked with time enough. If her berth is booked at any time from when the first of them would have set off until her first passage out would clear it, the wait is the berth's. Otherwise it's the tugs'.
- If none of those stops her, it's the berth again: that's booked at some time from when her first tug would set off to when her first passage out would clear it.
- A ship that misses her water because of mud, wind or tugs charges the low tide that follows to the same cause. A berth isn't charged in that way, since mud or the tide really stops her then.
- That lasts one tide. A cause keeps the blame for 13 hours from the start of the last ten minutes in which it stopped her itself, at anchor or at the berth, and across a month's end. A wait that starts 13 hours or more after that is charged as if she had only just begun to wait.

### Money
- The purse starts at $150,000, and upkeep is $80,000 at each month's end.
- Ten minutes of waiting cost a 600th of the ship's dues, rounded up to a dollar. That's about 1% an hour, but can be nearly 2% for a coaster. They're charged as they begin, and all ten stay on the books even if she gives up or is turned away.
- A tug costs $2 for each minute that she runs without a ship, even to a new station.
- Dredging is ordered in half meters, down to the rock at most, and costs more the deeper it goes. It's paid for by the hour, even in debt.

### Turning a ship away
- `x` asks with the selected ship's name and the fee, whether she's booked or not, and she leaves at once. In the other lists, or with no ships, it does nothing. It's an order like any other, so it's saved, and going back undoes it.
- If a tug has set off for her, it says "Too late to turn her away: a tug has set off for her." Once she has started in, it says "Too late to turn her away."

### The report
- Each line is rounded to the nearest hour, so the lines may not add up to the total exactly. A cause that shows 0 h gets no bar, share or advice, and its minutes stay on the books.
- The count of ships that were turned away is left out if there were none, but the "Turning away" cost is always there, even at $0. The dues that went elsewhere include theirs.
- A finished game's last report mentions `--new`. It leaves out the count of months played again if that's 0.

### The screen
- The clock stops on every page but the harbor's, while a question is waiting, and while the window is too small. Esc answers no to any question.
- A refusal to turn a ship away or to change a station takes the place of the line of keys until the next key, or for two seconds. It doesn't stop the clock.
- A waiting ship's row names the cause that her latest ten minutes were charged to. Its hours are all that she has waited, for any cause.
- The line of a ship that isn't booked says "No way out!" if the pilot's latest plan refused a start for lack of one, and that start is still to come. One that was due in this very minute has gone. Otherwise it says "No way in!". Either way, her tide chart shows her water for coming in.
- A cell of the tide chart shows the best of the passages that the ship could start in that hour, from her arrival until she gives up. The ten minutes that are under way still count, there and in the tide table. Her `x` is in the first whole hour after she has gone.
- The chart says that only mud is in the way just when dredging would give her water in a wind that the tugs can hold. Where mud and wind both stop her, it shows the wind, though the report charges the mud. Neither it nor the tide table allows for other ships, and the table doesn't allow for wind.

### Going back
- Going back puts the harbor as it was before any order of the month's first minute, pauses and saves. It keeps the speed and the open list.

### Saving and quitting
- Saving doesn't hold up play. `s` works on every page, but not while a question is waiting. Only a save by `s` says "Saved", for two seconds.
- Play goes on after a save fails. The reason stays on the screen until the next save is tried by `s`, or one works.
- Quitting by any means but SIGKILL saves the game. If that save fails after `q`, it asks whether to quit anyway, which exits with 0 and doesn't try again. If the last save has failed, any exit prints the reason, in one line.
- `q` and the Ctrl-C key aren't signals, and wait for as long as the save takes. A signal in that wait, such as a second Ctrl-C, starts the 30 seconds. The program exits as soon as the save is done, and further signals change nothing, apart from the limit in rule 12.

### Resuming
- Resuming or going back takes at most 15 seconds, even in March with a thousand orders given. Going back is instant, so only resuming has a screen that says it's working.
- A game resumes at the harbor with its minute and speed, whichever page it was saved on. A finished one opens on its last report. The open list and the selected rows aren't saved.
- Quitting leaves the file untouched while a game is being resumed, and at the question about replacing it. A new game isn't written until its first save, so one that it replaces is still there if the program is killed before then.
- A game that was saved before ships could be turned away, or while they could be shut in, resumes under today's rules if its orders still lead to the same harbor, with each tug where she was last sent. A change of station that's now refused is dropped, so such a game can resume if the next key undid the change.

### The game's file
- Without `--game`, it's an error for HOME not to be set.
- A file isn't a good save if it's empty, cut short, damaged, unreadable, not a saved game, or one that this version can't continue exactly. Refusing a file prints one line, and exits with 1.
- If FILE.lock can't be made, as in a folder that's missing or read-only, the game still starts. Each save then tries for the lock again, and fails if it can't get it. The lock's file is left there afterward.
- A file has been changed if it holds anything but what this copy found or last put there. A missing file is simply written, and this copy's own saves never count as a change, even ones that failed partway. Once it has saved, putting back what it first found does count, unless the bytes are those of its last save.
