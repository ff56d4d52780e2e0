# Notes

## Open questions about the spec
None.

## Rules that must always hold
1. **No ship runs aground.** The pilot starts a passage only when the predicted depth is enough at every point, at the time that the ship will be there.
2. **No tug is booked for two ships in the same minute.**
3. **No berth is booked for two ships in the same minute.**
4. **No ship moves without the tugs she needs,** including the extra ones that hold a tall ship in a crosswind.
5. **A passage that has begun is never changed,** whatever orders I give. Going back to a month's start is the only thing that undoes one, or a closed month, and it changes nothing before that minute.
6. **The report tells the truth.** Every minute that a ship waits is charged to exactly one cause, and the money adds up. No wait is blamed on tugs, wind or mud unless that really stopped the ship in the last 13 hours.
7. **Dredging never makes a channel shallower, and mud never makes it deeper.**
8. **The pilot never books a ship in without booking her out,** within the three days after her cargo is done. No priority or policy overrides this.
9. **A resumed game goes on exactly as if it had never stopped:** the same passages, tugs, delays and money for the same orders.
10. **A save that fails or is interrupted never costs me the last good one.**
11. **No file, however it was made, starts a game that breaks the harbor's rules.**
12. **A ship that I've turned away never comes in, and costs me nothing after her fee.**
13. **Each fee for turning a ship away is paid exactly once,** and the report's money still adds up.
14. **A ship that's booked in is always booked out too,** whatever I order and whenever the pilot plans.
15. **No save replaces what something else put in the file before that save began.**
16. **When a signal stops the game, it saves my last order or says that it couldn't.**

## Other rules
The owner has settled these:
- A berth must be free before a ship's tug sets off, so she can wait for an empty berth.
- A berth isn't charged for the low tide after it made a ship miss her water. Mud or the tide really stops her then.
- The 52 names and 26 letters are used in turn, even if two ships in port then share one.
- There are always three tugs, and none can be bought.
- There are five causes of delay. Beside mud, berths and tugs, the report lists a tide that no dredging would spare a ship, and a wind that three tugs can't hold.
- A cause that shows 0 h in the report gets no bar, share or advice. Its minutes stay on the books.
- A game lasts one year. The prices below and the titles stand.
- A game is saved at `s`, at each month's end, on going back, and on quitting by any means but SIGKILL. Saving doesn't hold up play.
- A save that fails says why, and play goes on. After `q` it asks whether to quit anyway, and on any other exit it prints why.
- After any signal that saves the game, it waits up to 30 seconds for the save, and exits as soon as that's done. Otherwise it prints one line that it can't save, with "the disk took too long". It exits by that signal either way.
- If the file holds anything but what this copy found or last put there, a save fails with "something else has changed the file", and leaves it untouched. A missing file is simply written. This copy's own saves never count as a change, even ones that failed partway.
- A game resumes at the harbor, paused, with its minute and speed. A finished one opens on its last report, which mentions `--new`.
- `--new` and `--seed` ask before they replace a saved game. Quitting at that question leaves the file untouched.
- A file is refused, even with `--new`, if it's empty, cut short, damaged, unreadable, not a saved game, one that this version can't continue exactly, or in use by another running copy. That prints one line, exits with 1, and leaves it untouched.
- Going back puts the harbor as it was at 00:00 on the 1st, before any order of that minute, and pauses. It works from any report, even after a dismissal.
- Each going back counts one, and the count never falls. A finished game's last report shows it unless it's 0, and it doesn't affect the title.
- Resuming or going back takes at most 15 seconds, even in March with a thousand orders given.
- In the list of ships, `x` asks whether to turn the selected ship away, with her name and the fee. She has to be expected or at anchor, booked or not, and no tug may have set off for her. If one has, it says "Too late to turn her away: a tug has set off for her." Once she has started in, it says "Too late to turn her away." In the other lists, or with no ships, it does nothing.
- The fee is a fifth of her dues, paid at once, even in debt. She leaves at once and pays no dues, and later ships come as they would have. What she has waited stays on the books.
- The report counts ships that were turned away apart from those that gave up, unless there were none. The dues that went elsewhere include theirs.
- Turning a ship away is an order like any other, so it's saved, and going back undoes it. Games that were saved before there was such an order still resume.
- A ship is *inside* from when her passage in has begun until her passage out has. A plan that gives every ship inside a way out stands. Otherwise every ship inside holds the passage out that she had. Then, in the pilot's usual order, each swaps hers for the earliest that fits around the others', with tugs picked as usual, and arrivals are booked afterward.
- A change of station is refused instead, if the plan after it would leave a ship inside with no way out. Nothing changes, and no order is saved. It says "Not now: Nereid could lose her way out.", naming the first such ship in the list.
- A game that was saved while ships could be shut in resumes, under today's rules, if its orders still lead to the same harbor.

The rest:
- Every month has 30 days, and the year runs from April to March. Each month has a busy trade, which the report before it announces. Ships get deeper as the year goes on.
- The seed alone decides the ships and the wind. Forecasts of tide, wind and mud are exact.
- A ship is announced a day ahead. She needs the same depth in and out, which includes room under her keel. She's always afloat at her berth.
- Passages start on the ten minutes. Ships pass each other and the dredger freely, and tugs can run at any tide.
- High water comes later the further in you go, by up to 42 minutes.
- A ship needs one or two tugs near her berth. A tall one needs one more wherever the wind across the channel is 16 knots or more, and two more from 26.
- The pilot picks the free tugs that have least running to do, and a tie goes to those that are first in the list. The first stays from when the ship first needs a tug to when she last does, the second likewise for two, and so on. Each goes back to her station after each job.
- A passage has begun once the ship or any of her tugs has set off. A berth is booked from then until the ship has been swung off it again.
- The pilot rebooks all that hasn't begun every three hours, and whenever a ship is announced or turned away, a point is dredged, or a priority, the policy or a station changes. He books departures before arrivals, and doesn't count on dredging that's only ordered.
- The policy only ranks ships that are within three hours of arriving. A ship that's marked first is ranked ahead however far off she is.
- If a start would leave a ship no way out, the pilot tries her later ones. If none will do, she waits at anchor and gives up like any other. A passage out that starts exactly 72 hours after her cargo is done is too late.
- The pilot looks three days ahead for the way out of a ship that's inside, or three days from when her cargo will be done. So a plan that stands can put her off beyond the three days that she came in for.
- A tug finishes the jobs that have begun before she changes station.
- Dredging is ordered in half meters, down to the rock at most, and costs more the deeper it goes. It's paid for by the hour, even in debt.
- What stops a ship is what the pilot found when he last planned for her, among the bookings that had begun, that he made before hers, or that other ships were holding. So a half-dug point, or a ship that he books after her, only counts from his next plan.
- A wait at anchor is charged to the berth if that's booked at any time in the shortest stay that she could make, from starting in to being swung off. So it may be empty while she waits, or hold a ship that mud is keeping there.
- Otherwise a wait is charged to the tide if there'd be too little water over bare rock, and then to mud or wind, in that order.
- Otherwise, if she'd have no way out, it goes to what keeps her from sailing, even if the tugs are too busy to bring her in. That's tugs if some passage out in the three days lacks only tugs, else wind if one has water, else mud if one would have water over bare rock, and else the tide. Such mud is put down to the shallowest channel on her route, as it is when she'd have come in.
- Otherwise it's tugs, if too few are free of other jobs and changes of station, and near enough to reach her in time.
- When free tugs are only too late to reach her, take the crew that the pilot would have picked with time enough. If her berth is booked at any time from when the first of them would have set off until her first passage out would clear it, the wait is the berth's. Otherwise it's the tugs'.
- If none of those stops her, it's the berth again: that's booked at some time from when her first tug would set off to when her first passage out would clear it.
- A ship that misses her water because of mud, wind or tugs charges the low tide that follows to the same cause.
- That lasts one tide. A cause keeps the blame for 13 hours from the start of the last ten minutes in which it stopped her itself, at anchor or at the berth, and across a month's end. A wait that starts 13 hours or more after that is charged as if she had only just begun to wait.
- A cell of the tide chart shows the best of the passages that the ship could start in that hour, from her arrival until she gives up. The ten minutes that are under way still count, there and in the tide table. Her `x` is in the first whole hour after she has gone.
- The chart says that only mud is in the way just when dredging would give her water in a wind that the tugs can hold. Where mud and wind both stop her, it shows the wind, though the report charges the mud. Neither it nor the tide table allows for other ships, and the table doesn't allow for wind.
- The line of a ship that isn't booked says "No way out!" if the pilot's latest plan refused a start for lack of one, and that start is still to come. One that was due in this very minute has gone. Otherwise it says "No way in!". Either way, her tide chart shows her water for coming in.
- A waiting ship's row names the cause that her latest ten minutes were charged to. Its hours are all that she has waited, for any cause.
- Ten minutes of waiting cost a 600th of the ship's dues, rounded up to a dollar, even if she gives up in the end. That's about 1% an hour, but can be nearly 2% for a coaster. A tug costs $2 for each minute that she runs without a ship, even to a new station. Upkeep is $80,000 at each month's end, and the purse starts at $150,000.
- Ten minutes of waiting are charged as they begin, so a ship that's turned away partway through them keeps all ten on the books.
- The report always has its "Turning away" line, even at $0, like the other costs.
- A refusal to turn a ship away or to change a station takes the place of the line of keys until the next key, or for two seconds. It doesn't stop the clock.
- The report rounds each line to the nearest hour, so its lines may not add up to its total exactly.
- The clock stops on every page but the harbor's, while a question is waiting, and while the window is too small.
- `s` works on every page, but not while a question is waiting. Only a save by `s` says "Saved", for two seconds. The reason for a failure stays until the next save is tried by `s`, or one works.
- Quitting anyway exits with 0, prints the reason too, and doesn't try to save again.
- `q` and the Ctrl-C key aren't signals, and wait for as long as the save takes. A signal in that wait, such as a second Ctrl-C, starts the 30 seconds. Further signals change nothing, except that a second SIGINT ends the program at once if a stuck terminal is keeping the screen from closing.
- Without `--game`, it's an error for HOME not to be set.
- Going back is instant, so only resuming has a screen that says it's working. `q` quits there, and leaves the file untouched.
- Esc answers no to any question.
- A new game isn't written until its first save, so a game that it replaces is still there if the program is killed before then.
- A game that's saved on the help, the tide table or a report resumes at the harbor too. The open list and the selected rows aren't saved.
- If a saved game has a change of station that's now refused, that order is dropped. It still resumes if it comes to the same harbor, with each tug where she was last sent, as when the next key undid the change.
- Going back keeps the speed and the open list.
- A running copy locks FILE.lock, an empty file beside the game's that's left there afterward. If that can't be made, as in a folder that's missing or read-only, the game still starts. Each save then tries for the lock again, and fails if it can't get it.
- Once a copy has saved, what it found at first is no longer its own. So putting back a backup of that counts as a change, unless the bytes are those of its last save.
