# Notes

## Open questions about the spec
- **How many tugs?** The title says three, and the player only stations them. So there are always three, and none can be bought.
- **Are mud, berths and tugs the only causes of delay?** A ship can also wait for a tide that no dredging would spare her, or for a wind that three tugs can't hold. The report lists those two separately, so that they don't inflate the three that the spec names.
- **Does the game end, and is it saved?** The spec says neither. A game lasts a year, and isn't saved.

## Rules that must always hold
1. **No ship runs aground.** The pilot starts a passage only when the predicted depth is enough at every point, at the time that the ship will be there.
2. **No tug is booked for two ships in the same minute.**
3. **No berth is booked for two ships in the same minute.**
4. **No ship moves without the tugs she needs,** including the extra ones that hold a tall ship in a crosswind.
5. **A passage that has begun is never changed,** whatever orders I give.
6. **The report tells the truth.** Every minute that a ship waits is charged to exactly one cause, and the money adds up.
7. **Dredging never makes a channel shallower, and mud never makes it deeper.**
