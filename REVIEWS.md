# Reviews

## 2027-01-07, at 7065500
**No bug found.** Three gaps could hurt a player, and are for the owner to decide. Each was seen in the built program.

### For the owner to decide
1. **One key can shut a ship in for good, and block her berth.** NOTES.md allows it ("Rebooking can take the way out"), though rule 8 says that no priority or policy overrides a way out.
   - Play `--seed 3` with no orders to 13:10 on 20 April. Nereid is at the Box Quay, booked out at 18:20. Press ← on her, to mark her last.
   - It asks nothing. Her line changes to "but no way out yet!", and → undoes it if you notice in time. Otherwise, unless you dredge, she never sails, and `x` says that it's too late.
   - May closes at -$51,902, against $91,000 without that key, and you're dismissed at the end of June.
   - Marking another ship first, or the policy "shortest stay first", does the same there. So does moving a tug, which the report advises. In April of seeds 1 to 7, one order could shut a ship in for days on three seeds. It never happened in 380 games that had no orders, or only dredging and opening stations.
   - Should the pilot keep a way out that he can't replace, or the game ask first?
2. **Some ships at anchor can't be turned away,** though the ticket says that any can. This is the open question in NOTES.md.
   - Play `--seed 7` with no orders to 05:40 on 6 April. Vega is at anchor, her row reads "berth 9h", and she's booked in at 06:50. `x` says "Too late to turn her away", and doesn't say that a tug has set off for her.
   - In a well-run year, 120 to 200 ships pass through such a spell.
3. **A save overwrites whatever has been put in the file since the game began,** with no warning. A copy that holds the lock doesn't look again.
   - Start a game, copy a backup or a text file to its file's name, and quit. What you copied is gone.
   - If FILE.lock is deleted during play, a second copy starts on the same game. Both save, and the first to quit loses its orders.

### What was tried
- **Whole games, through a caller that isn't committed:** 300 with no orders, 80 with steady dredging, and 40 with up to 1,900 random orders, some with going back. None panicked. Each of the 40 was played again from its history, and gave the same purse, bookings, ships and dredging orders. The slowest took under 6 seconds.
- **Keys, in the built program:** turning away twice, turning away every ship, going back over that and after a dismissal, and 12,000 random keys in six games. Each of the six resumed with the same minute, purse and report. Windows from 1 by 1 to 500 by 150, and the least and greatest seeds.
- **Stopping:** Ctrl-C at a question, SIGINT, SIGTERM, SIGHUP, SIGQUIT, and Ctrl-Z followed by `kill` or by closing the shell. All saved the game. Ctrl-C at the question about replacing a game left its file untouched.
- **Files:** an empty one, one cut short, a program, a folder, a pipe, a device, a loop of links, and a second copy by a link. Each was refused in one line. In a missing folder, each save says why it failed.
- **Not tried:** a full disk, a power cut, or a file that the player may not write.
