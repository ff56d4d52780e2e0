# Reviews

## 2027-01-07, at 7065500
**No bug found.** Three gaps could hurt a player, and are for the owner to decide. Each was seen in the built program.

### For the owner to decide
1. **One key can shut a ship in for good, and block her berth.** NOTES.md allows it ("Rebooking can take the way out"), though rule 8 says that no priority or policy overrides a way out.
   - Play `--seed 3` with no orders to 13:10 on 20 April. Nereid is at the Box Quay, booked out at 18:20. Press ← on her, to mark her last.
   - It asks nothing. Her line changes to "but no way out yet!", and → undoes it if you notice in time. Otherwise, unless you dredge, she never sails, and `x` says that it's too late.
   - May closes at -$51,902, against $91,000 without that key, and you're dismissed at the end of June.
   - Marking another ship first, or the policy "shortest stay first", does the same there. So does moving a tug, which the report advises. In April of seeds 1 to 7, one order could shut a ship in for days on three seeds. It never happened in 380 games that had no orders, or only dredging and opening stations.
   - Should the pilot keep a way out that he can't replace, or the game ask first?
2. **Some ships at anchor can't be turned away,** though the ticket says that any can. This is the open question in NOTES.md.
   - Play `--seed 7` with no orders to 05:40 on 6 April. Vega is at anchor, her row reads "berth 9h", and she's booked in at 06:50. `x` says "Too late to turn her away", and doesn't say that a tug has set off for her.
   - In a well-run year, 120 to 200 ships pass through such a spell.
3. **A save overwrites whatever has been put in the file since the game began,** with no warning. A copy that holds the lock doesn't look again.
   - Start a game, copy a backup or a text file to its file's name, and quit. What you copied is gone.
   - If FILE.lock is deleted during play, a second copy starts on the same game. Both save, and the first to quit loses its orders.

### What was tried
- **Whole games, through a caller that isn't committed:** 300 with no orders, 80 with steady dredging, and 40 with up to 1,900 random orders, some with going back. None panicked. Each of the 40 was played again from its history, and gave the same purse, bookings, ships and dredging orders. The slowest took under 6 seconds.
- **Keys, in the built program:** turning away twice, turning away every ship, going back over that and after a dismissal, and 12,000 random keys in six games. Each of the six resumed with the same minute, purse and report. Windows from 1 by 1 to 500 by 150, and the least and greatest seeds.
- **Stopping:** Ctrl-C at a question, SIGINT, SIGTERM, SIGHUP, SIGQUIT, and Ctrl-Z followed by `kill` or by closing the shell. All saved the game. Ctrl-C at the question about replacing a game left its file untouched.
- **Files:** an empty one, one cut short, a program, a folder, a pipe, a device, a loop of links, and a second copy by a link. Each was refused in one line. In a missing folder, each save says why it failed.
- **Not tried:** a full disk, a power cut, or a file that the player may not write.

## 2027-01-07, a second look, at 890fddc
**No bug found.** The three gaps above still stand. Here are two more, each seen in the built program.

### For the owner to decide
1. **Under a standing policy, the pilot can shut a ship in for good by himself.** This is wider than the first gap above, since no key is pressed at the time, so asking first wouldn't help. It isn't called a bug because NOTES.md allows it of any rebooking.
   - Play `--seed 85`. Pause at 00:00 on 1 April, press `p` three times for "shortest stay first", and give no other order.
   - Bonny Kate comes in to the Ore Jetty, and at 02:00 on 2 April she's booked out at 16:20. After his routine plan at 03:00, her line says "but no way out yet!" The clock runs on, her row turns red, and she never sails.
   - April closes at $61,934, against $159,134 with no orders, and you're dismissed after June, a month sooner. April's report blames the Ore Jetty for 1,300 h, and says "Get ships out sooner", which is what you complained of with Dunlin.
   - With that policy from the first minute and no other order, a ship lost her way out in 17 games of 299, and for good in 9. With steady dredging too, it was 8 years of 100, for up to 116 hours. "Richest first" with lighter dredging did it in 1 game of 171. The starting policy never did, in 598.
   - README.md could mislead here. It says that "a change of priority, policy or station" can cost her the way out, and not that a routine plan can.
   - Should the pilot keep a way out that he can't replace?
2. **After SIGTERM, a save gets only five seconds, and is then dropped.** NOTES.md says that the game is saved on quitting by any means but SIGKILL. It takes a very slow disk, and the last good save is kept.
   - With each disk sync delayed by 6 seconds, turn Albatross away in seed 7, and send SIGTERM. The game resumes with her back, and $150,000 in place of $149,330. A delay of 2 seconds loses the latest order if a save by `s` is still under way.
   - It prints "the grace period after a signal ran out" and a stack trace, and doesn't say that the game wasn't saved. `q` and Ctrl-C waited 16 seconds for a slow disk, and lost nothing.

### What was tried
- **Ways out, through a caller that isn't committed:** the 1,168 games above, looked at every ten minutes. In 100 more, turning away 14,931 ships at random was never seen to shut another in.
- **Tugs and dredging, likewise:** through 206,000 changes of station, no tug jumped from one place to another. Each of 2,061 dredging orders, some eased partway, cost just what was last quoted, with no other in the queue.
- **Failing disks, which the last review left out,** by injecting errors into the built program's system calls: a full disk, an I/O error, denied access, no locks, a limit on file size, and a kill in the middle of a save. Each failure said why, and none damaged the last good save. The next save cleared away what a kill had left.
- **Resuming:** Ctrl-C, `q`, signals, stray keys and a closed window while it's working, with and without `--new`. None changed the saved game. On 30 March, with 1,000 changes of policy at the slowest time to plan that I found in eight years, it took 4 seconds.
- **The year's end:** the tide table past March, the last report, resuming a finished game, and going back from it and being killed at once.
- **Files and terminals:** odd and very long names, a link to a missing file, hard links, a folder moved during play, an empty or relative HOME, a closed window with SIGHUP ignored, and stopping and continuing the process. Replacing the folder lets a second copy in, as deleting FILE.lock does.
- **Not tried:** a real power cut, or a real file that the player may not write, since I ran as root.
