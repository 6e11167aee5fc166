# classnews

classnews is a discussion server for an evening school, with one newsgroup for each course. Students download the discussions with any newsreader, read them offline, and post their replies when they reconnect. A teacher adds courses and removes posts, and old posts expire. An article number is never used twice in its group, so a newsreader always knows what its student has read.

It speaks the reading and posting commands of NNTP (RFC 3977), which `HELP` lists. There's no sign-in, so anyone who can reach the port can read, and can post under any name. [OMITTED.md](OMITTED.md) lists all that's left out, and [NOTES.md](NOTES.md) has the finer rules.

## Trying it
Build the program in this folder, and remember where it is:

    stet build
    classnews="$PWD/tmp/main"

Then go to an empty folder in the same bash shell. This starts the server, adds a course, posts to it, reads the post and removes it:

    "$classnews" serve --listen 127.0.0.1:1119 &
    sleep 2   # It's ready once it has printed "listening on".
    "$classnews" group evening.french "French for beginners"

    # These lines play a student's newsreader.
    exec 3<>/dev/tcp/127.0.0.1/1119
    printf '%s\r\n' POST 'From: ann@example.org' 'Newsgroups: evening.french' \
      'Subject: Homework' '' 'Bonjour' . >&3
    printf '%s\r\n' 'GROUP evening.french' 'ARTICLE 1' QUIT >&3
    cat <&3

    "$classnews" remove evening.french:1
    kill $!   # This stops the server.

The server saves everything in the folder `data`, or the one that `serve --data` names. That folder is what remembers the article numbers, and an empty one starts again from 1. So after the first run, set `DATA_THERE=1`, and the server won't start without its data.

## The teacher's commands
Give these while the server runs, from the same folder and as the same user. They go through the socket `teacher.sock`, or the one that `--socket` names. A POST is either `GROUP:NUMBER`, as in its Xref header, or its Message-ID in quotes, such as `'<1@example.org>'`.

| Command | What it does |
|-|-|
| `group NAME DESCRIPTION` | It adds a course, or changes its description. |
| `delete-group NAME` | It deletes a course for good, with the posts that are in no other course. |
| `remove POST` | It removes a post from all of its courses for good, even if it's pinned. |
| `keep [DAYS]` | It shows or sets how long the school keeps posts, which is 180 days at first. |
| `keep [DAYS] --group NAME` | It shows a course's days, or gives it days of its own. |
| `keep --default --group NAME` | It has a course follow the school's days again. |
| `pin POST`, `unpin POST` | They keep a post from expiring, and let it expire again. |
| `courses` | It lists each course's name, posts, pins and days, and `own` or `default`. |
| `pins` | It lists each pinned post's ID, places and Subject. |
| `skip COUNT` | It raises every course's next number for good, by 1 to 1,000,000. |
| `trust-clock` | It sets the server's time to the machine's clock, and prints it. |

A command that's refused exits with 1, and a malformed one with 2, and neither changes anything.

A post is *due* when it isn't pinned and its days are up, and it then expires within a minute or so. Days count from its arrival, and a cross-post has the longest days of its courses. If `keep`, `unpin` or `trust-clock` would make a post due, or `delete-group` names a course that has posts, the command is refused and says how many posts are at stake. Add `--yes` to go ahead.

Days go by the server's own time. That follows the machine's clock, but stands still while the clock is behind it or more than 14 days ahead. If the two differ by over an hour, the teacher's commands warn of it. Check the clock, and then run `trust-clock`.

## Restoring a backup
To take a backup, stop the server and copy the data folder. Take one after you pin posts or lengthen days. A backup doesn't know the numbers that were given out after it, and a newsreader takes a new post with one of those as read. So skip past them before any student can post:

1. If the server still runs, save what `courses` and `pins` print. Stop it, and put a copy of the backup in place of the data folder.
2. With the machine's clock right, run `serve --listen 127.0.0.1:0 --no-expiry`, which takes a spare port where no newsreader looks. **Without `--no-expiry`, posts that are due by the backup's days and pins expire at once,** even if you've pinned them since.
3. Add again each course that was added since the backup, even one that you've since deleted. Do this before you skip, or it may start at 1.
4. Run `skip COUNT`, with more than the numbers that any one course can have used or skipped since the backup. You can run it again for more.
5. Redo the pins and the longer days that were set since the backup, for the school and for each course.
6. Redo the removals and deletions, and any unpinning, shorter days or new description. If you had set a deleted course up afresh, add it again, with its days. Check the result with `courses` and `pins`.
7. If the backup is over 14 days old, check the clock and run `trust-clock`.
8. Stop the server, take a new backup, and start it at its usual address, without `--no-expiry`. Whatever is due then expires.

## Limits
**Memory.** The posts are all held in memory, where 100,000 of 2 KB take about 270 MB. To use less than the machine has, set `STET_MEMORY`, as in `STET_MEMORY=1G`.
- When posts take about 70% of memory, or the disk is full, new ones are refused and reading goes on.
- The IDs of posts that have gone stay in memory for ever, so over the years there's less room.
- A download keeps its posts in memory until it ends, so if memory is short, removals wait for it. `remove` can then take up to 50 seconds, and a download that has taken over 25 can be cut off.
- Removing a post that's in thousands of groups can briefly take the server past its memory limit.
- With little memory, many large posts at once can have their connections reset. They aren't stored, and can be sent again.

**Disk.** The server always needs free room for a second copy of the data folder, and five times the size of the posts is a safe size for the disk. Without that room, these can happen:
- Removed text can stay in the data folder, and so in backups, for longer than the usual day. Only the log says so.
- A crash can leave the server read-only until you free some disk. The log says how much.
- Deletion and expiry may free nothing, and deleting a large course can make `remove` fail. So free some disk elsewhere first.

**The data folder.**
- Never move or replace it while the server runs. Later posts would be lost without warning, and their numbers given out again.
- If the log says after a crash that it dropped the end of the data, and the disk may be damaged, run `skip` as after a restore.
- Back it up before an upgrade, since an older build may not start on it afterward. Restart the server too, as it only understands commands from its own build.

**The clock.**
- A jump of up to 14 days is believed, so a wrong clock can expire posts that much early, with no warning.
- After the server has been off for longer than that, no more posts come due until you run `trust-clock`.
- Trusting a clock that's behind can hide new posts and courses from a student who asks what's new.
- A post that's made while the clock is ahead is kept for that much longer, and is listed as new until that time comes.

**Students.**
- A newsreader is disconnected if it's idle for ten minutes, stops reading a response for a minute, or reads only a few KB a second.
- A removed post can be sent again as a new one if its newsreader gave it no Message-ID, or if it was both made and removed since a backup that you've restored.

## What's proved
The proofs take the store's own code on trust, and are about work that doesn't panic or run out of memory. They start from sound data: a new data folder is sound and every change keeps it so, but a folder isn't checked when it's opened. "Only a teacher" means a command on the teacher's socket.

Every change to the saved data keeps these rules, which are also checked as the server runs:
- No article gets a number that its group has used or skipped, even if the group is deleted and added again.
- No stored article is edited, and none is stored under the ID of one that has gone.
- An article, its body and its numbers come and go together, and any pin goes with them. The exception is a deleted group, where a cross-post loses just its number, and other posts stay hidden until they're cleared.
- A group is deleted whole, with its days and all of its numbers.
- Only `trust-clock` moves the server's time back, or over 14 days ahead at once. That time never moves past the clock as the store reads it, and no post or group arrives before it.

These are proved of each job:
- **Posting.** If there's room, a parsed post is filed exactly when its ID is new, and each of its groups exists and has a number left. It gets the next number in each, it's stored as it was parsed, and no other post changes.
- **Who may do what.** Only a teacher can delete a group, set a pin or a group's days, or run `trust-clock`, and nothing that a newsreader sends changes the school's days. Only a teacher, expiry and the clearing of deleted groups can remove a post.
- **Removing.** A removal takes that post out of all its groups, and touches no other.
- **Deleting.** A deletion takes all of that group's numbers and no others, and a post stays, with its text and pin, exactly if it's in another group. The clearing afterward takes no post out of any group.
- **Skipping.** It raises every group's next number by the count, and touches no article. It's refused, and changes nothing, exactly when a group would have no number left.
- **Expiry.** A sweep keeps every post that isn't due, and changes no pin or days. One that succeeds has seen that no post is still due. With `--no-expiry`, no post expires.
- **`--yes`.** Without it, a command that would make a post due is refused, and no other is refused for that reason. Nor does a deletion take a post out of any group.
- **A reader's place.** Only GROUP, LISTGROUP, NEXT, LAST and a fetch by number move a reader, and not if they're refused. Selecting a group goes to its first article, and a step goes to the nearest one in that direction, whenever there is one.
- **Reading.** A fetch finds just the article that's asked for, whenever it's there, and never a removed one. A LISTGROUP or NEWNEWS that finishes has picked just the articles that it was asked for. DATE gives no time but the saved one.
- **Waiting for a student.** A student's connection holds no snapshot of the data while it reads a line of a command or a post.
- **Dot-stuffing** never makes a line look like the end of an article, and unstuffing gives the same line back.

## What's only tested
Everything else is only tested, mostly against a simulated network, disk and clock, and against plain models of the server. That includes these:
- **The way to each job and back.** Commands, flags and posts are read rightly, patterns match what they should, the right job is done on the right post or group, and the right text, Xref, count or exit code comes back, once and in order. A malformed command moves no reader, a refused one is discarded, and other users can't open the teacher's socket.
- **Failures.** Whatever was confirmed survives crashes, power failures and a full disk. A backup that's restored and skipped past gives out no number again.
- **Overviews and the other lists** are right, and so are a group's count and marks. No Subject can send a control character through `pins`.
- **Deleted groups.** The teacher's commands and a group's count ignore their hidden posts, those are all cleared in the end, and `skip` raises their names too.
- **Time.** The server's time keeps up with a right clock, sweeps run and end in time, and no post falls between two visits.
- **Size.** The built server works with Python's nntplib, the largest articles, 100 students at once, 100,000 kept posts, and posts in 16,000 groups. With memory full and downloads stalled, a teacher can make room while others are answered.

`stet prove` checks the proofs, and `stet test --scripts` runs the tests.

## The code
These are in src/, with their tests beside them. test/ and slow/ have the scripts that run the built server.
- **main.stet** reads the command line, and starts the server.
- **state.stet** has the saved data. Its parts in **state/** have the store's rules, and each way to look up or change that data.
- **talk.stet** handles a student's connection, whose place is in **cursor.stet**. **commands.stet** parses each line, with **wildmat.stet** and **dates.stet**, and **refusal.stet** has the reasons to refuse one.
- **reading.stet**, **group_lists.stet**, **overview.stet**, **whats_new.stet** and **post_command.stet** respond, through **wire.stet**. **article_format.stet** parses a posted article, and **names.stet** says which names and numbers are valid.
- **teacher/** has the teacher's commands. **client.stet** sends one of **orders.stet** to **handler.stet**, which answers it with **changes.stet** or **listings.stet**.
- **expiry.stet** sweeps away due posts and what deleted groups left, and **timekeeping.stet** keeps the server's time.
- **batches.stet** decides how much one change removes. **room.stet** lends out snapshots of the data, and decides when a removal may go ahead.
