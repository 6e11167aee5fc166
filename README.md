# classnews

An NNTP server (RFC 3977) for an evening school, with one newsgroup for each course. Students download the discussions with any newsreader, and post their replies when they reconnect. A teacher can remove posts and delete groups, and old posts expire unless they're pinned.

There's no sign-in, so anyone who can reach the port can read, and can post under any name. [OMITTED.md](OMITTED.md) lists all that's left out, and [NOTES.md](NOTES.md) has the finer rules.

## Running it
`stet build` writes the program to tmp/main. Start the server, and point a newsreader at its address:

    tmp/main serve --listen 127.0.0.1:1119

Once it has printed `listening on`, a teacher gives commands from the same folder, as the same user:

    tmp/main group evening.french "French for beginners"   # add a course, or describe it anew
    tmp/main delete-group evening.frnech                   # delete a course
    tmp/main remove evening.french:1                       # remove a post, as its Xref header names it
    tmp/main remove '<1@example.org>'                      # or by its Message-ID
    tmp/main keep 90                                       # keep posts for 90 days (180 at first)
    tmp/main keep                                          # show that setting
    tmp/main keep 365 --group evening.french               # give a course its own days
    tmp/main keep --group evening.french                   # show a course's days
    tmp/main keep --default --group evening.french         # have it follow the school's again
    tmp/main pin evening.french:2                          # keep a post from expiring
    tmp/main unpin evening.french:2                        # let it expire again
    tmp/main courses                                       # list each course's posts and days
    tmp/main pins                                          # list the pinned posts
    tmp/main skip 1000                                     # raise every group's next number by 1,000
    tmp/main trust-clock                                   # set the server's time to the clock's

Removal and deletion can't be undone. An unknown group or post exits with 1, and a malformed command with 2, and neither changes anything. The commands go through the socket `teacher.sock`, or the one that `--socket` names.

Everything is saved in the folder `data`, or the one that `serve --data` names. **That folder is what remembers the article numbers.** An empty one starts again from 1, and an old backup from where it was taken (see below). After the first run, set `DATA_THERE=1`, so that the server won't start without it.

The posts are also held in memory, where 100,000 of 2 KB take about 270 MB. When the disk is full, or posts take about 70% of memory, new ones are refused and reading goes on. To limit memory to less than the machine's, set `STET_MEMORY`, as in `STET_MEMORY=1G`.

**A download keeps the posts in memory as they were when it began,** so removing them frees nothing until it ends. If memory is short, new posts can be refused until then, and removals wait for it. Expiry and `remove` end a download that holds them up once it has taken 25 seconds, without its final dot. `remove` can then take up to 50 seconds to answer, and other downloads can wait for it.

## Limits
**Keep plenty of disk spare.** The server rewrites its data from time to time, so it always needs free room for a second copy of the data folder. Five times the size of the posts is a safe size for the disk. Without that room:
- **Removed text can outlast a day** in the data folder, and so in backups, though no command shows it. Only the log says so.
- **A crash can leave the server read-only.** Posts get 441 and `remove` fails until you free some disk, and the log says how much.
- **Deletion may free nothing,** and nor may expiry. Deleting a large group on a full disk can also make `remove` fail, so free some disk elsewhere first.

**The data folder**
- Never move or replace it while the server runs. Posts that are accepted after that are lost without warning, and their numbers are given out again.
- If the log says after a crash that it dropped the end of the data, and the disk may be damaged, run `skip` as after a restore.
- The IDs of posts that have gone stay in memory for ever, so over the years there's less room for posts.

**Students**
- **A newsreader that stops reading a response for a minute is disconnected,** and so is one that reads only a few KB a second. An idle one has ten minutes.
- With little memory, many large posts at once can be reset in place of getting 441. So can one that's sent just as a post in thousands of groups is removed. They aren't stored, and can be sent again.
- Removing a post that's in thousands of groups can briefly take the server past its memory limit.
- A removed post is accepted again as a new one if its newsreader gave it no Message-ID, or if it was both made and removed since a backup that you've restored.

## Choosing what's kept
**Days.** A group follows the school's `keep`, now and whenever it changes, unless it has its own days. Those are from 1 to 36,500, may be longer or shorter than the school's, and stay when the group is described anew. Days count from a post's arrival, and apply to existing posts too. A cross-posted article is kept for the longest days of its groups, and then leaves them all at once.

**Pins.** `pin` and `unpin` name a post as `remove` does. Any post that can still be read can be pinned, and then it never expires, in any of its groups. Newsreaders see no change in it. Once it's unpinned, its days count from its arrival, as before. `remove` still removes a pinned post, and its pin.

**No loss by accident.** A post is *due* when it isn't pinned and its days are up by the server's time, and it then expires within a minute or so, unless the server was started with `--no-expiry`. If `keep`, `unpin` or `trust-clock` would make a post due that isn't already, it changes nothing and exits with 1. With `--yes`, it goes ahead:

    $ tmp/main keep 9
    classnews: 3 posts would expire, so nothing was changed. To go ahead, add --yes
    $ tmp/main keep 9 --yes
    posts are kept for 9 days
    3 posts will expire

**The lists** have tabs between fields, no heading, and no limit on their length.
- `courses` has a line for each group, in byte order of name: its name, how many posts it has, how many of those are pinned, its days, and `own` or `default`.
- `pins` has a line for each pinned post, oldest arrival first and then in byte order of ID: its ID, the places that it still has, written as in Xref, and its Subject. Each control character there, and each byte that isn't valid UTF-8, is shown as `?`.

Days and pins are saved with the posts. Data from a build that didn't have them opens with no pins and every group on the default. Back it up first, since that build won't start on it once they've been used, and restart the server, which only understands commands from its own build.

Each minute, expiry searches the posts that are older than the shortest days, taking turns with students. With 100,000 kept, no reader waited over 15 ms for that or for the removal of 100,000 more. Changing `keep` or running `trust-clock` goes through them too, and a new post can wait about 0.2 s for it.

## Deleting a group
`delete-group NAME` takes a group out of every list, and it's then unknown to newsreaders and teachers alike. **It can't be undone.** If the group has any posts, it needs `--yes`, and otherwise changes nothing and exits with 1:

    $ tmp/main delete-group art
    classnews: art has 3 posts, so nothing was changed. To go ahead, add --yes
    $ tmp/main delete-group art --yes
    deleted art
    1 post will expire

**Its posts go with it,** pinned or not, unless they're also in another group. Such a post stays there with its number, its pin and its text, so its Xref still names the deleted group. It's kept for the longest days of the groups that it's still in, and the second line counts any posts that this makes due.

**The name is free again.** `group` adds it as a new, empty group on the school's days. Its numbers go on from the old group's, or newsreaders would take its first posts as already read.

A deletion takes effect all at once, however large the group is, and works when memory is full. Before it answers, the command spends up to 10 seconds freeing the posts' memory, taking turns with students. That's about 4 s for 100,000 posts, and the server frees any more over the next minutes, or after a download that's in the way has ended. A build from before this command won't start on the data once a group has been deleted.

## Restoring a backup
To take a backup, stop the server and copy the data folder. Take one after you pin posts or lengthen days, since a backup only has the pins and days of its time. A backup also doesn't know the numbers that were given out after it, and a newsreader takes a new post with one of those as read. So skip past them before any student can post:

1. If the server still runs, save what `courses` and `pins` print. Stop it, and put a copy of the backup in place of the data folder.
2. With the machine's clock right, start it where no newsreader looks: `tmp/main serve --listen 127.0.0.1:0 --no-expiry` takes a spare port on this machine alone. **Without `--no-expiry`, posts that are due by the backup's days and pins expire at once,** even if you've pinned them since.
3. Add again each group that was added since the backup, even one that you've since deleted. Do this before you skip, or it may start at 1.
4. Run `tmp/main skip COUNT`, with more than the numbers that any one group can have used or skipped since the backup. COUNT is from 1 to 1,000,000, and you can run it again for more.
5. Redo the pins and the longer days that were set since the backup, for the school and for each group.
6. Redo the removals and deletions, as those posts and groups are back, and any unpinning, shorter days or new description. If you had set a deleted course up afresh, add it again, with its days. Check the result with `courses` and `pins`.
7. If the backup is over 14 days old, check the clock and run `trust-clock`. It says how many posts would expire, if any, and then needs `--yes`.
8. Stop the server, take a new backup, and start it at its usual address, without `--no-expiry`. Whatever is due then expires.

With `--no-expiry`, no post expires during that run, and the log says so at startup. It isn't saved. All else works as usual, including what's due and what needs `--yes`.

`skip` prints how many groups it raised, and can't be undone. It also raises the names of deleted groups, but doesn't count them. Articles and readers' places stay as they are. If any group would have no number left, it exits with 1 and changes nothing.

## A wrong clock
The server keeps its own time in the data folder, and a folder without one starts from the machine's clock. (A build from before it did so won't start on that folder again.) That time follows the clock, but stands still while the clock is behind it, or more than 14 days ahead of it. DATE and expiry go by the server's time. A post arrives, and a group is added, at the later of that time and the clock.

When the two come to differ by more than an hour, the server logs that once. While they do, each of the teacher's other commands also warns on standard error, with both times.

`trust-clock` sets the server's time to the clock's, in either direction, and prints it. Check the clock before you add `--yes`, since posts that are due by it expire within a minute. The limits are:
- **A jump of up to 14 days is believed,** counting from when the server last read the clock, which it does every minute. So a clock that's wrong by that much can expire posts that much early, with no warning. Once it's put right, the server's time waits for it to catch up.
- **A server that was off for longer needs `trust-clock`.** Until then, DATE stands still and no more posts come due.
- **Trusting a clock that's behind can make NEWNEWS miss posts,** and NEWGROUPS groups, for a student who had already asked DATE.
- A post that's made while the clock is ahead is kept for that much longer, and NEWNEWS lists it at each visit until that time comes.

## Commands
| For | Commands |
|-|-|
| The session | CAPABILITIES, MODE READER, HELP, QUIT |
| Groups | GROUP, LISTGROUP, LIST, LIST ACTIVE, LIST ACTIVE.TIMES, LIST NEWSGROUPS |
| Articles | ARTICLE, HEAD, BODY, STAT, NEXT, LAST, POST |
| Overviews | OVER, HDR, LIST OVERVIEW.FMT, LIST HEADERS, and the older XOVER and XHDR |
| What's new | DATE, NEWGROUPS, NEWNEWS |

**An article's first line decides where it ends.** If that line ends with CRLF, only CRLF, dot, CRLF ends the article. Any other lone dot is text, and so is any dot just after a bare LF. If it ends with LF alone, the first lone dot ends the article, so such a client has to double every dot that starts a line, or its post is cut short there and the rest is read as commands. Either way, a bare LF is stored as CRLF.

## What's proved
The proofs have these limits:
- They take the store's own code on trust, and are about work that doesn't panic or run out of memory.
- They start from sound data. A new data folder is sound and every change keeps it so, but a folder isn't checked when it's opened.
- They cover each job, and not the way to it or back. It's only tested that a command is read rightly, that it asks for the right job on the right post or group, and that the right response, message or exit code is sent.
- Where they say "only a teacher", they mean a command on the teacher's socket. Who can open that socket is only tested, and so is that only `--yes` confirms a command.

**Every change to the saved data** keeps these rules, which are also checked as the server runs:
- No article gets a number that its group has used or skipped, even if the group is deleted and added again.
- No stored article is edited, and none is stored under the message ID of one that was removed or has expired.
- An article, its body and its numbers are stored together and go together, with any pin. Only its ID and when it went are then kept. The exception is a deleted group: a cross-post loses just its number there, and the group's other posts stay, hidden, until they're cleared.
- A group is deleted whole, with its days and all of its numbers.
- Only `trust-clock` moves the server's time back, or more than 14 days ahead at once. That time is never moved past the clock, as the store reads it.
- No post arrives, and no group is added, before the server's time.

**Each job:**
- **Posting.** If there's room, a post that has been parsed is filed exactly when its ID is new, and each group that it names exists and has a number left. It gets the next number in each, its headers and body are stored as they were parsed, and no other post changes. Parsing it, what its Xref says, and its reaching the disk are only tested.
- **Removing.** A removal takes that post out of all its groups, and touches no other. Only a teacher, expiry and the clearing of deleted groups can remove one.
- **Deleting a group.** Only a teacher can. It takes all of that group's numbers and no others, and a post stays, with its text and pin, exactly if it's in another group. Without `--yes`, it takes no post out of any group, and the clearing afterward never does. It's only tested that the teacher's other commands and a group's count ignore the hidden posts, and that they're all cleared in the end.
- **Skipping.** It raises every group's next number by the count, and touches no article. It's refused, and changes nothing, exactly when a group would have no number left. That deleted names rise too is only tested.
- **Expiry takes nothing early.** A sweep keeps every post that's pinned, or that has days left by the server's time in any group that it's still in. It changes no pin or days. With `--no-expiry`, no post expires at all. That the flag is read rightly is only tested.
- **A sweep that succeeds has seen that no post is still due.** That sweeps run, succeed and end in time is only tested.
- **Days and pins.** Only a teacher can set a pin or a group's days, and nothing that a newsreader sends changes them or the school's days. That a teacher's command sets just what it names is only tested.
- **No loss by accident.** Without `--yes`, a command that would make a post due is refused, and no other is refused for that reason. That the store then discards its change, and the number of posts in the message, are only tested.
- **The server's time.** Only a teacher can run `trust-clock`, and DATE gives no time but the saved one. That this time keeps up with a right clock, and the warnings, are only tested.
- **A reader's place.** Only GROUP, LISTGROUP, NEXT, LAST and a fetch by number move a reader, and not if they're refused. Selecting a group goes to its first article. A step goes from the current article to the nearest one in that direction, whenever there is one. That a malformed command moves nothing is only tested.
- **Fetching.** A fetch finds just the article that's asked for, whenever it's there, and never a removed one. That its text is what's then sent is only tested.
- **Lists.** A NEWNEWS that finishes has picked just the articles that arrived at or after its time, and are still in a group that its pattern matches. A LISTGROUP that finishes has picked just the group's numbers in its range. Matching a pattern, and that each is sent once and in order, are only tested.
- **Dot-stuffing** a line never makes it look like the end of an article, and unstuffing gives the same line back. That every line is sent that way is only tested.

## What's only tested
Everything else, including these:
- Accepted posts, removals, deletions, pins, days, used numbers and the time that DATE gave survive crashes, power failures and a full disk, in a simulation.
- An article comes back byte for byte as it was posted, and overviews, NEWGROUPS, and a group's count and marks are right.
- No post falls between two visits, even if it's being saved as DATE is answered. That, DATE and expiry agree with a model (src/clock_model.tests) while the clock jumps either way.
- A backup that's restored and skipped past gives out no number again.
- The whole server agrees with a plain model (src/model.tests) on posts, removals, deletions, skips, days, pins, refusals, `courses`, `pins`, expiry, fetches, steps, overviews, NEWNEWS and malformed commands.
- Students can read, and a teacher can make room by removing posts or deleting a group, when memory is full. A long search doesn't hold up other students.
- Posts in up to 16,000 groups each expire, and are cleared after a deletion, when memory is full.
- With memory full and downloads stalled, the teacher and other students are answered through a deletion, expiry and removals. A download is ended only as described above.
- Due posts expire from behind 100,000 that are kept, while a student is answered. No Subject can send a control character through `pins`.
- It works with Python's nntplib, the largest articles and 100 students at once (test/).

## The code
- **main.stet** reads the command line, and **teacher.stet** is both ends of the teacher's commands, with their lists in **kept.stet**.
- **state.stet** has the saved data and its rules, **expiry.stet** sweeps it of due posts and of what deleted groups left, and **timekeeping.stet** keeps its time. **room.stet** lends out snapshots of it, and says when a removal may go ahead.
- **talk.stet** handles a connection, whose place is in **cursor.stet**. **commands.stet** parses each line, with **wildmat.stet** and **dates.stet**.
- **reading.stet**, **lists.stet**, **overview.stet**, **whats_new.stet** and **receiving.stet** respond, through **wire.stet**. **posting.stet** parses a posted article.
