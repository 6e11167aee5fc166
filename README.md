# classnews

An NNTP server (RFC 3977) for an evening school, with one newsgroup for each course. Students download the discussions with any newsreader, and post their replies when they reconnect. A teacher can remove posts, and old ones expire.

There's no sign-in, so anyone who can reach the port can read, and can post under any name. [OMITTED.md](OMITTED.md) lists all that's left out, and [NOTES.md](NOTES.md) has the finer rules.

## Running it
`stet build` writes the program to tmp/main. Start the server, and point a newsreader at its address:

    tmp/main serve --listen 127.0.0.1:1119

While it runs, a teacher gives commands from the same folder, as the same user:

    tmp/main group evening.french "French for beginners"   # add a course, or describe it anew
    tmp/main remove evening.french:1                       # remove a post, as its Xref header names it
    tmp/main remove '<1@example.org>'                      # or by its Message-ID
    tmp/main keep 90                                       # keep posts for 90 days (180 at first)
    tmp/main keep                                          # show that setting

Removal can't be undone, and a shorter `keep` applies to existing posts within a minute. The commands go through the socket `teacher.sock`, or the one that `--socket` names.

Everything is saved in the folder `data`, or the one that `serve --data` names. **That folder is what remembers the article numbers.** An empty one starts again from 1, and an old backup from where it was taken. After the first run, set `DATA_THERE=1`, so that the server won't start without it.

The posts are also held in memory, where 100,000 of 2 KB take about 270 MB. When memory or the disk is full, posts are refused and reading goes on.

## Commands
| For | Commands |
|-|-|
| The session | CAPABILITIES, MODE READER, HELP, QUIT |
| Groups | GROUP, LISTGROUP, LIST, LIST ACTIVE, LIST ACTIVE.TIMES, LIST NEWSGROUPS |
| Articles | ARTICLE, HEAD, BODY, STAT, NEXT, LAST, POST |
| Overviews | OVER, HDR, LIST OVERVIEW.FMT, LIST HEADERS, and the older XOVER and XHDR |
| What's new | DATE, NEWGROUPS, NEWNEWS |

## What's proved
These take the store's own code on trust.
- No change to the saved data gives an article a number that its group has used before, or makes a group forget the numbers that it has used.
- No change edits a stored article, or stores one under the message ID of one that was removed or has expired.
- An expiry sweep keeps every article that isn't yet old enough. That sweeps run, with the right time, and remove the old ones is only tested.
- Selecting a group goes to its first article. A step from a current article goes to the nearest number in that direction that still has an article, and succeeds whenever there is one. A selection, step or fetch that's refused leaves the reader's place alone, and so does a fetch by message ID. That each command asks for the right move, and words its response rightly, is only tested.
- Dot-stuffing a line never makes it look like the end of an article, and unstuffing gives the same line back.

The first two are also checked on every change as the server runs.

## What's only tested
Everything else, including these:
- Accepted posts, removals and used numbers survive crashes, power failures and a full disk, in a simulation.
- A removed post leaves all of its groups, and a newsreader can't remove one.
- An article comes back as it was posted, overviews are right, and NEWNEWS misses nothing since DATE.
- The whole server agrees with a plain model (src/model.tests), and works with Python's nntplib, the largest articles and 100 students at once (test/).

## The code
- **main.stet** reads the command line, and **teacher.stet** is both ends of the teacher's commands.
- **state.stet** has the saved data and its rules, and **expiry.stet** sweeps it.
- **talk.stet** handles a connection, whose place is in **cursor.stet**. **commands.stet** parses each line, with **wildmat.stet** and **dates.stet**.
- **reading.stet**, **lists.stet**, **overview.stet**, **whats_new.stet** and **receiving.stet** respond, through **wire.stet**. **posting.stet** parses a posted article.
