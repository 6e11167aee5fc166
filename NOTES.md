# Notes

## Rules that must always hold
1. **A number that I've seen never means another post.** A group's numbers only go up, through removal, expiry, an empty group, a restart and a crash, and when a group is deleted and its name is used again. A number that was used or skipped is never given out. After a restore, that takes a teacher's `skip`.
2. **I don't lose my place.** My current group and article move only as RFC 3977 says. A failed request, a fetch by message ID and other people's connections leave them alone.
3. **Stepping shows me every post that's still there,** in order, and none that's gone.
4. **A post that was accepted is kept as I wrote it,** in every group that it names, until a teacher removes it or deletes that group, or it's due. It's kept whole, and none of its text is run as a command. A post is *due* when it isn't pinned, and the longest days of the groups that it's still in are up by the server's time. Only a teacher can move that time back, or more than 14 days ahead at once.
5. **A removed post stays gone.** No command shows it, and sending it again with the same message ID doesn't bring it back.
6. **Only a teacher on the server's machine can remove a post or delete a group,** or change a pin or a group's days. Nothing that a newsreader sends can.
7. **Asking what's new misses nothing** that was accepted since DATE answered me, whatever the clock does, unless a teacher moves the server's time back.
8. **A post that's due expires within a minute or so,** however many are due at once, however many groups they're in, and however many older posts are being kept, even with memory full. The one exception is that **no post expires during a run with `--no-expiry`.**
9. **Without `--yes`, no teacher's command makes a post due, and deleting a group loses no post.**
10. **A deletion happens whole or not at all,** and once it's reported, it survives a crash. Whatever it leaves is cleared, even with memory full.
11. **Making room never costs the teacher an answer, or another student their connection.** Only a response that holds it up can be ended, without its final dot. The one exception is a post in thousands of groups, since a post has no limit on its groups. Removing it with memory full can reset a student who is sending a large post just then.

## Other rules
### Reading
- An empty group reports its next number as its low mark, and one less as its high mark. Otherwise the marks are its first and last articles, so removing the latest post lowers the high mark.
- A current article that has been removed gets 420, and NEXT and LAST step on from its number.
- XOVER and XHDR get 420 for a range with no articles, as in RFC 2980. OVER and HDR get 423.
- A response shows one moment, so one that had already begun can still show a removed post.
- There's no limit on the posts or connections from one address, since a class may share one.

### Posting
- A post needs From, Subject and Newsgroups. Message-ID, Date and Path are added if they're missing, and Xref is always the server's. A blank or malformed Date isn't replaced.
- A post is rejected whole if any group that it names doesn't exist, if it's over 1 MiB or its headers are over 64 KiB, if it has a NUL or a stray CR, or if it repeats From, Subject, Newsgroups, Message-ID, Date or References.
- A message ID is accepted only once, ever, even if its post has expired or gone with its group. So it's safe to send a post again after a lost response, if the newsreader gave it an ID.
- If a disk failure leaves it unknown whether a post was saved, the connection is reset with no response. It's closed if one post takes ten minutes to arrive.
- An article's first line decides where it ends. If that ends with CRLF, only CRLF, dot, CRLF ends the article, and any other lone dot, or a dot just after a bare LF, is text. If it ends with LF alone, the first lone dot ends the article, so such a client has to double every dot that starts a line.
- A command may end with LF alone. In a post, a bare LF is stored as CRLF, and counts as two bytes toward the limits.
- A header's colon is always followed by a space on the same line. That's added if it had none, and takes the place of a tab or a fold there.

### Groups
- A group's name is up to 255 bytes of ASCII letters, digits, `+`, `-` and `_`, in words joined by dots, and its case matters.
- A group takes no more posts once it has used number 2,147,483,647. `skip` fails if it would leave any group without a number.
- `skip` prints how many groups it raised, and leaves articles and readers where they are. It raises a deleted name too, but doesn't count it, and never fails because of it.
- A deleted group is in no list, and is unknown to newsreaders and teachers alike. A post that's also in another group stays there with its number, its pin and its text, so its Xref still names the deleted group.
- A group that's added under a deleted one's name is empty, follows the school's days, and goes on from the old numbers. So after three posts, a new `art` gives `211 0 4 3 art`.
- A reader whose current group is deleted keeps their place, and is answered as if its posts had been removed, except that a bare LISTGROUP gets 411. If the name is used again, they're in the new group.

### Expiry and making room
- Days are from 1 to 36,500, and apply to existing posts too. A group's own days may be longer or shorter than the school's, or the same, and outlast a later `keep` or a new description.
- NEWNEWS, like expiry, goes by when a post arrived, and not by its Date, which may be from days offline. Unpinning doesn't change that time, and newsreaders see no sign of a pin.
- Expiry runs at startup and every minute, and takes a cross-post from all its groups at once. Until then a due post can be read, `courses` counts it, and a pin or longer days still save it.
- `--no-expiry` is logged at startup, and isn't saved. It doesn't change what's due, or what needs `--yes`.
- `delete-group` takes effect at once, and then spends up to 10 seconds freeing memory before it answers. The server frees any more over the next minutes.
- When memory is short, expiry and `remove` end a response that holds them up and has taken over 25 seconds, even if it's still being read. Once they have waited that long, new multi-line responses wait for them in turn. The clearing of a deleted group ends none.

### The teacher's commands
- Only `keep`, `unpin`, `delete-group` and `trust-clock` take `--yes`. If they then make posts due, a second line counts those, as in `3 posts will expire`. A post that was already due isn't counted, and needs no `--yes`.
- An unknown group or post exits with 1, and a name that none could have with 2.
- A count in a sentence has commas, as in `1,000 posts would expire`. The numbers in a list have none.
- A list has tabs between its fields, no heading, and no limit on its length. It shows one moment. If the server stops partway through it, none of it is printed, and the command exits with 1.
- `courses` is in byte order of name. `pins` is in order of arrival and then of ID, and gives just the places that a post still has, written as in Xref.
- In `pins`, a tab in a Subject is a space, as in OVER. Any other character in U+0000 to U+001F or U+007F to U+009F is shown as `?`, and so is each byte that isn't valid UTF-8.

### The server's time
- A data folder that has no time starts from the clock. A jump is measured from when the server last read the clock, and `trust-clock` works in either direction.
- DATE gives the server's time. A post arrives, and a group is added, at the later of that time and the clock.
- That time is saved at startup, every minute, at a clean stop, and with each DATE, post and teacher's command. While it can't be saved, DATE gives the last time that was, or 403 if there's none. If that lasts over 14 days, it takes `trust-clock`.
- A teacher's warning about the clock goes to standard error, with both times. The server also logs it within a minute, unless the disk is full, and not again, even after a restart, until they have agreed.
- In NEWNEWS and NEWGROUPS, a year of two digits is the latest such year by the server's time. A Date header that the server adds is from the clock.
