# Notes

## Rules that must always hold
1. **A number that I've seen never means another post.** A group's numbers only go up, through removal, expiry, an empty group, a restart and a crash, and when a group is deleted and its name is used again. A number that was used or skipped is never given out. After a restore, that takes a teacher's `skip`.
2. **I don't lose my place.** My current group and article move only as RFC 3977 says. A failed request, a fetch by message ID and other people's connections leave them alone.
3. **Stepping shows me every post that's still there,** in order, and none that's gone.
4. **A post that was accepted is kept as I wrote it,** in every group that it names, until a teacher removes it or deletes that group, or it's due. It's kept whole, and none of its text is run as a command. A post is *due* when it isn't pinned, and the longest days of the groups that it's still in are up by the server's time. Only a teacher can move that time back, or more than 14 days ahead at once.
5. **A removed post stays gone.** No command shows it, and sending it again with the same message ID doesn't bring it back.
6. **Only a teacher on the server's machine can remove a post or delete a group,** or change a pin or a group's days. Nothing that a newsreader sends can.
7. **Asking what's new misses nothing** that was accepted since DATE answered me, whatever the clock does, unless a teacher moves the server's time back.
8. **A post that's due expires within a minute or so,** however many are due at once, however many groups they're in, and however many older posts are being kept, even with memory full. The one exception is that **no post expires during a run with `--no-expiry`.**
9. **Without `--yes`, no teacher's command makes a post due, and deleting a group loses no post.**
10. **A deletion happens whole or not at all,** and once it's reported, it survives a crash. Whatever it leaves is cleared, even with memory full.
11. **Making room never costs the teacher an answer, or another student their connection.** Only a response that holds it up can be ended, without its final dot. The one exception is a post in thousands of groups, since a post has no limit on its groups. Removing it with memory full can reset a student who is sending a large post just then.

## Other rules
- An empty group reports its next number as its low mark, and one less as its high mark. Otherwise the marks are its first and last articles, so removing the latest post lowers the high mark.
- A current article that has been removed gets 420, and NEXT and LAST step on from its number.
- XOVER and XHDR get 420 for a range with no articles, as in RFC 2980. OVER and HDR get 423.
- A post needs From, Subject and Newsgroups. Message-ID, Date and Path are added if they're missing, and Xref is always the server's.
- A blank or malformed Date is kept as it was sent.
- A post is rejected whole if any group that it names doesn't exist, if it's over 1 MiB or its headers are over 64 KiB, if it has a NUL or a stray CR, or if it repeats From, Subject, Newsgroups, Message-ID, Date or References.
- A message ID is accepted only once, ever. So it's safe to send a post again after a lost response, if the newsreader gave it an ID.
- If a disk failure leaves it unknown whether a post was saved, the connection is reset with no response.
- A command may end with LF alone. In a post, a bare LF counts as two bytes toward the limits, since it's stored as CRLF.
- A header's colon is always followed by a space on the same line. That's added if it had none, and takes the place of a tab or a fold there.
- Expiry and NEWNEWS go by when a post arrived, and not by its Date, which may be from days offline. Expiry runs at startup and every minute, and a post can be read until then.
- Until a due post has expired, `courses` counts it, and a pin or longer days still save it.
- A group that's given the same days as the school has them as its own, and doesn't follow a later `keep`.
- Only `keep`, `unpin`, `delete-group` and `trust-clock` take `--yes`. A name that no group or post could have exits with 2, as it does for `remove`.
- A count in a sentence has commas, as in `1,000 posts would expire`. The numbers in a list have none.
- In `pins`, the control characters are U+0000 to U+001F and U+007F to U+009F. A tab in a Subject is a space, as in OVER.
- Each list shows one moment. If the server stops partway through it, none of it is printed, and the command exits with 1.
- The server's time is saved at startup, every minute, at a clean stop, and with each DATE, post and teacher's command. While it can't be saved, DATE gives the last time that was, or 403 if there's none. If that lasts over 14 days, it takes `trust-clock`.
- That the clock and the server's time differ is logged within a minute, unless the disk is full. It isn't logged again, even after a restart, until they have agreed.
- In NEWNEWS and NEWGROUPS, a year of two digits is the latest such year by the server's time. A Date header that the server adds is from the clock.
- Removing a cross-posted article removes it from all its groups. A response that had already begun can still show it, and keeps it in memory until it ends. Its text can stay in the store's files for a day, or for longer if the disk has no room for a copy of them.
- When memory is too short to remove posts beside the responses that are under way, the removal waits for them. Expiry and `remove` end any that has taken over 25 seconds, even if it's still being read. Once they have waited that long, new multi-line responses wait for them in turn. The clearing of a deleted group ends none.
- A group that's added under a deleted one's name goes on from that one's numbers, by rule 1. So after three posts, a new `art` gives `211 0 4 3 art`. It has none of the old one's posts, even those whose Xref names it.
- `skip` raises a deleted name's next number too, but doesn't count it as a group, and never fails because of it.
- A reader whose current group is deleted keeps their place, and is answered as if its posts had been removed, except that a bare LISTGROUP gets 411. If the name is used again, they're in the new group.
- A post that goes with its group is removed as by `remove`, so its message ID isn't accepted again.
- A group's name is up to 255 bytes of ASCII letters, digits, `+`, `-` and `_`, in words joined by dots, and its case matters.
- A group takes no more posts once it has used number 2,147,483,647, and every `skip` fails until it's deleted.
- A connection is closed if one post takes ten minutes to arrive.
- There's no limit on the posts or connections from one address, since a class may share one.
