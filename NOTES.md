# Notes

## Open questions
- **What is a current article once it has been removed?** RFC 3977 doesn't quite say. Here, fetching it gets 420, but NEXT and LAST still step on from its number, so that a reader isn't stranded.
- **What if the machine's clock is wrong?** Arrival times follow it. If it's set back, NEWNEWS can miss the posts that arrive until it has caught up, and if it jumps ahead, posts expire early. Article numbers don't depend on it.

## Rules that must always hold
1. **A number that I've seen never means another post.** A group's numbers only go up, through removal, expiry, an empty group, a restart and a crash.
2. **I don't lose my place.** My current group and article move only as RFC 3977 says. A failed request, a fetch by message ID and other people's connections leave them alone.
3. **Stepping shows me every post that's still there,** in order, and none that's gone.
4. **A post that was accepted is kept as I wrote it,** in every group that it names, until a teacher removes it or it's old enough to expire.
5. **A removed post stays gone.** No command shows it, and sending it again with the same message ID doesn't bring it back.
6. **Only a teacher on the server's machine can remove a post.** Nothing that a newsreader sends can.
7. **Asking what's new misses nothing** that arrived since the time that DATE gave me.
