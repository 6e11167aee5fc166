# Reviews

## 2027-01-06, of 060e3b1
One bug was found. It loses no post and reuses no number.

### Bug: posts in very many groups can stop all expiry
**Input.** Run with `STET_MEMORY=48M` and 602 groups. Have 200 short posts that are each cross-posted to 600 of them (`art`, and `evening.course-0` to `evening.course-598`), and one later post in `french` alone. All arrived over 8 days ago (I back-dated them, as test/many_kept.stet does). The data takes 16 MB, and new posts are accepted. Run `keep 5 --yes`, which prints `201 posts will expire`.

**Right answer.** All 201 go within a minute or so, "however many are due at once" (NOTES.md, rule 8), and students are answered meanwhile.

**What it did.** After three sweeps, `GROUP french` still gave `211 1 1 1 french`. Each sweep logged `can't remove expired posts, but will try again: memory is full, so nothing was saved`. So the ordinary post behind the others doesn't expire either.

It takes a school with a hundred groups or more and a limit on memory, but then anyone can send such posts. With 200 to 210 of them:

| Groups in each post | Memory | What happened |
|-|-|-|
| 300 | 48M, full | They expired. |
| 400 | 48M, full | None expired, so every new post went on getting 441. |
| 101, with names of about 250 bytes | 48M, full | The same. |
| 1,000 | 128M, full | The same, and a restart didn't end it. |
| 600 | 48M, full | The same. Just after a restart, `delete-group` of another group got "the server didn't answer", and a new connection was reset. |
| 1,000 | 64M, with 26 MB used | The sweep failed, and a student who was only sending GROUP was reset. |
| 2,500 | 256M, full | The same. |
| 3,000 | no limit | They expired. |

### For the owner to decide
I saw each of these. They follow from the design or from the server library, but could hurt a user.
1. **Replacing the data folder while the server runs loses posts without warning.** I moved it aside and put a copy in its place. The next post got 240 as `art:6`, and nothing was logged. After a restart it was gone, and 6 went to another post. README.md does say to stop the server first.
2. **A log that's cut short after a crash gives out numbers again.** With five posts, a kill and the end of `state.1` cut off, the server started with three, and gave out 4 again. It logs the bytes that it dropped, but nothing tells a teacher to `skip`. After a clean stop, it refuses such a folder.
3. **A restore expires posts that were pinned since the backup,** as it starts. README.md's only way round that is to set the machine's clock back.
4. **Removed posts' IDs take memory for ever, and no command frees it.** At 48M, I filled a group with short posts that had IDs of about 240 bytes, and deleted it, 14 times. The room fell from 13,636 posts to 1,226.
5. **One slow download keeps a teacher from making room.** With memory full and a student slowly reading `OVER 1-`, posts still got 441 after their group of 40,000 was deleted or had expired, until that student left.
6. **A newsreader that stops reading for a minute partway through a response is reset,** though NOTES.md only names ten idle minutes. A pause of 45 s was fine, and one of 90 s wasn't. Nor was reading at 1 KB/s.
7. **After a break of over 14 days, expiry stops until a teacher runs `trust-clock`,** and NEWNEWS repeats what it listed. Only the log and the teacher's commands say so. If the year has turned, `NEWNEWS * 270106 000000` means 1927, and lists everything.
8. **A removed post that had no Message-ID of its own can be sent again,** and is accepted as a new one.
9. **A name that has used its last number can't be set up afresh.** `group` adds it again, but it takes no posts. Once it's empty, its low mark is 2147483648, which is over RFC 3977's limit. Getting there took over 2,000 skips.

### Tried, with no fault found
All of this was on the built program. Its clock wasn't moved, and a full disk and a power failure weren't tried.
- **Commands:** the edges of numbers, ranges, dates, wildmats and line lengths, a reader's place after refusals, and the teacher's odd names and flags.
- **Posts:** dots, folds, commands inside a body, a fetched article posted again, exactly 1 MiB and a byte more, and a connection that ends mid-post.
- **Races and restarts:** 40 kills and stops among 60,000 posts, with removals, skips, and a group being deleted and added again. No accepted post was lost, none came back, and no number changed its post. Also 40 senders of one ID, 3,000 connections and 200 teachers at once.
- **Files:** damaged and missing ones, a folder behind a link, a second server on the same folder or socket, and a restore with `skip`.
- **Size:** 800,000 posts, with expiry, a kill just after a deletion, and the name used again before its rows were cleared. With memory full: expiry, deletion and restarts, with the largest bodies, headers and IDs.
