# Reviews

## 2027-01-06, of 060e3b1
One bug was found. It loses no post and reuses no number.

### Bug: posts in very many groups can stop all expiry
**Input.** Run with `STET_MEMORY=48M` and 602 groups. Have 200 short posts that are each cross-posted to 600 of them (`art`, and `evening.course-0` to `evening.course-598`), and one later post in `french` alone. All arrived over 8 days ago (I back-dated them, as test/many_kept.stet does). The data takes 16 MB, and new posts are accepted. Run `keep 5 --yes`, which prints `201 posts will expire`.

**Right answer.** All 201 go within a minute or so, "however many are due at once" (NOTES.md, rule 8), and students are answered meanwhile.

**What it did.** After three sweeps, `GROUP french` still gave `211 1 1 1 french`. Each sweep logged `can't remove expired posts, but will try again: memory is full, so nothing was saved`. So the ordinary post behind the others doesn't expire either.

It takes a school with a hundred groups or more and a limit on memory, but then anyone can send such posts. With 200 to 210 of them:

| Groups in each post | Memory | What happened |
|-|-|-|
| 300 | 48M, full | They expired. |
| 400 | 48M, full | None expired, so every new post went on getting 441. |
| 101, with names of about 250 bytes | 48M, full | The same. |
| 1,000 | 128M, full | The same, and a restart didn't end it. |
| 600 | 48M, full | The same. Just after a restart, `delete-group` of another group got "the server didn't answer", and a new connection was reset. |
| 1,000 | 64M, with 26 MB used | The sweep failed, and a student who was only sending GROUP was reset. |
| 2,500 | 256M, full | The same. |
| 3,000 | no limit | They expired. |

### For the owner to decide
I saw each of these. They follow from the design or from the server library, but could hurt a user.
1. **Replacing the data folder while the server runs loses posts without warning.** I moved it aside and put a copy in its place. The next post got 240 as `art:6`, and nothing was logged. After a restart it was gone, and 6 went to another post. README.md does say to stop the server first.
2. **A log that's cut short after a crash gives out numbers again.** With five posts, a kill and the end of `state.1` cut off, the server started with three, and gave out 4 again. It logs the bytes that it dropped, but nothing tells a teacher to `skip`. After a clean stop, it refuses such a folder.
3. **A restore expires posts that were pinned since the backup,** as it starts. README.md's only way round that is to set the machine's clock back.
4. **Removed posts' IDs take memory for ever, and no command frees it.** At 48M, I filled a group with short posts that had IDs of about 240 bytes, and deleted it, 14 times. The room fell from 13,636 posts to 1,226.
5. **One slow download keeps a teacher from making room.** With memory full and a student slowly reading `OVER 1-`, posts still got 441 after their group of 40,000 was deleted or had expired, until that student left.
6. **A newsreader that stops reading for a minute partway through a response is reset,** though NOTES.md only names ten idle minutes. A pause of 45 s was fine, and one of 90 s wasn't. Nor was reading at 1 KB/s.
7. **After a break of over 14 days, expiry stops until a teacher runs `trust-clock`,** and NEWNEWS repeats what it listed. Only the log and the teacher's commands say so. If the year has turned, `NEWNEWS * 270106 000000` means 1927, and lists everything.
8. **A removed post that had no Message-ID of its own can be sent again,** and is accepted as a new one.
9. **A name that has used its last number can't be set up afresh.** `group` adds it again, but it takes no posts. Once it's empty, its low mark is 2147483648, which is over RFC 3977's limit. Getting there took over 2,000 skips.

### Tried, with no fault found
All of this was on the built program. Its clock wasn't moved, and a full disk and a power failure weren't tried.
- **Commands:** the edges of numbers, ranges, dates, wildmats and line lengths, a reader's place after refusals, and the teacher's odd names and flags.
- **Posts:** dots, folds, commands inside a body, a fetched article posted again, exactly 1 MiB and a byte more, and a connection that ends mid-post.
- **Races and restarts:** 40 kills and stops among 60,000 posts, with removals, skips, and a group being deleted and added again. No accepted post was lost, none came back, and no number changed its post. Also 40 senders of one ID, 3,000 connections and 200 teachers at once.
- **Files:** damaged and missing ones, a folder behind a link, a second server on the same folder or socket, and a restore with `skip`.
- **Size:** 800,000 posts, with expiry, a kill just after a deletion, and the name used again before its rows were cleared. With memory full: expiry, deletion and restarts, with the largest bodies, headers and IDs.

## 2027-01-06, of a976f32
This looked where the review above didn't, at the same code, so that one's bug is still open. Two small bugs were found. Neither loses a post or reuses a number.

All of it was on the built program. For a moving clock, a small or failing disk and a power failure, I ran it under a tracer that changed what its system calls returned, so those were simulated.

### Bug: after a restore by README.md's steps, NEWGROUPS can miss a course
**Input.** Take a backup on 6 January. On the 7th, a student asks DATE. On the 8th, run `group maths M`. On the 9th, restore the backup as README.md says: set the clock to before the backup (step 2), add `maths` again (3), skip (4), put the clock right (5) and restart. The student then sends NEWGROUPS with the time that DATE gave.

**Right answer.** It lists `maths`, which was added after that DATE, both times. It did before the restore, and does after one that leaves the clock alone. NOTES.md's rule 7 excepts a teacher's moving the server's time back, but README.md only warns of that for `trust-clock`, which wasn't run.

**What it did.** It gave 231 and an empty list, with no warning of this. A newsreader that relies on NEWGROUPS never offers that course. LIST and NEWNEWS aren't affected.

### Bug: with the disk over half full of posts, a removed post's text isn't erased
**Input.** On a 100 MB disk, post one short article and then 1,800 of 30 KB, so that the data takes 63 MB. Remove the first, and let three days pass with the server running.

**Right answer.** Its text has left the data folder, as NOTES.md says that it "can stay in the store's files for a day". With room on the disk, it went within hours.

**What it did.** The text was still in `state.1`, so a backup would have it. The log said `removed data hasn't been erased yet, because compaction failed`, but `remove` gave no warning. No command showed the post.

### For the owner to decide
I saw each of these. The first three come from the store, which needs room for a second copy of its data. README.md doesn't say so.
1. **A crash during posting can leave the server read-only while the disk has room.** With 62 MB on a 100 MB disk, it did after four kills out of four. Every post got 441 and `remove` failed, until the disk had room for a copy. The log says how much to free. A kill while it was idle did no harm.
2. **Once posts have filled the disk, expiry and deletion don't free it.** All 2,005 posts expired, and new ones still got 441 a day later, or after a restart. Freeing 1 MB elsewhere on the disk ended it.
3. **Deleting a large group on a full disk stops a teacher from removing anything else.** `remove` worked until a group of 25,664 posts was deleted to make room. That freed nothing and spent the store's reserve, and `remove` then failed, even after a restart.
4. **A clock that slips less than 14 days ahead expires posts with no warning.** With `keep 10` and a slip of 13 days, a new post went at the next sweep, and nothing was logged.
5. **Following the warning about the clock can make NEWNEWS miss posts.** Once that slip was put right, the teacher was told "If the clock is right, run trust-clock". That took no `--yes` and gave no caution. A student who had asked DATE during the slip then missed the next post, as README.md says.
6. **A post that's made while the clock is a year ahead outlasts its days,** and is new at every visit.
7. **After a restore, a post that was both made and removed since the backup can come back.** Step 6 can't redo its removal, as there's no such post, and it's accepted if it's sent again.
8. **Many large posts at once are reset, and don't get 441.** Of 100 posts of 0.9 MB to an empty server, 20 were at `STET_MEMORY=256M`, and 78 at 64M. None of those was stored, and readers were still answered.
9. **A body with a dot between two bare LFs is cut off there, and gets 240.** The rest is read as commands. It takes a client that ends its lines with CRLF but passes a bare LF through.

### Tried, with no fault found
- **Failures among racing posts, removals and visits:** 161 kills, stops and power failures among 8,000 accepted posts, with the disk filling, writes and syncs failing, and the clock jumping up to 400 days either way. No accepted post was lost, no refused or removed one appeared, no number changed its post, DATE never went back, and NEWNEWS missed nothing.
- **The clock:** jumps of 30 s to 400 days while running, and restarts in 1969, 1970 and 2110. The runtime stops in 2300, which is past what Linux can be set to.
- **Upgrades:** data from the builds before each of the last three tickets, after a stop and after a kill. It read the same, and each old build refused newer data and left it usable.
- **Time limits,** in real time: ten idle minutes, a slow post, and pipelined posts that took over ten minutes in all.
- **Hogging:** thousands of pipelined GROUP, LIST, OVER and HDR commands, with 100,000 posts and long wildmats. Another student waited about 10 ms at most. Posting and the teacher's commands worked with every connection taken.
- **Odds and ends:** half-closed connections, the longest descriptions and IDs made of quotes and backslashes, `--socket` naming a data file, and one data folder inside another.
