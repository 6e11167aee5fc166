# What's left out

A command that's named here gets 500, unless another code is given.

## From RFC 3977
- **Server-to-server feeds:** IHAVE, and transit mode. The server is always in reader mode, so MODE READER changes nothing.
- **LIST DISTRIB.PATS** gets 503. A Distribution header is kept, but has no effect.
- **Metadata** other than `:bytes` and `:lines` gets 503 from HDR.
- **Read-only and moderated groups.** Every group's status is `y`, and a post appears at once.
- **Reinstating** an article that was removed.
- **A local time zone.** NEWGROUPS and NEWNEWS read a time as UTC, even without GMT.

## Extensions
- **Authentication** (RFC 4643): AUTHINFO.
- **Encryption** (RFC 4642): STARTTLS, and TLS on a port of its own.
- **Streaming feeds** (RFC 4644): CHECK and TAKETHIS. MODE STREAM gets 501.
- **Compression** (RFC 8054): COMPRESS.
- **Further lists** (RFC 6048): LIST COUNTS, DISTRIBUTIONS, MODERATORS, MOTD and SUBSCRIPTIONS get 501.
- **Older commands** (RFC 977 and 2980), apart from XOVER and XHDR: SLAVE, XGTITLE, XINDEX, XPAT, XPATH, XREPLIC, XROVER and XTHREAD. So is the distributions argument of NEWGROUPS and NEWNEWS, which gets 501.

## From Netnews (RFC 5536 and 5537)
- **Control messages,** including a student's cancel of their own post, get 441. Without sign-in, anyone could forge one.
- **Supersedes, Expires and Approved** are kept as headers, but have no effect.
- **Injection-Date and Injection-Info** aren't added, and a Path that the newsreader sent isn't extended.
- **The syntax of headers** such as From, Date and References isn't checked. Only that of Message-ID and Newsgroups is.

## For the teacher
- Renaming a group, or undoing its deletion.
- Commands while the server is stopped.
- Quotas or bans for a student, since the server can't tell who is posting.
