# classnews

An NNTP server (RFC 3977) for an evening school, with one newsgroup for each course.
