import server/scenarios
import ./school { article, ask, block, code, post_text, status, teach, with_posts, with_school }

with scenarios

test "an overview has the fields that LIST OVERVIEW.FMT names, each on one line" {
  with_posts(1, () => {
    head = "From: bo\r\nSubject: Re:\tHome\r\n work\r\nNewsgroups: french,art\r\n"
      + "Date: 1 Jan 2020 19:00 +0100\r\nMessage-ID: <2@bo>\r\nReferences: <1@art>\r\n"
    _ = post_text("ann", "{head}\r\n..One\r\n\r\nThree\r\n")

    // The size counts each CRLF, but not the dot that was added in sending.
    size = block("ann", "ARTICLE <2@bo>", "220").sum(line => line.size + 2) - 1
    fields = "Re: Home work\tbo\t1 Jan 2020 19:00 +0100\t<2@bo>\t<1@art>\t{size}\t3"
      + "\tXref: classnews.invalid french:1 art:2"
    expect block("ann", "OVER <2@bo>", "224") == ["0\t{fields}"]
    _ = ask("ann", "GROUP art")
    expect block("ann", "{each("OVER", "XOVER")} 2", "224") == ["2\t{fields}"]
    expect block("ann", "LIST OVERVIEW.FMT", "215").join(" ")
      == "Subject: From: Date: Message-ID: References: :bytes :lines Xref:full"
    expect block("ann", "HDR :BYTES 2", "225") == ["2 {size}"]
    expect block("ann", "HDR :lines 1-", "225") == ["1 1", "2 3"]
    expect block("ann", "HDR references 1-2", "225") == ["1 ", "2 <1@art>"]
  })
}

test "overviews leave out removed articles, and don't move the current one" {
  with_posts(4, () => {
    _ = ask("ann", "GROUP art")
    _ = teach("remove art:3")
    expect block("ann", "OVER 2-", "224").map(line => copy line.cut('\t').0) == ["2", "4"]
    expect block("ann", "HDR Message-ID 4", "225") == ["4 <4@art>"]
    expect block("ann", "HDR Subject <2@art>", "225") == ["0 Homework"]
    expect block("ann", "XHDR Subject <2@art>", "221") == ["<2@art> Homework"]
    expect block("ann", "XHDR Subject", "221") == ["1 Homework"]
    expect status("ann", "STAT") == "223 1 <1@art>"
  })
}

test "an overview of nothing is told why" {
  with_posts(1, () => {
    command = each("OVER", "HDR Subject")
    for line in [command, "{command} 1-"] { expect code("ann", line) == "412" }
    _ = ask("ann", "GROUP french")
    expect code("ann", command) == "420"
    _ = ask("ann", "GROUP art")
    for range in ["2", "2-", "1-0"] { expect code("ann", "{command} {range}") == "423" }
    for range in ["-1", "1-2-3", "1 2"] { expect code("ann", "{command} {range}") == "501" }
    expect code("ann", "{command} <2@art>") == "430"
  })
}

test "HDR offers any header, and two kinds of metadata" {
  with_posts(1, () => {
    expect block("ann", "LIST HEADERS{each("", " msgid", " RANGE")}", "215")
      == [":", ":bytes", ":lines"]
    expect code("ann", "HDR :score <1@art>") == "503"
    for line in ["HDR", "HDR Subject: <1@art>", "LIST HEADERS ALL"] {
      expect code("ann", line) == "501"
    }
  })
}

test "Lines is a header like any other, and :lines is counted from the body" {
  with_posts(1, () => {
    _ = post_text("ann", "Lines: 7\r\n{article("<2@art>", "art")}")
    _ = ask("ann", "GROUP art")
    expect block("ann", "XHDR Lines 1-", "221") == ["1 ", "2 7"]
    expect block("ann", "HDR :lines 1-", "225") == ["1 1", "2 1"]
  })
}

test "an ID that's folded straight after its colon is shown without a blank before it" {
  with_school(() => {
    head = "From: bo\r\nSubject: Hi\r\nNewsgroups: art\r\nMessage-ID:\r\n <1@bo>\r\n"
    expect post_text("ann", head) == "240 <1@bo> Article received"
    expect block("ann", "OVER <1@bo>", "224")[0].split('\t').get(4) == some("<1@bo>")
    expect block("ann", "HDR Message-ID <1@bo>", "225") == ["0 <1@bo>"]
  })
}

test "XOVER of a range with no articles gets 420, as in RFC 2980" {
  with_posts(1, () => {
    _ = ask("ann", "GROUP art")
    expect code("ann", "XOVER 2-") == "420"
  })
}

test "a padded Message-ID is shown alone in overviews, and as it was sent in HEAD" {
  with_school(() => {
    _ = post_text("ann", "From: bo\r\nSubject:  Hi \r\nNewsgroups: art\r\nMessage-ID:  <f@x> \r\n")
    _ = ask("ann", "GROUP art")
    expect block("ann", "HEAD 1", "221").has("Message-ID:  <f@x> ")
    size = block("ann", "ARTICLE 1", "220").sum(line => line.size + 2)
    for command in ["OVER 1", "XOVER 1"] {
      fields = block("ann", command, "224")[0].split('\t').map(field => copy field)
      expect [fields[1], fields[4], fields[6]] == [" Hi ", "<f@x>", "{size}"]
    }

    expect block("ann", "HDR Message-ID 1", "225") == ["1 <f@x>"]
    expect block("ann", "XHDR message-id 1", "221") == ["1 <f@x>"]
  })
}

test "however its header is padded or folded, every overview gives the ID that STAT does" {
  blanks = ["", " ", "  ", "\t", " \t ", "\r\n ", " \r\n\t "]
  with_school(() => {
    for i, left in blanks {
      for j, right in blanks {
        id = "<{i}.{j}@x>"
        head = "From: bo\r\nSubject: Hi\r\nNewsgroups: art\r\nMessage-Id:{left}{id}{right}\r\n"
        _ = post_text("ann", head)
        expect status("ann", "STAT {id}") == "223 0 {id}"
        for command in ["OVER", "XOVER"] {
          expect block("ann", "{command} {id}", "224")[0].split('\t').get(4) == some(id[..])
        }

        expect block("ann", "HDR MESSAGE-ID {id}", "225") == ["0 {id}"]
        expect block("ann", "XHDR Message-ID {id}", "221") == ["{id} {id}"]
      }
    }
  })
}
