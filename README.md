# layerdiff

Browses the files that really changed between two container images, in a full-screen terminal.
Each image's layers are flattened first, so a file that was only rebuilt or moved to another layer
isn't listed, and one that a marker hides counts as removed.

    stet build -o tmp/layerdiff
    tmp/layerdiff example/old.manifest example/new.manifest --blobs example/blobs

| Key | What it does |
|-|-|
| Letters | Narrow the list, best matches first. Case matters once you type a capital. |
| Up, Down, Page Up, Page Down | Move the cursor, or scroll details that don't fit. |
| Enter | Opens a path, to show which layer of each image supplies it. On an altered text file, Enter again shows both versions in `$PAGER`, or in `less`. |
| Ctrl-R | Shows the lines that changed in the pager: those of the open path, or in the list those of every path that the search leaves. |
| Esc | Goes back, then clears the search, then quits. |
| Ctrl-C | Quits. If `PAGER` is empty or `TERM` is `dumb`, a page is just printed, and Ctrl-C stops it instead. |

A character in a path that you couldn't otherwise see shows as its code, as in `/bin/ls<U+0020>`.
In the list and the details, so does every space in a path that's too long for one line.

A text in the pager has such codes too, as in `ad<U+200B>min`, but there tabs and ordinary spaces stay
as they are, a carriage return is ␍, a real ␍ is `<U+240D>`, and `<` is `<U+003C>` only before `U+`.

## The page of changes
In the example's list, Ctrl-R gives this:

```
=== removed /etc/motd, from old layer 1 ===
-     1         Welcome

=== altered /srv/shop/config.toml, from old layer 2 and new layer 3 ===
      1      1  port = 8080
-     2         debug = false
+            2  debug = true

=== altered /srv/shop/server, from old layer 2 and new layer 3 ===
(Can't show the old version: it isn't text)

=== removed /var/cache/apt/index, from old layer 1 ===
-     1         i
(no newline at the end)

=== removed /var/cache/apt/lists/main, from old layer 1 ===
-     1         main
(no newline at the end)

=== added /var/cache/apt/lock, from new layer 2 ===
(empty)

=== 6 paths: 5 shown, 1 not shown ===
```

A row has a mark, the line's old and new numbers, and the line. `-` marks a line that's only in the
old text, and `+` one that's only in the new. Unchanged lines are shown if they're within three lines
of a marked one, and each run of the others is counted, as in `(12 unchanged lines)`.

### When line endings change
A newline with a carriage return just before it is CRLF, and any other is LF. If more than half of
the old text's newlines are of one kind, and more than half of the new text's are of the other, the
file has been converted. A note under its heading says so once, and stands for each line whose only
change is that ending:

```
=== altered /f, from old layer 1 and new layer 1 ===
(line endings changed from LF to CRLF)
      1      1  a␍
-     2         b
+            2  B␍
      3      3  c␍
      4      4  d␍
      5      5  e␍
(2 unchanged lines)
      8      8  h
(1 unchanged line)
```

Those lines count as unchanged, and are shown as the new text has them. A space or a tab at a line's
end is still a change, and so is gaining or losing the last newline, or an ending that went the other
way. A line that kept the old ending, as `h` did, is shown wherever it is, so you can rely on the note
for every line that's only counted. Enter still shows both versions whole.

## Manifests
A manifest is UTF-8 text that lists layers, lowest first. Blank lines, and lines that start with
`#`, are ignored.

| Line | Meaning |
|-|-|
| `layer NAME` | Starts a layer. |
| `file SIZE CHECKSUM PATH` | A file, with its size in bytes and its SHA-256 in hex. |
| `delete PATH` | Removes a path, and all that's beneath it, from the lower layers. |
| `opaque PATH` | Hides all that the lower layers have in a directory, which may be `/`. |
| `end` | Closes the manifest, which is refused without it, since it may be cut short. Only blank lines and comments may follow. |

A path starts with `/`, has no empty, `.` or `..` part, and runs to the end of its line, so it can
have spaces, even at its end.

Every line must end as line 1 does, in LF or in CRLF, or the manifest is refused. That includes
comments and blank lines, but not a last line with no newline. The two manifests may differ from each
other. So a name that ends in a carriage return can be written only in a CRLF manifest, where its line
ends in two of them.

For the pager, put each file's contents in the `--blobs` folder (`./blobs` by default), named by its
SHA-256 in lower case. Only the files that you read need to be there.

## Limits
- Permissions, owners and links aren't compared, so a file that has only become setuid isn't listed.
- Some names can't be written in a manifest: one that isn't UTF-8, or has a newline.
- Look-alike letters aren't marked, in a path or a text. A Cyrillic а passes for a Latin a, and the
  two ways to write é look the same. A Korean vowel or final consonant (U+1161 to U+11FF, U+D7B0 to
  U+D7FB) that's part of no syllable may not be drawn at all.
- A row that's taller than the list shows only its start. The details scroll through all of its path.
- A line that the pager wraps can imitate a heading.
- Only a UTF-8 file whose blobs aren't links can be read in the pager. Latin-1 text can't.
- Where more than 200 lines have to be marked, the page of changes may mark more than it needs to.

## How it's checked
Run `stet prove --thorough`, and then `stet test --thorough --scripts`. The proofs rely on the claims
of Stet's libraries, and say nothing of a run that panics or runs out of memory.

| Part | Proved | Only tested |
|-|-|-|
| Reading a manifest | An accepted manifest has an `end` line, with only blank lines and comments after it, and doesn't mix LF with CRLF. Each layer has just the name, files and markers that its lines give, and each path is kept as it's written. | Which manifests are refused, and at which line. That includes one that's cut short, a second spelling of a path, and a line before the first layer. |
| Flattening | A layer's file is never present if a higher layer deletes it or a directory above it, or makes such a directory opaque. A file that no higher layer hides or replaces is present, with its own size, checksum and layer, and nothing else is. A single layer flattens to exactly its own files. | Loading the two named files, as old and new. |
| The list | With no search, each changed path has one row, in byte order, and is rightly classed as added, removed or altered. A path whose size and checksum match has none. Opening a row gives the two images' versions of its path. | Drawing the rows and the details, including the word for the change, the path, and a layer's number and name. That paging skips no path, and that a wrapped path can be read exactly. |
| Searching | The rows are never left over from an earlier search. | That every matching path is listed, just once, and the order and highlights. |
| Both versions, at Enter | The page has the open path's old text and then its new one, whole and in order, with each line numbered. | Reading a whole text back from the page. |
| A path's changes | Its old text is compared with its new one. No changed line is unmarked, unless the file was converted (see the next row). Each row has the line that its numbers point to, and each count of unchanged lines is right. | Marking the fewest lines, putting `-` before `+`, which unchanged lines are shown, and reading the new text back from the printed page. |
| A converted file | The note appears just when the file has been converted, and names the right direction. An unmarked line has changed at most to the note's new ending, and one that's only counted has that ending unless it has no newline. So the old text and the rows settle the new text. Lines, numbers and counts are true here too. | That converted lines are left unmarked, and all that's only tested for any path's changes. |
| The page of changes | It takes the open path, or each of the list's rows once and in order, unless it's stopped. A path gets a notice in place of its rows only if reading or comparing it failed. The paths that are shown and not shown are counted rightly. | That a notice names its path and gives the reason, how the last line prints the counts, when the page stops, and its time and memory. |
| Text in the pager | A text's characters are replaced as described above, going by Stet's Unicode tables for which are unseen. Two different lines are never written the same. No page has a control character other than tabs and newlines. | Keeping control characters off the browser's own screen, and out of error messages. |

**Checked on every call:** a text is shown only if it has the manifest's size and checksum. In a
converted file, each line that's taken for unchanged is compared again. The proofs about the pages
rest on these two checks.

**Only tested, for every page:**
- That a sound text is shown at all. The proofs would still hold if every file were refused.
- Refusing a blob that's binary or a link, and telling a damaged blob from a binary one.
- That each heading names the right path, version and layer.
- That the page reaches the pager, and that Ctrl-C stops it if there's none.

What each key does, including which page it brings up, is only tested too, and so are exit codes.

One test generates pairs of manifests, and compares the screen with a plain model that unpacks them.
One script browses two images of 500,000 files, which take a second or two and 400 MB to open.
Another refuses a binary of 200 MB, which takes 3 MB of memory, as measured by hand.
A third pages 50,000 files of 1,000 lines, and pairs of texts of 200,000 lines, converted or not. By
hand, all of the 50,000 took 17 seconds and 22 MB, and each pair under a second. A file's part of the
page is held whole, so a text of 40 MB took 150 MB, and one of ten million empty lines 580 MB, or
1.2 GB if they were all converted.
A fourth presses Ctrl-C in each page with no pager, on a fast terminal and a slow one.
