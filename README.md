# layerdiff

When a container image is rebuilt, layerdiff shows you which files really changed, and not only which
layers differ. You give it a [manifest](#manifests) of the old image and one of the new. It lists
each path that was added, removed or altered, in a full-screen terminal, where you can search the
list and read the changes in your pager.

Each image's layers are flattened first. So a file that was only rebuilt or moved to another layer
isn't listed, and one that a higher layer deletes or hides counts as removed.

## Try it
From this folder, build the program and run it on the example:

    stet build -o tmp/layerdiff
    tmp/layerdiff example/old.manifest example/new.manifest --blobs example/blobs

That brings up this list:

```
Old: example/old.manifest (2 layers)
New: example/new.manifest (3 layers)
╭ 6 changed paths ─────────────────────────────────────────────────────────────╮
│Type to search                                                                │
│──────────────────────────────────────────────────────────────────────────────│
│removed  /etc/motd                                                            │
│altered  /srv/shop/config.toml                                                │
│altered  /srv/shop/server                                                     │
│removed  /var/cache/apt/index                                                 │
│removed  /var/cache/apt/lists/main                                            │
│added    /var/cache/apt/lock                                                  │
╰──────────────────────────────────────────────────────────────────────────────╯
up/down move  enter open  ctrl+r changes  escape quit
```

Type `conf` and press Enter, to see which layer of each image supplies config.toml. Then press Ctrl-R
to read the line that changed in it.

| Key | What it does |
|-|-|
| Letters | They narrow the list, best matches first. Case matters once you type a capital. |
| Up, Down, Page Up, Page Down | They move the cursor, or scroll details that don't fit. |
| Enter | It opens a path's details. On an altered text file, Enter again shows the old version and then the new, whole and with numbered lines. |
| Ctrl-R | It shows the lines that changed in the open path, or from the list, in every path that the search leaves. |
| Esc | It goes back, then clears the search, then quits. |
| Ctrl-C | It quits. |

Texts and changes are shown in the pager that `PAGER` names, or in `less`. If `PAGER` is empty or
`TERM` is `dumb`, there's no pager. The page is then just printed, and Ctrl-C stops the printing.

## Characters that you can't see
A character in a path that's blank, unseen or a control shows as its code, as the space at the end of
`/bin/ls<U+0020>` does. In the list and the details, a path that's too long for one line wraps, and
then every space in it shows as its code.

A text in the pager has such codes too, as in `ad<U+200B>min`, but its tabs and ordinary spaces stay
as they are. There a carriage return is ␍, a real ␍ is `<U+240D>`, and `<` is `<U+003C>` only before
`U+`.

## The page of changes
In the example's list, Ctrl-R gives this:

```
=== removed /etc/motd, from old layer 1 ===
-     1         Welcome

=== altered /srv/shop/config.toml, from old layer 2 and new layer 3 ===
      1      1  port = 8080
-     2         debug = false
+            2  debug = true

=== altered /srv/shop/server, from old layer 2 and new layer 3 ===
(Can't show the old version: it isn't text)

=== removed /var/cache/apt/index, from old layer 1 ===
-     1         i
(no newline at the end)

=== removed /var/cache/apt/lists/main, from old layer 1 ===
-     1         main
(no newline at the end)

=== added /var/cache/apt/lock, from new layer 2 ===
(empty)

=== 6 paths: 5 shown, 1 not shown ===
```

A row has a mark, the line's old and new numbers, and the line. `-` marks a line that's only in the
old text, and `+` one that's only in the new. Unchanged lines are shown if they're within three lines
of a marked one, and each run of the others is counted, as in `(12 unchanged lines)`.

### When line endings change
A newline with a carriage return just before it is CRLF, and any other is LF. If more than half of
the old text's newlines are of one kind, and more than half of the new text's are of the other, the
file has been converted. A note under its heading says so once, and stands for each line whose only
change is that ending:

```
=== altered /f, from old layer 1 and new layer 1 ===
(line endings changed from LF to CRLF)
      1      1  a␍
-     2         b
+            2  B␍
      3      3  c␍
      4      4  d␍
      5      5  e␍
(2 unchanged lines)
      8      8  h
(1 unchanged line)
```

Those lines count as unchanged, and are shown as the new text has them. A space or a tab at a line's
end is still a change, and so is gaining or losing the last newline, or an ending that went the other
way. A line that kept the old ending, as `h` did, is shown wherever it is, so you can rely on the note
for every line that's only counted. Enter still shows both versions whole.

## Manifests
A manifest is UTF-8 text that lists layers, lowest first. Blank lines, and lines that start with
`#`, are ignored.

| Line | Meaning |
|-|-|
| `layer NAME` | Starts a layer. |
| `file SIZE CHECKSUM PATH` | A file, with its size in bytes and its SHA-256 in hex. |
| `delete PATH` | Removes a path, and all that's beneath it, from the lower layers. |
| `opaque PATH` | Hides all that the lower layers have in a directory, which may be `/`. |
| `end` | Closes the manifest, which is refused without it, since it may be cut short. Only blank lines and comments may follow. |

A path starts with `/`, has no empty, `.` or `..` part, and runs to the end of its line, so it can
have spaces, even at its end.

Every line must end as line 1 does, in LF or in CRLF, or the manifest is refused. That includes
comments and blank lines, but not a last line with no newline. The two manifests may differ from each
other. So a name that ends in a carriage return can be written only in a CRLF manifest, where its line
ends in two of them.

For the pager, put each file's contents in the `--blobs` folder (`./blobs` by default), named by its
SHA-256 in lower case. Only the files that you read need to be there.

## Limits
- Permissions, owners and links aren't compared, so a file that has only become setuid isn't listed.
- Some names can't be written in a manifest: one that isn't UTF-8, or has a newline.
- Look-alike letters aren't marked, in a path or a text. A Cyrillic а passes for a Latin a, and the
  two ways to write é look the same. A Korean vowel or final consonant (U+1161 to U+11FF, U+D7B0 to
  U+D7FB) that's part of no syllable may not be drawn at all.
- A row that's taller than the list shows only its start. The details scroll through all of its path.
- A line that the pager wraps can imitate a heading.
- Only a UTF-8 file whose blobs aren't links can be read in the pager. Latin-1 text can't.
- Where more than 200 lines have to be marked, the page of changes may mark more than it needs to.

## What's proved and what's only tested
To check the program, run `stet prove --thorough`, and then `stet test --thorough --scripts`. What's
proved holds for every input, while a test covers only the inputs that it tries. The proofs rely on
the claims of Stet's libraries, and say nothing of a run that panics or runs out of memory.

### Reading a manifest
It's proved that an accepted manifest doesn't mix LF with CRLF, and has an `end` line with only blank
lines and comments after it. Each of its layers has just the name, files and markers that its lines
give, and each path is kept as it's written.

Which manifests are refused, and at which line, is only tested. That includes one that's cut short,
one that spells a path in a second way, and one that has a file or a marker before its first layer.
Loading the two named files as old and new is only tested too.

### The list
These things are proved:
- A layer's file is never present if a higher layer deletes it or a directory above it, or makes such
  a directory opaque.
- A file that no higher layer hides or replaces is present, with its own size, checksum and layer,
  and nothing else is. A single layer flattens to exactly its own files.
- With no search, each changed path has one row, in byte order, and is rightly classed as added,
  removed or altered. A path whose size and checksum match has none.
- Opening a row gives the two images' versions of its path.
- The rows are never left over from an earlier search.

It's only tested that a search lists every matching path just once, in the right order and with the
right highlights. All that's drawn on the screen is only tested too, such as a row's word and path,
and a layer's number and name. So tests, and not proofs, show that paging skips no path and that a
wrapped path can be read exactly. One of them generates pairs of manifests, and compares the screen
with a plain model that unpacks them.

### The pages
Two rules are checked on every call, and the proofs about the pages rest on them. A text is shown only
if it has the manifest's size and checksum. In a converted file, each line that's taken for unchanged
is compared again.

These things are proved:
- The page at Enter has the open path's old text and then its new one, whole and in order, with each
  line numbered.
- The page of changes takes the open path, or each of the list's rows once and in order, unless it's
  stopped. A path gets a notice in place of its rows only if reading it failed. The paths that are
  shown and not shown are counted rightly.
- A path's old text is compared with its new one, and no changed line is unmarked unless the file was
  converted. Each row has the line that its numbers point to, and each count of unchanged lines is
  right.
- The note on line endings appears just when a file has been converted, and names the right
  direction. An unmarked line has then changed at most to the note's new ending, and one that's only
  counted has that ending unless it has no newline. So the old text and the rows settle the new text.
- A text's characters are replaced as described above, going by Stet's Unicode tables for which are
  unseen. Two different lines are never written the same.
- No page has a control character other than tabs and newlines.

These things are only tested:
- A sound text is shown at all. The proofs would still hold if every file were refused.
- A blob that's binary or a link is refused, and a damaged blob is told from a binary one.
- Each heading names the right path, version and layer, a notice names its path and gives the reason,
  and the last line prints the counts as they are.
- The fewest lines are marked, `-` comes before `+`, converted lines are left unmarked, and the right
  unchanged lines are shown.
- A text can be read back from the page at Enter, and a new text from the old one and its changes.
- The page reaches the pager, and stops just when you quit that, or press Ctrl-C if there's none.

### Keys, messages and exit codes
What each key does is only tested, including which page it brings up. So are the exit codes, and that
no control character reaches the browser's own screen or an error message.

### Time and memory
Nothing is proved about these. The scripts in test/ run the built program on large inputs, and press
Ctrl-C in each page with no pager, on a fast terminal and a slow one. These figures were measured by
hand:
- Two images of 500,000 files take a second or two and 400 MB to open.
- Refusing a binary of 200 MB takes 3 MB.
- The page of 50,000 files of 1,000 lines takes 17 seconds and 22 MB.
- Comparing two texts of 200,000 lines takes under a second, whether or not they were converted.
- A file's part of the page is held whole. So a text of 40 MB takes 150 MB, and one of ten million
  empty lines takes 580 MB, or 1.2 GB if they were all converted.
