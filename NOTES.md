# Notes

## Rules that must always hold
Comments in src/ cite rules 1, 8 and 9 by number.

1. A path under a deletion marker or an opaque directory in a higher layer never shows as present.
2. A file that no higher layer hides is always present, and is credited to the layer that supplies
   it. A marker spares its own layer's files, wherever it's written in that layer, so a single layer
   flattens to exactly its own files.
3. Every changed path is listed, just once, and is rightly called added, removed or altered. A path
   whose size and checksum match in both images is never listed.
4. A manifest that's cut off anywhere before the last letter of its `end` line is refused. A missing
   `end` is reported one past the last line, or at line 1 of an empty file. That line needs no line
   ending, and can't be indented or have a space after it. Alone, it's an image with no layers.
5. A manifest that mixes line endings is refused. A line with the wrong ending is refused for that,
   whatever else is wrong with it, unless it isn't allowed after the `end` line at all.
6. The text that I read in the pager is the text that the manifest describes.
7. Nothing in an image can send commands to my terminal.
8. I can work out a text's exact characters from what the pager is given, so two different texts
   never give the same lines. On the page of changes, that goes for each line that's shown.
9. No changed line goes unmarked, not even for a space or an ending, unless its only change is the
   one that a note on line endings names. That note appears only for a file that has been converted,
   and names the right direction. From the old text and the page of changes I can work out the new
   text exactly, and each line number is true.
10. Every listed path is on the page of changes just once, with its changes or the reason that they
    can't be shown.
11. Paging through the list never skips a path. Page Down and Page Up move the cursor by as many rows
    as take fewer lines than the list has, and by at least one. So from either end to the other, they
    show all of each row that fits in the list, and the start of any that doesn't.
12. Wrapping never makes two different paths look the same. The list and the details each wrap a path
    by their own width, so it may keep its spaces in one and have their codes in the other.

## Other rules
### Manifests and layers
- A manifest is refused at its first mistake, with the line's number and exit code 1. Listing a
  file twice in one layer, or as both a file and a directory, is a mistake. A marker that matches
  nothing isn't, so a mistyped one silently deletes nothing.
- A manifest may be a pipe, as in `<(command)`, but not standard input, which is for the keys.
- A file and a directory replace each other, and the higher layer wins. A file at /a hides a lower
  /a/b. A file at /a/b, or an opaque directory at /a, hides a lower file at /a.

### The screen
- Only files are listed. A deleted directory shows as each file that it held.
- In a path, `<` always shows as its code. An ordinary space does only at the path's end, or in a
  path that wraps.
- A search ignores accents. Spaces divide it into words, which all have to match, in any order.
  Changing it moves the cursor to the first row.
- Layers are numbered from 1, lowest first. The details cut a long name after four lines. On a short
  screen they scroll, but a notice and the keys stay in view.
- Esc quits with exit code 0, and Ctrl-C with 130.

### The pages
- A file is text if it's UTF-8 with no NUL byte. If either version isn't, or its blob is missing, is
  a link or doesn't match, the details say so and no pager starts. From the list, that notice takes
  the place of the file's rows, and the page goes on. The old version is checked first. A version is
  called "not text" only if its blob has the manifest's size and checksum. A binary blob is never
  held in memory.
- A heading writes a path as the list does when it fits on one line, and a layer's name as a line of
  text is written.
- Ctrl-R does nothing in a list that has no rows.
- Whenever 200 marks or fewer would do, the fewest possible lines are marked. In each run of marked
  rows, the `-` rows come first.
- Only the last carriage return before a newline is part of the ending, so in a converted file,
  gaining or losing another is marked. A line that's shown only because it kept the old ending has
  no unchanged lines shown around it.
- A row whose line has no newline is followed by `(no newline at the end)`. A line number of more
  than six digits widens its row. Counts on the page have no commas, as in `50000 paths`.
- Each path is sent as soon as it's ready, so memory depends on the largest file and not on the
  page. Two texts of 200,000 lines take a few seconds at most, alike or not.

### The pager
- While the pager runs, Ctrl-C goes to it. Quitting it early stops the work, and isn't a failure. If
  it fails, the screen that started it says so. In the list, that notice stays until the search
  changes, a path is opened or the pager runs again.
- With no pager, Ctrl-C stops any of the three pages within about a second, at the end of a row
  unless that's over 4,096 bytes. Other keys are dropped while the details' page is being made.
- After a page, the program waits for Enter on a line of its own, since a pager may print a short
  text and exit. Ctrl-C there quits. Enter brings back the search, the cursor and the details.
