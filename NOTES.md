# Notes

## Open questions about the spec
- Should a Korean vowel or final consonant that's part of no syllable show as its code? The screen
  gives it no room, so `/bin/ls` followed by U+11A8 looks just like `/bin/ls`, in the list and the
  details. It's left so because a path that fits on one line, or has no spaces, has to stay as it is.

## Rules that must always hold
1. A path under a deletion marker or an opaque directory in a higher layer never shows as present.
2. A file that no higher layer hides is always present, even in the layer that has the marker, and
   is credited to the layer that supplies it. So a single layer flattens to exactly its own files.
3. Every changed path is listed, just once, and is rightly called added, removed or altered.
4. A path whose size and checksum match in both images is never listed.
5. The text that I read in the pager is the text that the manifest describes.
6. Nothing in an image can send commands to my terminal.
7. A manifest that's cut off anywhere before the last letter of its `end` line is refused.
8. I can work out a text's exact characters from what the pager is given, so two different texts
   never give the same lines. On the page of changes, that goes for each line that's shown.
9. No changed line goes unmarked, unless its only change is the one that a note on line endings
   names. From the old text and the page of changes I can work out the new text exactly, and each
   line number is true.
10. Every listed path is on the page of changes just once, with its changes or the reason that they
    can't be shown.
11. The note on line endings appears only for a file that has been converted, and names the right
    direction. In every other file, lines are compared exactly, with their spaces and endings.
12. Paging through the list never skips a path. From either end to the other, it shows all of each
    row that fits in the list, and the start of any that doesn't.
13. A manifest that mixes line endings is refused.
14. Wrapping never makes two different paths look the same.

## Other rules
- A manifest is refused at its first mistake, with the line's number and exit code 1. Listing a
  file twice in one layer, or as both a file and a directory, is a mistake. A marker that matches
  nothing isn't, so a mistyped one silently deletes nothing.
- A line with the wrong ending is refused for that, whatever else is wrong with it, unless it isn't
  allowed after the `end` line at all.
- A missing `end` line is reported one past the last line, or at line 1 of an empty file. The line
  needs no line ending, and can't be indented or have a space after it. Alone, it describes an
  image with no layers.
- A file and a directory replace each other, and the higher layer wins. A file at /a hides a lower
  /a/b. A file at /a/b, or an opaque directory at /a, hides a lower file at /a.
- A deletion marker spares its own layer's files, wherever it's written in that layer.
- Only files are listed. A deleted directory shows as each file that it held.
- Spaces at the end of a line are part of its path.
- A manifest may be a pipe, as in `<(command)`, but not standard input, which is for the keys.
- In a path, a character that's blank, unseen or a control shows as its code, such as `<U+200B>`.
  So does `<`. An ordinary space does only at the path's end, or in a path that wraps.
- A path that's too long for one line wraps, in the list as in the details. Each goes by its own
  width, so a path may keep its spaces in one and have their codes in the other.
- Page Down and Page Up move the cursor by as many rows as take fewer lines than the list has, and
  by at least one.
- With no search, paths are in byte order. Changing the search moves the cursor to the first row.
- A search ignores accents. Spaces divide it into words, which all have to match, in any order.
- Layers are numbered from 1, lowest first. The details cut a long name after four lines. On a short
  screen they scroll, but a notice and the keys stay in view.
- A file is text if it's UTF-8 with no NUL byte. If either version isn't, or its blob is missing, is
  a link or doesn't match, the details say so and no pager starts. From the list, that notice takes
  the place of the file's rows, and the page goes on. The old version is checked first. A version is
  called "not text" only if its blob has the manifest's size and checksum. A binary blob is never
  held in memory.
- At Enter, the pager gets the old version and then the new, with numbered lines. Its headings write
  a path as the list does when it fits on one line, and a layer's name as a line of text is written.
- At Ctrl-R in the list, the page has the paths in the list's order, on screen or not. With no rows,
  nothing happens.
- On that page, the fewest possible lines are marked whenever 200 or fewer would do, and in each run
  of marked rows the `-` rows come first.
- A text with no newlines, or with as many of each kind, is of neither kind, so its file gets no
  note on line endings.
- In a converted file, a line whose ending went against the note is marked. Only the last carriage
  return before a newline is part of the ending, so gaining or losing another is marked too. A line
  that's shown only because it kept the old ending has no unchanged lines shown around it.
- A row whose line has no newline is followed by `(no newline at the end)`. A line number of more
  than six digits widens its row. Counts on the page have no commas, as in `50000 paths`.
- Each path is sent to the pager as soon as it's ready, so memory depends on the largest file and
  not on the page. Quitting the pager early stops the work, and isn't a failure. Two texts of
  200,000 lines take a few seconds at most, alike or not.
- After the pager, the program waits for Enter, since a pager may print a short text and exit. The
  search, the cursor and the details are then as they were.
- If the pager fails, the screen that started it says so. In the list, that notice stays until the
  search changes, a path is opened or the pager runs again.
- Esc quits with exit code 0, and Ctrl-C with 130. While the pager runs, Ctrl-C goes to the pager.
  If `PAGER` is empty or `TERM` is `dumb`, a page is just printed, and Ctrl-C stops any of the three
  within about a second, at the end of a row unless that's over 4,096 bytes. The wait for Enter
  follows on a line of its own, and Ctrl-C there quits. Other keys are dropped while the details'
  page is being made.
