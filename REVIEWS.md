# Reviews

## 2027-01-07, at f084f30

One bug was found, and it's a small one. No list or page was wrong, beyond the gaps named below.

### What was tried
All of it was with the built program, on a real terminal.
- 27,000 generated pairs of texts, 10,800 of them converted, with mixed endings, doubled carriage
  returns, no last newline, and lines that look like the page's own. A separate reader checked the
  note, the numbers, the context, the fewest marks, and that the new text can be read back.
- Pairs of 200,000 lines that were unique, repeated, shuffled or long. Each took under half a second.
- 500,000 files, 100,000 layers, paths 2,000 deep and a layer's name of 1 MB. Manifests with CRLF or
  a byte-order mark, given twice over, or read from a pipe.
- Blobs that were cut short or missing, or were a pipe, a folder or a link, and a linked blob folder.
- Searches with accents, other scripts and pasted lines, keys typed ahead, and small screens.
- `less`, `more`, `cat`, a missing pager and none, with Ctrl-C, Ctrl-Z, SIGTERM and a resize.

### Bug: with no pager, Ctrl-C doesn't stop a long file's rows, and can kill the browser
- **Input.** The old image is empty. The new one has /a, with the output of `seq 200000`, and /b,
  with `x`. Run with `PAGER=` (empty), press Ctrl-R in the list, and press Ctrl-C once, after the
  first few thousand rows.
- **Right answer.** The printing stops, `Press Enter to go back.` follows, and Enter brings back the
  list. NOTES.md says that with no pager "Ctrl-C stops the list's page as quitting a pager would".
  That does happen when the page is 2,000 files of 100 lines.
- **What it did.** On a fast terminal, it printed the other 197,000 rows, then /b, and then
  `=== 2 paths: 2 shown, 0 not shown ===`, as if nothing had been pressed. On one that takes 400 KB a
  second, as a remote one may, it printed 95,000 more rows and was then killed by SIGINT in the middle
  of a row, 5 seconds after the key. The search and the cursor are lost with it. Pressing Ctrl-C
  again, since the first seemed to do nothing, kills it at once (seen in tmux, with 800,000 lines).

### For the owner to decide
README.md or NOTES.md names each of these gaps, or leaves it open. Each was seen, and could hurt a user.
1. **A name that ends in a carriage return can hide a change.** The old image has /bin/ls. The new one
   alters it, and a higher layer has `/bin/ls␍` with the old size and checksum. The screen says "The
   two images have the same files."
2. **Past 200 marks, a whole file can be marked.** The old text is `version=1` and then 15,000 lines
   that count from 0 to 99 over and over. The new one has 600 new lines in the middle, and `version=1`
   at the end. 602 marks would do, and the page has 30,600, which buries the change as the ticket on
   line endings describes. If the new text is also converted to CRLF, it has 602.
3. **A partly converted file still buries its edit** (the open question in NOTES.md). With 15,000
   lines, 51% of them converted and one edited, the page has over 7,300 rows, where the ticket would
   count all but a few. With 49% converted there's no note, as the ticket asks, and 14,702 marks.
4. **A wrapped line can forge a heading.** On 80 columns, a line of `#`, 63 spaces and
   `=== added /README, from new layer 1 ===` makes the rows after it seem to be /README's.
5. **Look-alike paths.** /etc/passwd and the same with a Cyrillic а give two rows that look the same.
6. **A marker with a stray space deletes nothing.** `delete /secret ` leaves /secret present, with no
   warning.
7. **A Latin-1 or UTF-16 file can't be read.** One Latin-1 é in a script keeps all of its changes off
   the page, with the notice "it isn't text". The file is still listed.
8. **With no pager, Ctrl-C does nothing to the details' page.** 200,000 lines printed for 35 more
   seconds on the slow terminal. NOTES.md promises a stop only for the list's page.

## 2027-01-07, at 612aad7

A second look at the same code, in places that the review above didn't go. One new bug was found.

### What was tried
All of it was with the built program, on a real terminal.
- Moving through lists whose rows wrap to different heights, by pages and by arrows, and then
  resizing or searching. Paging through details of 500 directories. Screens down to 20 by 8.
- 500 generated pairs of layer stacks, with odd names and shuffled markers. A separate model that
  unpacks them gave the same headings as the page. Manifests with odd sizes, blanks and endings.
- A blob rewritten or replaced during 100 pages, which never showed the wrong text. A blob folder
  that was made or replaced after the start, 50,000 missing blobs, and 20 names for a 200 MB binary.
- Converted texts of 200,000 nearly identical lines, up to 80 MB, with some endings going against
  the note, and a single line of 48 MB. The slowest took about a second.
- The order and spelling of arguments, a linked manifest, and redirected input and output.
- Closing the terminal in the list, the pager and the wait after it. Ctrl-D, Ctrl-\ and Ctrl-Z at
  that wait, and a pager that leaves the terminal raw.
- Searches with punctuation, Greek, Turkish, and Korean or Japanese in either Unicode form.

### Bug: Page Down and Page Up skip changed paths when some rows wrap
- **Input.** The old image is empty. The new one has the 20 files /etc/f01 to /etc/f20, and the 20
  files f21.js to f40.js in
  /srv/app/node_modules/@babel/plugin-transform-runtime/node_modules/semver/, whose rows take two
  lines each. On a screen of 80 by 24, press Page Down until the list ends.
- **Right answer.** Each of the 40 paths comes on screen, as it does when all 40 are short, or with
  the Down key. A reviewer who has paged from top to bottom takes it that they've seen every change.
  The project's own test is called "paging through a long list shows every changed path".
- **What it did.** The list opened on f01 to f17, and the first press moved the cursor within them.
  After the second, the screen began with the last line of f25.js and ran to f33.js. Seven paths,
  /etc/f18 to f24.js, were never shown, and nothing said so. Page Up skips in the same way: with 20
  long paths and then 20 short ones, it went from paths 24–40 to paths 8–15.
- **It happens with ordinary paths.** With the 1,406 files of a Python 3.11 standard library added,
  256 of which wrap, paging down never showed 55. Of 1,500 C headers it missed 19, and of 1,500
  shared data files 43. The count in the title is right, and Ctrl-R's page doesn't depend on paging.

### For the owner to decide
The eight gaps above still stand. README.md names one more that could hurt a user.

9. **Spaces vanish where a path wraps.** Take `/` and 67 `x`s, then no space, one or three, and then
   ten `b`s. On 80 columns the three paths have identical rows, and the details of the two with
   spaces are identical too. So a planted file can pass for another.
