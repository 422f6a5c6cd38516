# layerdiff

Browses the files that really changed between two container images, in a full-screen terminal.
Each image's layers are flattened first, so a file that was only rebuilt or moved to another layer
isn't listed, and one that a marker hides counts as removed.

    stet build -o tmp/layerdiff
    tmp/layerdiff example/old.manifest example/new.manifest --blobs example/blobs

| Key | What it does |
|-|-|
| Letters | Narrow the list, best matches first. Case matters once you type a capital. |
| Up, Down, Page Up, Page Down | Move the cursor. |
| Enter | Opens a path, to show which layer of each image supplies it. On an altered text file, Enter again shows both versions in `$PAGER`, or in `less`. |
| Esc | Goes back, then clears the search, then quits. |

## Manifests
A manifest is UTF-8 text that lists layers, lowest first. Blank lines, and lines that start with
`#`, are ignored.

| Line | Meaning |
|-|-|
| `layer NAME` | Starts a layer. |
| `file SIZE CHECKSUM PATH` | A file, with its size in bytes and its SHA-256 in hex. |
| `delete PATH` | Removes a path, and all that's beneath it, from the lower layers. |
| `opaque PATH` | Hides all that the lower layers have in a directory, which may be `/`. |

A path starts with `/`, has no empty, `.` or `..` part, and runs to the end of its line, so it can
have spaces.

For the pager, put each file's contents in the `--blobs` folder (`./blobs` by default), named by its
checksum in lower case. Only the files that you read need to be there.

## How it's checked
**Proved,** for any layers:
- A layer's file is never present if a higher layer has a deletion marker at or above it, or an
  opaque directory above it.
- A file that no higher layer hides is present, with its own size, checksum and layer, and nothing
  else is. A single layer flattens to exactly its own files.
- The list of changes has each changed path once, rightly called added, removed or altered, and
  never a path whose size and checksum match.

**Checked on every call:** a text is read only if it has the manifest's size and checksum.

**Only tested:** reading manifests, the order of the list, searching it, drawing it, laying out the
pager's text, and keeping an image's control characters from the terminal. One script browses two
images of 500,000 files, which take about a second and 400 MB to open.
