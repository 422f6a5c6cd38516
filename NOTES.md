# Notes

## Open questions about the spec
- **Where do the texts come from?** A manifest has only sizes and checksums. So contents are read
  from a folder in which each file is named by its checksum, and checksums are SHA-256.
- **What if a path is a file in one layer and a directory in another?** The higher layer wins, as
  it does when an image is unpacked. A file at /a hides a lower /a/b. A file at /a/b, or an opaque
  directory at /a, hides a lower file at /a.
- **Does a deletion marker hide its own layer's files?** No. Like an opaque directory, it acts
  only on the layers below, wherever it's written in its layer.

## Rules that must always hold
1. A path under a deletion marker or an opaque directory in a higher layer never shows as present.
2. A file that no higher layer hides is always present, even in the layer that has the marker, and
   is credited to the layer that supplies it. So a single layer flattens to exactly its own files.
3. Every changed path is listed, just once, and is rightly called added, removed or altered.
4. A path whose size and checksum match in both images is never listed.
5. The text that I read in the pager is the text that the manifest describes.
6. Nothing in an image can send commands to my terminal.
