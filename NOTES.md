# Notes

## Open questions
- **Does "a missing file never prevents" outrank the search limit?** The search works outward, so a
  missing file takes away a starting point, and a block further on can then need more tries. If that
  passes the limit, the limit wins: the report says so, and names the limit that would do.
- **Should unproven files go in the tree?** They're left out, so that all that's in it can be
  delivered. The report names the closest loose file for each, for anyone who wants to risk it.
- **Do manifests exist already?** SPEC.md gives no format and names no checksum, so the program has
  a text format of its own, with CRC-64, and a command that writes it.

## Rules that must always hold
1. A file is called confirmed only when every block that touches it checks out.
2. A missing file never prevents the confirmation of files that share no block with it.
3. When the search limit is reached, the report says so.
4. My loose files are never changed, and nothing is written outside the new tree.
5. The tree holds just the confirmed files, with the very bytes that were checked. It appears whole
   or not at all, and replaces nothing.
