# Notes

## Open questions
None.

## Rules that must always hold
1. Every base of a feature is either mapped or reported as unmapped, once, so the lengths add up exactly. Joining never makes a lost or tied base count as mapped. With `--bed`, the report is the note on standard error.
2. A base is put exactly where its best block sends it, and is never off by one, whichever way a server counts. Joining never moves it, and a BED line has exactly the stretch and the direction that its piece has without `--bed`.
3. A feature in a flipped stretch points the other way.
4. A feature with two equally good destinations is never quietly drawn at one of them, even if the other is outside the figure.
5. No feature that belongs in the figure is left out.
6. If a server fails, says that it failed or talks nonsense, I get an error and no figure.
7. The row of blocks marks a column only if some base really lands in it, and shows a flip only if one lands there flipped.
8. A joined piece adds up in both editions: its old length, less what's lost, plus what's gained, is exactly its new length.
9. The tally counts each feature once.
10. A name is printed the same way wherever it appears. Whatever a server calls a feature, its BED line has exactly six fields.
11. A server that only makes me wait gives the same output as one that doesn't.
12. Apart from ties, time grows in step with what the servers send and the pieces that result.
13. Beside a tied repeat, a figure is quick in whatever order the blocks come.
14. The order of a tie's destinations stays as it is, even where another would be quicker.

## Other rules that a user would notice

### Features and pieces
- Features with the same id, place and strand are one feature.
- Blocks agree about a base if they send it to the same place in the same direction. They then count as one, so they neither tie nor split a feature.
- A base whose best destination is outside the figure counts as mapped. It isn't drawn at a worse one inside.
- Pieces are numbered from the low end of the feature's own edition. Unmapped bases at either end of a feature stay in pieces of their own, even with `--join`.

### What's printed
- A column stands for a whole number of bases, so a figure may be narrower than `--width`.
- A label starts where its bar does, even if a joined piece's bar starts with `.`. At the right edge, any label moves left to stay inside the figure if it can.
- A feature is listed unless it's in one piece that isn't joined, and is at least partly drawn.
- A joined piece is "outside the figure" if none of its bases lands there, even if the figure lies in one of its gained stretches. Its row says so before the sum.
- A joined piece's lost and gained stretches are listed join by join from the low end of the old edition, lost before gained, even if it's flipped.
- A track's totals count whole features, including what runs off the figure.
- A track that's named twice is fetched once, and drawn twice. With `--bed` it's printed twice, and its unmapped bases are reported once.
- BED lines are sorted by their fields as they're printed, so after control characters have become U+FFFD and an empty label has become `.`. Two pieces that print the same line both keep it.
- A BED label is `.` only if all of it would be empty. A feature with no name still has pieces such as `[1/2]` and `*`.
- Control characters and direction marks in a name are shown as U+FFFD, even in an error. An error puts a name in quotes unless it's a plain word, and there it escapes `"` and `\` and stops at 1,000 bytes.

### The servers
- The block server is asked what starts from each searched region, even one with no features. Regions that are at most the figure's length apart share a question, whatever `--max-gap` is.
- A feature or a block is an error if it's outside the region that was asked for, has an empty name for a sequence, or has a position above 2^53 - 1.
- It's an error if a server sends an item in one answer, and leaves it out of another whose region it overlaps, or sends it there with any difference. Blocks are compared across all the tracks of an edition, and features within a track. Order and repeats don't matter.
- A try gets 30 seconds, a page may be up to 16 MiB, and a server gets at most four calls at once.
- A call gets three tries if it times out, loses its connection, or gets a 408, 500, 502, 503 or 504, even with an `error` in the body. It gets fewer if the server asks for a long wait, or has kept failing for 10 seconds or more. A 503 with damaged gzip gets one try, and so does any of those statuses with the header `x-should-retry: false`. A page that comes with a 200 and isn't valid JSON isn't asked for again.
- A server's two minutes of 429s start at the first one since it answered any call with another status. A try that gets no answer doesn't start them again. They're checked at each 429, once the server's other calls under way have ended, so one that keeps asking for 100 seconds is given up after 200.
- `Retry-After` may be seconds or a date. If it can't be read, or the 429 has damaged gzip, the wait is one second. Only the call that was refused waits.
