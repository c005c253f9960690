# Notes

## Open questions
None.

## Rules that must always hold
1. Every base of a feature is either mapped or reported as unmapped, once, so the lengths add up exactly. With `--bed`, the report is the note on standard error.
2. A base is put exactly where its best block sends it, and is never off by one, whichever way a server counts.
3. A feature in a flipped stretch points the other way.
4. A feature with two equally good destinations is never quietly drawn at one of them, even if the other is outside the figure.
5. No feature that belongs in the figure is left out.
6. If a server fails or talks nonsense, I get an error, and not a figure that looks complete.
7. If a server says that it failed, I get an error and no figure.
8. The row of blocks marks a column only if some base really lands in it, and shows a flip only if one lands there flipped.
9. Joining never moves a base, and never makes a lost or tied one count as mapped.
10. A joined piece adds up in both editions: its old length, less what's lost, plus what's gained, is exactly its new length.
11. The tally counts each feature once.
12. A BED line has exactly the stretch and the direction that its piece has without `--bed`.
13. Whatever a server calls a feature, its BED line has exactly six fields.
14. A server that only makes me wait gives the same output as one that doesn't.
15. Apart from ties, time grows in step with what the servers send and the pieces that result.
16. A name is printed the same way wherever it appears.

## Other rules that a user would notice
- The servers speak the program's own protocol, which README.md gives. A token under any name but `next` isn't seen.
- Each base goes where the highest-scoring block that covers it says. It's tied if that same score is shared by blocks that disagree on the place or the direction, and a near tie isn't a tie. A tied base is unmapped, and the feature's other bases are still drawn, marked as pieces.
- A tie lists every destination, however many.
- A dropped gene is missed if its gap is longer than `--max-gap`, or if only one side of the gap lands in the figure.
- A server is refused once it has sent 1,000 pages in a row with no new item, and offers another. A track's size has no limit.
- A feature with no bases, or a score with a fraction, is an error.
- Blocks that send a base to the same place in the same direction count as one, so they neither tie nor split a feature.
- A base whose best destination is outside the figure counts as mapped. It isn't drawn at a worse one inside.
- A feature is listed unless it's in one piece that isn't joined, and is at least partly drawn. Pieces are numbered from the low end of the feature's own edition, and a joined piece counts as one.
- `--join` limits each gap in each edition, and not their sum. What else lands in a gained stretch, and where the figure's edges are, make no difference to what joins. Unmapped bases at either end of a feature stay in pieces of their own.
- A joined piece is "outside the figure" if none of its bases lands there, even if the figure lies in one of its gained stretches. Its row says so before the sum.
- A joined piece's label starts where its bar does, even if the bar starts with `.`.
- A joined piece's lost and gained stretches are listed join by join from the low end of the old edition, lost before gained, even if it's flipped.
- A track's totals count whole features, including what runs off the figure.
- A feature that's wholly in a stretch that wasn't searched isn't mentioned. The report names the regions that were.
- A track that's named twice is fetched once, and drawn twice. With `--bed` it's printed twice, and its unmapped bases are reported once.
- BED lines are sorted by their fields as they're printed, so after control characters have become U+FFFD and an empty label has become `.`. Two pieces that print the same line both keep it.
- A BED label is `.` only if all of it would be empty. A feature with no name still has pieces such as `[1/2]` and `*`.
- Features with the same id, place and strand are one feature.
- A column stands for a whole number of bases, so a figure may be narrower than `--width`.
- The block server is asked what starts from each searched region, even one with no features. Regions that are at most the figure's length apart share a question, whatever `--max-gap` is.
- Names of sequences are compared exactly. A feature or block outside the region that was asked for is an error, and so is one with no bases, with an empty name for a sequence, or with a position above 2^53 - 1.
- It's an error if a server sends an item in one answer, and leaves it out of another whose region it overlaps, or sends it there with any difference. Blocks are compared across all the tracks of an edition, and features within a track. Order and repeats don't matter.
- A try gets 30 seconds, a page may be up to 16 MiB, and a server gets at most four calls at once.
- A call gets three tries if it times out, loses its connection, or gets a 408, 500, 502, 503 or 504. It gets fewer if the server asks for a long wait, or has kept failing for 10 seconds or more. That goes by the status alone, even if the body has an `error`. A page that comes with a 200, and reports an error or isn't valid JSON, isn't asked for again.
- A server's two minutes of 429s start at the first one since it answered any call with another status. A try that gets no answer doesn't start them again. They're checked at each 429, once the server's other calls under way have ended, so one that keeps asking for 100 seconds is given up after 200.
- `Retry-After` may be seconds or a date. If it can't be read, the wait after a 429 is one second. Only the call that was refused waits.
- Control characters and direction marks in a name are shown as U+FFFD, even in an error. An error puts a name in quotes unless it's a plain word, and there it escapes `"` and `\` and stops at 1,000 bytes.
