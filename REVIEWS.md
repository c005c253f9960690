# Reviews
Of the bugs below, only the second review's bug 2 is still open. Of the questions for the owner, the
rate limit and how `--bed` reports unmapped bases are settled, as README.md says.

## 2027-01-09, of eff9070
I found no misplaced base, wrong direction, quiet tie or panic. There are two bugs of speed, which
both need unusual blocks, and one small bug of printing.

**Tried,** on the built program, with servers of my own:
- 2,500 random worlds against a new base-by-base model, with flips, ties, `--join`, `--max-gap` and
  positions near 2^53. The BED, the bars, the totals and the warnings all agreed.
- Malformed, repeated and missing JSON fields, odd page tokens, redirects, gzip, and the edges of
  16 MiB and of 1,000 idle pages.
- Calls that hang, drip, are cut short or are told to wait, and 200 scaffolds that each fail twice.
- Odd names and URLs, a full or closed standard output, and each gap that README.md names.

### Bugs
Here everything counts from 1, and blocks lead from v1 to v2 on `+`. Times are the program's own
processor time, without the servers'.

**1. It takes minutes if many long blocks each span many searched regions.**
- Input: for each i from 0 to 999, a block from the one base a:(10,000i + 1) to b:(i + 1) with score
  900, and a block from a:1-10,000,000 to x*i*:1-10,000,000 with score 5. There are no features. Run
  `--edition v2 b:1-1000 genes@v1`.
- Right: a few seconds. README.md warns that the server sends such blocks again, which here makes a
  million items. But a million different blocks, in as many calls, take only 0.8 s.
- Seen: 188 s. With 500 of each it's 5 s, and with 250 it's 0.3 s.
- One long feature shows this more mildly. Take 40,000 blocks of 7,000 bases that were 1,000 apart,
  and `--max-gap 0`. With a feature that spans them all it takes 5.6 s, and with a short one 0.6 s.

**2. It takes minutes if a feature lies on many short blocks and on many worse, long ones.**
- Input: for each i from 0 to 23,999, a block from a:(10i + 1)-(10i + 10) to b:(11i + 1)-(11i + 10) with
  score 900, and a block from a:1-240,000 to x*i*:1-240,000 with score 5. The one feature is
  a:1-240,000. Run `--edition v2 --bed b:1-264000 genes@v1`.
- Right: about a second. README.md says that time grows in step with the blocks and the copies of a
  repeat, and neither of its exceptions applies: no base is tied, and there's one searched region.
- Seen: 128 s. With 8,000 of each it's 11 s, and with 16,000 it's 53 s, where leaving out the worse
  blocks gives the same bytes in 0.1 s.
- Blocks that agree do it too. For each i from 1 to 16,000, send a:i-(i + 15,999) to the same stretch of
  b, with one score. The feature a:1-32,000 is one piece, and takes 18 s. With 4,000 it takes 1.1 s.

**3. The list drops a direction mark from a sequence's name, and so names another sequence.**
- Input: blocks a:1-30 to S:1-30, where S is `c` and then U+200E, and a:31-100 to c:81-150. The gene
  is a:11-70. Run `--edition v2 c:1-100 genes@v1`.
- Right: S is shown as `c` and U+FFFD, as NOTES.md says of control characters and as `--bed` shows it.
- Seen: `to c:11-30 (+), outside the figure`, though c:11-30 is inside the figure.

### For the owner to decide
Each of these looks deliberate, and each could hurt a user. All but the last two exit with 0.
- **A dropped gene can go unmentioned.** With blocks a:1-50 to c:1-50 and a:152-201 to c:51-100, the
  figure c:1-100 says "0 unmapped" and nothing of a gene at a:61-90. The same goes for a gap that has
  only one side in the figure. With `--bed`, even the searched regions aren't shown.
- **`--bed` doesn't name a tied or dropped gene.** It gives only the track's totals, on standard
  error. This is the open question in NOTES.md.
- **A near tie is silent.** A gene is drawn where a score of 900 sends it, with no word of one of 899.
- **One misspelled sequence among several gets no warning.** If the blocks say `Scaf` and the features
  say `scaf`, its genes are left out, and the track isn't empty.
- **Genes can be lost between pages.** That happens if the token is under `next_page`, or if a server
  that pages by position loses an earlier item during the run.
- **A BED line for a sequence named `#d` reads as a comment.** A gene named `G*` or `G[1/2]` also has
  the same label as a joined or split one, and BED has no list to tell them apart.
- **Tied copies with different ends fill memory, even with `--bed`,** which lists none of them. A gene
  across 2,000 takes 0.6 GB, and across 4,000 it takes 2.4 GB, to print one line.
- **One feature with no bases, or one score with a fraction, stops the whole figure.** So does a whole
  number that's written with an exponent, such as `9e2`, which README.md doesn't mention.
- **A server that invents items forever is followed forever,** with no message.

### Also noticed
- NOTES.md says that a joined piece's label starts where its bar does. At the right edge it moves
  left to fit, as any label does, so it's the note that seems wrong.
- After a timeout, the HTTP library logs "10 s by default", though a try gets its 30 s.

## 2027-01-09, a second review, of 316bc54
The code is the same as above, so those bugs are still open. I found no misplaced base, wrong
direction, quiet tie or panic. There's one more slow input, and one small bug in the retries.

**Tried,** on the built program, with servers of my own:
- 600 genomes made by deleting, inserting, moving, copying and flipping bases. The BED put each base
  where the edits had, a narrower region gave the same lines, and converting the BED back gave the
  original places. Shuffling and repeating the servers' items didn't change the BED.
- Every code point in the names of genes and sequences, through the URLs, paging, the list and BED.
- A reader that waits 70 s, a terminal, a non-blocking pipe, signals, a 35 s suspension, and a closed
  or full standard error.
- HTTPS, 1xx answers, trailers, damaged and oversized gzip, deep or wide unknown fields, connections
  lost at each stage, rate limits, and one 404 among calls that hang.
- 40,000 scaffolds, 100,000 pages, 8,000 tracks, 400,000 genes in one place, and 80,000 nested blocks.

### Bugs
As above, everything counts from 1, and blocks lead from v1 to v2 on `+`.

**1. It takes minutes if some long features each span many searched regions.** This is like the first
review's bug 1, but the blocks are ordinary and never overlap, so a fix for that one may miss it.
- Input: for each i from 0 to 3,999, a block from a:(1,000i + 1)-(1,000i + 990) to
  b:(990i + 1)-(990i + 990), with score 900. There are 100 features, Q0 to Q99, each a:1-4,000,000, as
  in a track of QTLs. Run `--edition v2 --bed --max-gap 0 b:1-3960000 genes@v1`.
- Right: a second or two. Without `--max-gap 0` the same bytes take 0.1 s. With it, 400,000 short
  features take 1 s, for as many calls, items and lines. README.md says that time grows in step, and
  its exception is only for long blocks.
- Seen: 116 s of processor time. With half of the blocks, and features half as long, it's 29 s.
- The default `--max-gap` does it too, if the old stretches are far apart. Blocks from the one base
  a:(10,000i + 1) to b:(i + 1), and 100 features at a:1-40,000,000, take 115 s for b:1-4000.

**2. Small: a 503 isn't tried again if its body is wrongly marked as gzip.**
- Input: the first call gets a 503 with `Content-Encoding: gzip` and the plain body `busy`. Every
  later call would get a good answer.
- Right: a second try, and then the output. NOTES.md gives a 503 three tries, "by the status alone".
  A 200 with damaged gzip is tried again.
- Seen: one call, no output and exit code 1.

### For the owner to decide
Each of these may be deliberate, and none is in the list above.
- **A server with a rate limit can make a figure impossible,** and no option slows the calls down. At
  15 calls a second, with a 429 that has no `Retry-After`, a figure from 40 scaffolds fails in 0.3 s,
  having used its three tries. At 3 a second, one from 30 fails even with `Retry-After: 1`.
- **A server that answers every second try is given up on.** If each call gets one 503 and then its
  answer, a figure from 2,000 scaffolds fails after 20 s, as the server has "kept failing".
- **Tied copies fill memory even if their ends are the same,** which README.md's exception doesn't
  cover. With `--bed`, 4,000 one-base features on a repeat with 4,000 tied copies take 1 GB, and 8,000
  of each take 4 GB, to print only the comment.
- **Long features fill memory, even in a small figure.** 1,000 that each span 50,000 blocks take 6.9 GB
  with `--join 20 --bed b:1-10000`, to print 1,000 lines.
- **A failure under any name but `error` is missed.** A page with some items and
  `"errors": ["shard 2 is down"]` gives a BED that looks complete, with no warning and exit code 0.
- **A gene can be shared out between two copies that are equally good overall.** Say that its halves
  score 900 and 800 on c, and 800 and 900 on d. It's shown as split, half on each, and nothing says
  that either copy would hold all of it.
- **If no block leads into the figure, the feature server is never called.** So one that's down still
  gives exit code 0, and the warning says to check the names.
- **A server that keeps one token for a whole scan is refused,** for going "round in a circle", even if
  each page has new items. Neither README.md nor NOTES.md says that tokens must differ.

### Also noticed
- A tie's destinations are listed in the server's order, so the same data can print two ways.
- A 503 with the header `x-should-retry: false` gets one try, which NOTES.md doesn't mention.
