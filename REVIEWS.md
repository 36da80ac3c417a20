# Reviews

## 2027-01-07, of e34c8c2

No bug was found.

### What was tried

All of it ran from separate projects that had added the package.
- 300,000 random cases went through all four calls, and through a model in exact fractions that
  follows README.md and NOTES.md. They had ties, half steps, refunds, repeated items, weights that
  were 0 or missing, several faults at once, and numbers at the ends of Int and F64. Every total,
  label, accrual and error message matched, and every average was within two floats.
- `months` matched another calendar for the years 1 to 9999.
- A million items took under two seconds a call, whether reversed, nested, all over one span, or
  with the largest weight. So did one item in a million periods. A step added little or nothing.
- README.md's three examples were released, and print what it says. Other programs were released
  too: those of slow/importers.sh, each call under `must only panic explicitly`, twelve more types
  of label, and three that cite the public laws about steps, shares and coverage.

### For the owner to decide

These follow the rules as they're written, but could hurt a user. The worst is first. In 1 to 3, the
look-back and reach are 30 unless they're given.

1. **A bill that's entered twice doubles an estimate, and nothing shows it** if the bill is before
   the periods. Two bills of 3000 over 0 to 30, with boundaries 30 and 60, give an estimate of 6000.
   The whole result equals that for one bill of 6000. README.md says to spot a repeat by a period's
   overlapped length, but that's 0 here. Should a basis have an overlapped length too?
2. **A one-off charge after a gap is accrued many times over.** 3000 over 0 to 30 and a fee of 5000
   over 59 to 60, with boundaries 60 and 90, give a full total of 150000. README.md says to leave
   such charges out, but only that one "would be accrued again". Should a basis that's barely
   covered, here 1 position of 30, still give an estimate?
3. **A short look-back can give a full total of 0, and not unknown.** Take 2300 over 0 to 30, a
   weight of 0 over 23 to 30 and 1 elsewhere, and boundaries 30 and 60. A look-back of 7 gives 0,
   and one of 8 gives 3000. Rounding does it too: with no weighting and a look-back of 1, a bill of
   14 over 0 to 30 gives 0, and one of 16 gives 30. Should such a basis be refused?
4. **With a step, a bill from long ago can change a report that was already sent.** 1201 over 0 to
   30, with boundaries 0 and 30 and step 100, gives 1200. Add 49 over -400 to -370, and it gives
   1300, with the same single piece of 1201, and `after` is -50. README.md warns of this, and it's
   what lets days add up to months. Is that acceptable to the auditor?
5. **Accruals slow down where many bases each cut many items.** Take n items over 0 to 2n, then n
   items of length 1 that each follow a gap of 1, one period over them all, and a look-back of 2n.
   It takes 4 s for n = 10,000 and 54 s for 40,000, against 0.04 s with a look-back of 30.
   README.md names this cost, and one account is unlikely to meet it. Is it worth making faster?

## 2027-01-08, of 88370e8

One bug was found. It stops a release, and gives no wrong answer.

### Bug: a program can't be released if its type of label has a claim

Run `stet new . tool empty` and `stet add PATH/TO/THIS/FOLDER local/recut`, put this in
src/main.stet, and run `stet release`.

```stet
import local/recut { Item, Span }

type Band { low: Int, high: Int }
  claim @low <= @high

fn main() {
  band = Band { low: 1, high: 2 }
  periods = recut.labels([Item { span: Span(0, 30), value: band }], [0, 30])
  Console.print("{periods[0].value == some(band)}")
}
```

**The right answer** is a release that prints `true`. Rule 8 of NOTES.md says that an importer can
be released "whatever its type of label", unless it says `must not panic`, which this one doesn't.
README.md says that a label is anything that can be a Map's key.

**What it did** was to fail inside the package, and build nothing:

```text
deps/local.recut/cutting.stet:90:15: error: unproved: This call may not satisfy a `require` clause,
and `must only panic explicitly` covers it. This is in package `local/recut`. Its author needs to
fix it.
```

- Nothing warns before the release. `stet run` prints `true`, and the importer's `stet build`,
  `stet prove --thorough` and `stet test --thorough` pass.
- It fails in the same way for `Band?`, `List<Band>`, `(Int, Band)` and a record that holds a Band,
  and for records whose claim is `@low >= 0` or `@name.size > 0`.
- It's released if the claim is left out or written as a `where`, or if the label is a variant with
  a case that holds a Band.

### What else was tried

This review looked where the last one didn't, again from projects that had added the package.
- 23 other types of label were released, including dates, Decimals, UUIDs, big integers, a tree and
  a record of 40 fields. Ten of them had claims that rest on those of `labels`. Claims about
  the completeness of labels and the overlapped length of averages were released too.
- A server that makes all four calls was released, and answered rightly. 200 tasks that share a
  weighting gave the same accruals and labels as a loop.
- A package that imports this one was released for Python, JavaScript and Wasm. The three agreed to
  the bit on 40,000 cases through all four calls, with numbers near 2^31, 2^53 and 2^63.
- 200,000 averages were built to be hard: up to 40 values that each cancel what the others left, or
  sums that round by nearly half a float. All were within two floats of the exact mean, and
  shuffling changed none of 20,000. Four million values of the largest size and weight came out
  right too.
- Time and memory grew as README.md says. 36 million pieces took 4 s and 2 GB, and a million tied
  labels took under a second, as did 800,000 small calls that share a million stretches.

### For the owner to decide

These follow the rules as they're written, and are besides the last review's five. The worst is
first.

1. **A bill for a stretch of weight 0 is accrued as if the other days had cost it.** Take 2900 over
   0 to 29 and 100 over 29 to 30, a weight of 0 over 0 to 29 and 1 elsewhere, boundaries 30 and 60,
   and a look-back and reach of 30. The full total is 90000, from a basis that's wholly covered. If
   day 29 weighs 0 too, it's 3000. Should a bill that weighs nothing count toward a basis that
   weighs something?
2. **A bill that's canceled by a credit note makes what follows 0, and not unknown.** 3000 over 0 to
   30, with boundaries 30, 60 and 90, a look-back of 30 and a reach of 60, gives full totals of 3000
   and 3000. Add 3000 and -3000, both over 30 to 60, and they're 0 and 0 until the bill is sent
   again. Should README.md say to leave out such a pair, as it does for one-off charges?
3. **Many like bills make a steady cost look uneven, even in cents.** 10,000 bills of 99 over 0 to
   30, cut into days, give 30000 on 21 days and 40000 on the other nine, where each day's exact
   share is 33000. The owner has decided that each item is rounded by itself, and README.md warns of
   it, but by items of 1. Is a day that's 21% too high acceptable for an ordinary price?
