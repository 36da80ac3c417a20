# Reviews

## 2027-01-07, of e34c8c2

No bug was found.

### What was tried

All of it ran from separate projects that had added the package.
- 300,000 random cases went through all four calls, and through a model in exact fractions that
  follows README.md and NOTES.md. They had ties, half steps, refunds, repeated items, weights that
  were 0 or missing, several faults at once, and numbers at the ends of Int and F64. Every total,
  label, accrual and error message matched, and every average was within two floats.
- `months` matched another calendar for the years 1 to 9999.
- A million items took under two seconds a call, whether reversed, nested, all over one span, or
  with the largest weight. So did one item in a million periods. A step added little or nothing.
- README.md's three examples were released, and print what it says. Other programs were released
  too: those of slow/importers.sh, each call under `must only panic explicitly`, twelve more types
  of label, and three that cite the public laws about steps, shares and coverage.

### For the owner to decide

These follow the rules as they're written, but could hurt a user. The worst is first. In 1 to 3, the
look-back and reach are 30 unless they're given.

1. **A bill that's entered twice doubles an estimate, and nothing shows it** if the bill is before
   the periods. Two bills of 3000 over 0 to 30, with boundaries 30 and 60, give an estimate of 6000.
   The whole result equals that for one bill of 6000. README.md says to spot a repeat by a period's
   overlapped length, but that's 0 here. Should a basis have an overlapped length too?
2. **A one-off charge after a gap is accrued many times over.** 3000 over 0 to 30 and a fee of 5000
   over 59 to 60, with boundaries 60 and 90, give a full total of 150000. README.md says to leave
   such charges out, but only that one "would be accrued again". Should a basis that's barely
   covered, here 1 position of 30, still give an estimate?
3. **A short look-back can give a full total of 0, and not unknown.** Take 2300 over 0 to 30, a
   weight of 0 over 23 to 30 and 1 elsewhere, and boundaries 30 and 60. A look-back of 7 gives 0,
   and one of 8 gives 3000. Rounding does it too: with no weighting and a look-back of 1, a bill of
   14 over 0 to 30 gives 0, and one of 16 gives 30. Should such a basis be refused?
4. **With a step, a bill from long ago can change a report that was already sent.** 1201 over 0 to
   30, with boundaries 0 and 30 and step 100, gives 1200. Add 49 over -400 to -370, and it gives
   1300, with the same single piece of 1201, and `after` is -50. README.md warns of this, and it's
   what lets days add up to months. Is that acceptable to the auditor?
5. **Accruals slow down where many bases each cut many items.** Take n items over 0 to 2n, then n
   items of length 1 that each follow a gap of 1, one period over them all, and a look-back of 2n.
   It takes 4 s for n = 10,000 and 54 s for 40,000, against 0.04 s with a look-back of 30.
   README.md names this cost, and one account is unlikely to meet it. Is it worth making faster?
