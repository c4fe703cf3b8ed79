# Reviews

## 2027-01-09, of a625203: no bug found

### What was tried
- 2,901 random schemes files, with six clients each, against a separate calculation written from
  README.md. It checked the advice, workings, notes, tables, `--round` and the summary, with up to 105
  schemes, 70 tags and 1,000 crore. Small ranges were checked at every rupee, and large ones at their
  ends and at random points. Nothing differed.
- About 120 odd or wrong files and 17 sets of options: line endings, byte-order marks, stray quotes,
  repeated columns, a file joined to itself, and odd amounts, rates, names and settings.
- 250 clients files with very long names and runs of blank rows, read in pieces, whole and from a
  pipe, on 1 to 16 threads. Each way gave the same report.
- 500,000 clients: through a link, with a mistake on the last line, and onto a full disk. A file that's
  cut, edited or added to during the run ends it with exit code 3. One that's replaced or deleted gives
  the whole report on the old file.
- 60,000 kinds of deduction, which is past what the proofs cover. It ran in 5 s, with the right advice.

### For the owner to decide
None of these breaks a rule in SPEC.md, README.md or NOTES.md, but each could hurt. All use
examples/schemes.txt.

1. **The note can name a scheme that closes a few rupees later.** Take a resident with a turnover of
   1,98,00,000, all in cash, goods of 1,68,30,000, 80C of 1,50,000, 80D of 25,000 and donations of
   4,00,000. They're told "After a rise of ₹1,99,432, use #2, which costs the same", at ₹1,24,790. But
   569 rupees further on, #2 and today's #4 both close, and by ₹2,01,99,432 the least tax is ₹5,08,540.
   Only the first change is given, so the note never mentions that limit, though the table shows the
   jump. Should the note always say where the advised scheme closes?
2. **A rounded range can leave out today's figure.** With `--round 25,00,000`, Chitra reads "now
   ₹3,20,00,000: the advice holds from ₹3,25,00,000 to ₹3,25,00,000". One amount serves for turnover and
   deductions, so Asha with donations of 3,00,000 and `--round 10,00,000` reads "donations, now
   ₹3,00,000: the advice holds from ₹0 to ₹0". A client would think that the advice is wrong today.
3. **`--round` doesn't always give the nearest multiple,** as NOTES.md asks. Asha's ₹1,64,00,027 becomes
   ₹1,65,00,000, which keeps rule 5. But with `--spread 100 --round 1,00,000`, a turnover of 1,23,45,678
   that's all spent on goods ends at ₹2,46,00,000, though no tax is due at the nearest, ₹2,47,00,000.
4. **A name that starts with `=` goes into the summary as it is,** as `=HYPERLINK(A1)` did. A spreadsheet
   would run it, which matters if clients supply their own names.
5. **A long tie is slow, and nothing says why.** Add a copy of "New regime, books" with `rebate: none`.
   Then 2,000 clients with turnovers of about 4 crore take 20 s in place of 4 ms, and one with 1,000
   crore takes 14 s. That's within what README.md says.
6. **A clients file that's cut inside its last amount is accepted,** since the last line needs no line
   ending. An 80C of `150000` that had been cut to `1500` was used as it stood, with exit code 0.
