# Reviews

## 2027-01-09, of a625203: no bug found

### What was tried
- 2,901 random schemes files, with six clients each, against a separate calculation written from
  README.md. It checked the advice, workings, notes, tables, `--round` and the summary, with up to 105
  schemes, 70 tags and 1,000 crore. Small ranges were checked at every rupee, and large ones at their
  ends and at random points. Nothing differed.
- About 120 odd or wrong files and 17 sets of options: line endings, byte-order marks, stray quotes,
  repeated columns, a file joined to itself, and odd amounts, rates, names and settings.
- 250 clients files with very long names and runs of blank rows, read in pieces, whole and from a
  pipe, on 1 to 16 threads. Each way gave the same report.
- 500,000 clients: through a link, with a mistake on the last line, and onto a full disk. A file that's
  cut, edited or added to during the run ends it with exit code 3. One that's replaced or deleted gives
  the whole report on the old file.
- 60,000 kinds of deduction, which is past what the proofs cover. It ran in 5 s, with the right advice.

### For the owner to decide
None of these breaks a rule in SPEC.md, README.md or NOTES.md, but each could hurt. All use
examples/schemes.txt.

1. **The note can name a scheme that closes a few rupees later.** Take a resident with a turnover of
   1,98,00,000, all in cash, goods of 1,68,30,000, 80C of 1,50,000, 80D of 25,000 and donations of
   4,00,000. They're told "After a rise of ₹1,99,432, use #2, which costs the same", at ₹1,24,790. But
   569 rupees further on, #2 and today's #4 both close, and by ₹2,01,99,432 the least tax is ₹5,08,540.
   Only the first change is given, so the note never mentions that limit, though the table shows the
   jump. Should the note always say where the advised scheme closes?
2. **A rounded range can leave out today's figure.** With `--round 25,00,000`, Chitra reads "now
   ₹3,20,00,000: the advice holds from ₹3,25,00,000 to ₹3,25,00,000". One amount serves for turnover and
   deductions, so Asha with donations of 3,00,000 and `--round 10,00,000` reads "donations, now
   ₹3,00,000: the advice holds from ₹0 to ₹0". A client would think that the advice is wrong today.
3. **`--round` doesn't always give the nearest multiple,** as NOTES.md asks. Asha's ₹1,64,00,027 becomes
   ₹1,65,00,000, which keeps rule 5. But with `--spread 100 --round 1,00,000`, a turnover of 1,23,45,678
   that's all spent on goods ends at ₹2,46,00,000, though no tax is due at the nearest, ₹2,47,00,000.
4. **A name that starts with `=` goes into the summary as it is,** as `=HYPERLINK(A1)` did. A spreadsheet
   would run it, which matters if clients supply their own names.
5. **A long tie is slow, and nothing says why.** Add a copy of "New regime, books" with `rebate: none`.
   Then 2,000 clients with turnovers of about 4 crore take 20 s in place of 4 ms, and one with 1,000
   crore takes 14 s. That's within what README.md says.
6. **A clients file that's cut inside its last amount is accepted,** since the last line needs no line
   ending. An 80C of `150000` that had been cut to `1500` was used as it stood, with exit code 0.

## 2027-01-09, of a3062f2: no bug found

The code is the same as in the review above, so this one looked elsewhere.

### What was tried
- 100,000 clients files with one to three characters added, changed or removed. The quick reader and
  the whole-file reader always agreed. The 9,734 that were accepted gave the same report when a
  separate reader had rewritten them plainly.
- 62,024 random schemes files with extreme rates, roundings and amounts, and 150 clients each, with
  `--round` and with `--summary`. None stopped with an error. The output was the same with the clients
  in reverse order on a build without AVX-512. Another 807 were stopped as slow. In the 205 of those
  that were looked into, two schemes tied or nearly did, or one saved about `--worth`.
- 500,000 clients with round figures, on both builds. Lone CRs, UTF-16, Latin-1, and invisible or
  joining characters in names. The example's schemes file, cut at every byte.
- Printing to a terminal, a socket, a non-blocking pipe, a closed output and the clients file itself.
  Pausing and signalling a run, reading both files from pipes, and limits on cores and on files.

### For the owner to decide
Each of these could hurt. All use examples/schemes.txt, and the columns of examples/clients.csv.

1. **The note doesn't warn a client who is near the limit on cash.**
   `B,resident,28500000,1425000,24200000,1600000,0,,,,` takes exactly 5% in cash. They're advised #2 at
   ₹1,53,610, and told that as turnover moves "by itself", that holds down to ₹1,85,58,167. But with
   one rupee less of digital sales and the same cash, #2 closes, and the least tax is ₹4,05,600. Cash
   keeps its share, as NOTES.md says, but the client's report never says so. Should it give the share
   of cash and the limit?
2. **"It costs at most" can be less than a loss in the same report.** For
   `C,resident,33500000,0,26800000,1000000,0,,,,` the line under the table says of #1, "Where it can be
   used, it costs at most ₹7,97,060 more than the best". The note above shows it costing ₹9,56,800 more
   at ₹3,00,00,000, which is inside the spread. The line counts only the table's outcomes, but a client
   could take it for the worst case.
3. **An amount with commas and no quotes can be read as three cells.** It's accepted if the row also
   leaves off two blank cells, as `A,resident,18000000,9000000,15300000,1300000,4,00,000,,` does. Other
   income is read as ₹4, and the tax is ₹62,400 in place of ₹1,37,280. The row is valid CSV, and the only
   sign is `00` and `000`. Should an amount with a leading zero be refused?
4. **A slow tie needs no copied scheme.** The example's #1 and #3 tie over crores of turnover when the
   allowed deductions come to ₹7,75,000, as three full caps and donations of ₹4,00,000 do. 2,000 rows of
   `T,resident,80000000,0,72000000,0,0,150000,25000,200000,400000` take 18 s, or 0.2 s with donations of
   3,99,000. The 500,000 clients with round figures took 148 s, or 2 s without the 7,714 who had those
   deductions. That's within the rate that README.md gives.
5. **An edit that keeps the clients file's size and time isn't noticed.** During a run on 20,000
   clients, each 80C of 150000 was changed to 140000, and the file's time was put back. The report had
   some old figures and some new, with exit code 0, where NOTES.md promises 3. It isn't counted as a
   bug, since the time had to be put back on purpose.
