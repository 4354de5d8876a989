# Reviews

## 2027-01-08, at 856e339
**No bug found.**

### What I tried
I added the package to a separate program, as a user would, and compared it with a model in Python
that I wrote from the descriptions of the format.
- About 20,000 random reports, in 1 to 256 messages, with empty sections, extreme labels,
  `max_threshold`s, budgets at the edge of `TooLarge`, and random keywords. Every message matched the
  model's. Each report was read after each arrival, in random orders, with duplicates, conflicts, up
  to two bad texts, and keywords kept, stripped or changed in case. Requests, answers and allowances
  matched the model too, with up to 40 messages and one bad text.
- Every truncation, dropped character and changed character of the ticket's five messages, 300,000
  phone numbers and codes, and odd keywords and separators.
- Revisions, drafts and budgets mixed in one inbox, a report whose sections are another's messages,
  altered reports given to `keep`, and an outbox that has restarted.
- README.md's three examples, the largest reports, 8,000 sections, a forged header with 200,000, and
  5 MB of junk.

### For the owner to decide
README.md or NOTES.md allows each of these, but each could hurt a user. I saw them all. The report
is number 41, revision 0, in messages of 160 characters unless it says otherwise.

1. **A section with nothing to spare can be wrong, with no warning.** Send `cholera 3` and 260 bytes
   in 5 messages, so that the thresholds are 1 and 3. With two characters of message 0 changed, the
   check digits passed, and `read` gave `cholera 2`. If the true message 0 comes after a bad one,
   it's refused as a conflict, but `read` still gives the wrong total, and there's no request for
   rank 0, even with extras. So README.md's advice to ask for an extra after a conflict doesn't help
   that section. Should a reading say which of its sections nothing has checked yet?
2. **A bad text keeps out the true message whose number it took.** Send `cholera 3` and 500 bytes in
   5 messages, so that the thresholds are 1 and 5. A bad message 0 arrives, and then all five true
   ones. `read` fails with a `Corrupt` that has only the totals, and `request` fails with
   `:all_held`. The remedy pays for all five again, though all five arrived. Should the inbox keep
   both copies?
3. **A forger can have a wrong report read as complete.** Matching the fingerprint took about 10 s
   in Python. Is it still acceptable that messages aren't signed?
   - With thresholds 2, 2 and 3, in 3 messages of 127 characters, one forged text turned `cholera 3`
     into `cholera#3`, though that section had a true message to spare.
   - With `cholera 3, measles 0` alone in 14 messages, at threshold 1, two forged texts came first,
     and then all 14 true ones. `read` gave `cholera 9, 028190487`, though 12 of the 14 that it held
     say otherwise. In an incomplete report, that many spares would have stopped it.
4. **An allowance can be spent by a stranger, and starts afresh after a restart.** From one overheard
   message I wrote a request for the other four, and sending it twice spent an allowance of 5. A
   district that answers `:not_kept` by keeping the report again pays a whole allowance again, unless
   it has saved what was left.
5. **Repairing a section of megabytes with one to spare is slow.** In 256 messages of up to 39,015
   characters, one section of 5 MB took 12 s, and one of 7.7 MB took 32 s. Each `read` and `request`
   repeats that. README.md's table gives 1.7 s for 5 MB, but as 50 sections. With 160 characters it
   took under 0.2 s.
