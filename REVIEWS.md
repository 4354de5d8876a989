# Reviews

## 2027-01-08, at 856e339
**No bug found.**

### What I tried
I added the package to a separate program, as a user would, and compared it with a model in Python
that I wrote from the descriptions of the format.
- About 20,000 random reports, in 1 to 256 messages, with empty sections, extreme labels,
  `max_threshold`s, budgets at the edge of `TooLarge`, and random keywords. Every message matched the
  model's. Each report was read after each arrival, in random orders, with duplicates, conflicts, up
  to two bad texts, and keywords kept, stripped or changed in case. Requests, answers and allowances
  matched the model too, with up to 40 messages and one bad text.
- Every truncation, dropped character and changed character of the ticket's five messages, 300,000
  phone numbers and codes, and odd keywords and separators.
- Revisions, drafts and budgets mixed in one inbox, a report whose sections are another's messages,
  altered reports given to `keep`, and an outbox that has restarted.
- README.md's three examples, the largest reports, 8,000 sections, a forged header with 200,000, and
  5 MB of junk.

### For the owner to decide
README.md or NOTES.md allows each of these, but each could hurt a user. I saw them all. The report
is number 41, revision 0, in messages of 160 characters unless it says otherwise.

1. **A section with nothing to spare can be wrong, with no warning.** Send `cholera 3` and 260 bytes
   in 5 messages, so that the thresholds are 1 and 3. With two characters of message 0 changed, the
   check digits passed, and `read` gave `cholera 2`. If the true message 0 comes after a bad one,
   it's refused as a conflict, but `read` still gives the wrong total, and there's no request for
   rank 0, even with extras. So README.md's advice to ask for an extra after a conflict doesn't help
   that section. Should a reading say which of its sections nothing has checked yet?
2. **A bad text keeps out the true message whose number it took.** Send `cholera 3` and 500 bytes in
   5 messages, so that the thresholds are 1 and 5. A bad message 0 arrives, and then all five true
   ones. `read` fails with a `Corrupt` that has only the totals, and `request` fails with
   `:all_held`. The remedy pays for all five again, though all five arrived. Should the inbox keep
   both copies?
3. **A forger can have a wrong report read as complete.** Matching the fingerprint took about 10 s
   in Python. Is it still acceptable that messages aren't signed?
   - With thresholds 2, 2 and 3, in 3 messages of 127 characters, one forged text turned `cholera 3`
     into `cholera#3`, though that section had a true message to spare.
   - With `cholera 3, measles 0` alone in 14 messages, at threshold 1, two forged texts came first,
     and then all 14 true ones. `read` gave `cholera 9, 028190487`, though 12 of the 14 that it held
     say otherwise. In an incomplete report, that many spares would have stopped it.
4. **An allowance can be spent by a stranger, and starts afresh after a restart.** From one overheard
   message I wrote a request for the other four, and sending it twice spent an allowance of 5. A
   district that answers `:not_kept` by keeping the report again pays a whole allowance again, unless
   it has saved what was left.
5. **Repairing a section of megabytes with one to spare is slow.** In 256 messages of up to 39,015
   characters, one section of 5 MB took 12 s, and one of 7.7 MB took 32 s. Each `read` and `request`
   repeats that. README.md's table gives 1.7 s for 5 MB, but as 50 sections. With 160 characters it
   took under 0.2 s.

## 2027-01-08, again, at 97040dc
**Two bugs found.** Reports are number 41, revision 0, with a budget of 160 characters and no
keyword, unless it says otherwise.

### Bugs
1. **Two messages run together are accepted as a new edition, which can give a wrong total.** That's
   one text with a message pasted twice, or two messages joined with nothing between them.
   - **Input:** Send these two sections in 2 messages. They have 154 characters each, and the
     thresholds are 1 and 2. With `m = sent.messages[0]`, receive `m` and then `m + m`, and read the
     second arrival's edition.
     ```
     visits 1204, malaria 311, pneumonia 87, diarrhea 142, births 36, deaths 4, dysentery 12, TB 20, cholera 3
     ORS 1200 left
     ```
   - **Right answer:** `m + m` is `:unreadable`, and changes nothing. README.md says that of a
     damaged text, and that the check digits miss accidental damage about once in 6,719 times.
   - **What it did:** It accepted the text, not as a duplicate, and listed a second edition with the
     same label. `read` succeeded, and the totals ended in `cholera\x03M`, not `cholera 3`.
   - **How often:** Every time, if the messages have 28, 42, 56 … or 154 characters, and up to half
     the time at some other lengths. Of 12,000 random reports in two messages, 1,247 were accepted
     when joined. So were all 49 pairs of the demo's seven messages. There the false edition stays
     pending after all seven have arrived, and its request gets `:not_kept` even once the report has
     been encoded and kept again. A message joined to that of the next revision was accepted too, and
     the correction was lost.
2. **An outbox answers a request that no inbox would write.** I found no harm in this one.
   - **Input:** Send report 489, with `cholera 3` and 260 `x`s, in 5 messages, and keep it with an
     allowance of 5. With message 1 held, the inbox writes `c/!At4o4CDadhE00`. Give the outbox
     `c/!At4o4CDadhE?;`.
   - **Right answer:** `:unreadable`. NOTES.md says that a request is well formed only if it's
     written just as an inbox would write it.
   - **What it did:** It answered, and left 3 of the allowance. Of 9,000 requests, 8 had such a twin.

### What else I tried
None of this found a bug.
- About 68,000 reports with one to five bad texts, read and asked for after each arrival. I checked
  what `Corrupt` carries, when spares overrule bad texts, and each request's need against a model.
- 13,000 of those in JavaScript and Wasm builds too, which gave just what the native build did.
- 600 top-ups of 41 to 256 messages, with the largest extras and allowances, and 1,500 forged
  editions with empty slices, endless sizes and up to 255 sections.
- Every change of two characters in two messages, and 200,000 truncations.
- How thresholds move with one more message, a keyword or a `max_threshold`, in 9,000 reports, and
  whether one could be lower at no cost, in 15,000.
- The demo, and `stet release` of the package.

### For the owner to decide
I saw each of these. *The long report* has sections of 39, 73 and 1,065 bytes, and thresholds of 3,
6 and 12 in either 12 or 14 messages.

1. **A stranger can get an allowance refilled, with no restart.** `1M-:is"dh60Id` asks for a made-up
   edition of report 41, revision 0, and always fails with `:not_kept`. A district that answers that
   by encoding and keeping the report with that label, and doesn't compare the editions, replaces the
   true one's allowance. Alternating it with a true request drew 400 messages from an allowance of 5.
   Should README.md's advice on `:not_kept` warn of that?
2. **Nothing but the check digits protects a label or a length.** I relabeled a message of revision 0
   as revision 2, with new check digits, and it was read as a complete revision 2. And 5 of the
   truncations were accepted, each as a second edition with the true one's label.
3. **The check digits are weak against two wrong characters with one between them.** About 1 in 480
   such changes of a message was accepted. Over all pairs of places, 1 in 7,200 passed the check.
4. **Forgetting a finished report can have it sent twice.** Read the long report at 12 of 14 messages,
   and forget it. The last two then arrive as new, and the default request pays for 10 more.
5. **With two bad texts, requests pay for messages that can't help.** Send the long report in 30
   messages, with the first two to arrive wrong in the first section. From 15 held, there were 15
   requests for one message each, then `:all_held`. With 28 good messages, `Corrupt` had no section.
6. **The order of arrival can cost a whole report.** Send the long report in 12 messages, with one
   byte of one wrong in the first section. If that text comes fourth or later, the report is read. If
   it's among the first three, the same 12 texts give `Corrupt` and `:all_held`.
7. **A message that never gets through is asked for until the allowance is gone.** Of the long
   report's 14, lose 1, 8 and 13, and have a gateway always drop 1. Twenty default requests spent an
   allowance of 20 on message 1, though either of the others would have done.
8. **Thresholds can be far from the best, and paying more can raise the urgent one.**
   - Sections of 28 and 614 bytes get 1 and 7 in 7 messages, but 2 and 7 in 8.
   - Sections of 3, 10, 1,112, 1,921 and 3,219 bytes in 55 messages get 25, 55, 55, 55 and 55. The
     second fits at 25 with no other raised. About 1 report in 350 had some such slack.
9. **A program with `must not panic` can't be released with this package.** `stet release` rejects
   its calls of `encode`, `receive`, `request`, `keep` and `answer` for an unproved guard, though
   README.md says that they're proved never to panic. I made none of them panic.
10. **Two things are slow.** Forgetting each of 30,000 editions took 6 s, and of 100,000 took 71 s.
    Repairing 255 of 256 messages took 8 s in a JavaScript build, against 0.5 s in Wasm.
