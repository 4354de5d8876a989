# Notes

## Open questions
- **With two bad texts, is "all the held messages but one" the same one for every section?** We take
  it so, since only one is repaired. If one text is wrong in the first section and another in the
  second, `Corrupt` carries the first alone.
- **Should `Corrupt` carry a whole report that fails its fingerprint?** If every section has two to
  spare and the messages agree, the ticket's rule carries them all, and so do we, though one must be
  wrong. That takes more than one bad text.

The questions that the owner has settled are in README.md, under "Settled choices".

## Rules that must always hold
1. Once as many different messages have arrived as a section's threshold, whichever they are and in
   whatever order, I get that section back exactly, unless a bad text has passed for one of them.
2. A more urgent section never needs more messages than a less urgent one.
3. A message that arrives twice counts once.
4. Messages of different revisions are never combined.
5. I never pay for more messages, or longer ones, than my budget allows.
6. Every section is either in my hands or listed as pending.
7. No text that arrives can crash the receiver, and one that's refused changes nothing.
8. While I wait for the rest of a report, one bad message can't give me a wrong section for which I
   have a message to spare.
9. Every character that's sent has the same code in ASCII and in GSM 03.38.
10. One bad text never costs me a section of which I hold one more good message than its threshold.
    I get it exactly, in the reading or with `Corrupt`.

## Other rules
- The whole budget is used. A short report is still sent in every message that the budget gives, and
  the spare characters buy lower thresholds.
- A section's `max_threshold` also holds for all the more urgent sections.
- A report is over budget if it doesn't fit with each threshold as high as it's allowed to be.
- A section is released at its threshold and no sooner, even if its bytes could be worked out from
  fewer messages.
- The same report sent with another budget may be another edition, whose messages don't add to the
  first one's. To replace a lost message, encode again with the same arguments.
- A newer revision doesn't displace an older one. Both are kept until the receiver forgets one.
- Whitespace around a text is ignored.
- A complete report with nothing to spare isn't repaired. Each section is decoded from the first
  messages to arrive, and the report is read if that matches the fingerprint and the sections that
  `Corrupt` would carry. The same is tried when one bad text doesn't explain the damage.
- If one bad text doesn't explain an incomplete report's damage, its sections are also decoded from
  the first messages to arrive. It's corrupt if one of them has no spare, or more than half of its
  spares contradict any part of it.
- When two copies of a message disagree, the first is kept, even if it's known to be the bad one.
