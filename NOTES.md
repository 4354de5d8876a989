# Notes

## Open questions
- **Should the receiver repair damage that the check digits miss?** The spec only speaks of loss.
  One bad message that arrives early makes its edition corrupt, totals and all, however many good
  ones follow. Leaving out each message in turn would repair that, but could make such a read take
  256 times as long, and would give a wrong report as many chances to match the fingerprint.

The questions that the owner has settled are in README.md, under "Settled choices".

## Rules that must always hold
1. Once as many different messages have arrived as a section's threshold, whichever they are and in
   whatever order, I get that section back exactly, unless a bad text has passed for one of them.
2. A more urgent section never needs more messages than a less urgent one.
3. A message that arrives twice counts once.
4. Messages of different revisions are never combined.
5. I never pay for more messages, or longer ones, than my budget allows.
6. Every section is either in my hands or listed as pending.
7. No text that arrives can crash the receiver, and one that's refused changes nothing.
8. While I wait for the rest of a report, one bad message can't give me a wrong section for which I
   have a message to spare.
9. Every character that's sent has the same code in ASCII and in GSM 03.38.

## Other rules
- The whole budget is used. A short report is still sent in every message that the budget gives, and
  the spare characters buy lower thresholds.
- A section's `max_threshold` also holds for all the more urgent sections.
- A report is over budget if it doesn't fit with each threshold as high as it's allowed to be.
- A section is released at its threshold and no sooner, even if its bytes could be worked out from
  fewer messages.
- The same report sent with another budget may be another edition, whose messages don't add to the
  first one's. To replace a lost message, encode again with the same arguments.
- A newer revision doesn't displace an older one. Both are kept until the receiver forgets one.
- Whitespace around a text is ignored.
- A section is decoded from the first messages to arrive, as many as its threshold. Later ones are
  spares. While the report is incomplete, it's corrupt if more than half of a section's spares
  contradict any part of it. Once it's complete, the fingerprint alone decides.
- When two copies of a message disagree, the first is kept. If that makes the edition corrupt, the
  receiver has to forget it and receive its messages again, with the bad one last or left out.
