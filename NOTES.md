# Notes

## Open questions
- **How much stronger should an urgent section be?** The spec gives a ranking and a budget, and no
  formula. Favoring the totals at any price would leave the detail needing every message, so half
  of the spare room protects the whole report, and the rest goes by rank. A caller who needs a
  particular strength can ask for it.
- **Which characters do the gateways carry?** We assume 7-bit SMS, and use only the 85 visible ASCII
  characters that cost one GSM 03.38 character each. They include `@`, `$` and `_`, which a gateway
  that mistakes ASCII for GSM would change. Such a message is refused as damaged.
- **Who sent a message?** We assume that the phone number says so. A message doesn't name its
  district and isn't signed, so the receiver keeps an inbox for each sender.

## Rules that must always hold
1. Once as many different messages have arrived as a section's threshold, whichever they are and in
   whatever order, I get that section back exactly.
2. A more urgent section never needs more messages than a less urgent one.
3. A message that arrives twice counts once.
4. Messages of different revisions are never combined.
5. I never pay for more messages, or longer ones, than my budget allows.
6. Every section is either in my hands or listed as pending.
7. No text that arrives can crash the receiver, and one that's refused changes nothing.

## Other rules
- The whole budget is used. A short report is still sent in every message that the budget gives, and
  the spare characters buy lower thresholds.
- A section's `max_threshold` also holds for all the more urgent sections.
- A report is over budget if it doesn't fit with each threshold as high as it's allowed to be.
- A section is released at its threshold and no sooner, even if its bytes could be worked out from
  fewer messages.
- The same report sent with another budget may be another edition, whose messages don't add to the
  first one's. To replace a lost message, encode again with the same arguments.
- A newer revision doesn't displace an older one. Both are kept until the receiver forgets one.
- Whitespace around a text is ignored.
- A section is decoded from the first messages to arrive, as many as its threshold. Later ones are
  spares. While the report is incomplete, it's corrupt if more than half of a section's spares
  contradict any part of it. Once it's complete, the fingerprint alone decides.
- When two copies of a message disagree, the first is kept. If that makes the edition corrupt, the
  receiver has to forget it and receive its messages again.
