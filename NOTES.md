# Notes

## Open questions
None. The questions that the owner has settled are in README.md, under "Settled choices".

## Rules that must always hold
1. Once as many different messages have arrived as a section's threshold, whichever they are and in
   whatever order, I get that section back exactly, unless a bad text has passed for one of them,
   or I've finished or forgotten the edition.
2. A more urgent section never needs more messages than a less urgent one.
3. A message that arrives twice counts once.
4. Messages of different revisions are never combined.
5. I never pay for more messages, or longer ones, than my budget allows, apart from the further ones
   that I allow an outbox.
6. Every section is either in my hands or listed as pending.
7. No text that arrives can crash the receiver, and one that's refused changes nothing.
8. While I wait for the rest of a report, one bad message can't give me a wrong section for which I
   have a message to spare.
9. Every character that's sent has the same code in ASCII and in GSM 03.38.
10. One bad text never costs me a section of which I hold one more good message than its threshold.
    I get it exactly, in the reading or with `Corrupt`.
11. Without a bad text, once the messages that I asked for have arrived, I have the section that I
    wanted, exactly. Without extras, no fewer would have done.
12. Whatever texts reach the outbox, it never crashes, and never gives out more of an edition's
    messages than I allowed.
13. A request never passes for a message, nor a message for a request.
14. With a keyword, every message that's sent, or sent again, begins with that keyword and a space.
15. An inbox gives the same reading whether its keyword was kept, stripped or changed in case.
16. Two texts run together never pass for one, and no message or request has a second spelling,
    apart from its keyword and whitespace.
17. Once I've finished an edition, and until I forget it, no text brings it back, and the inbox
    never asks for it.

## Other rules
- The whole budget is used. A short report is still sent in every message that the budget gives, and
  the spare characters buy lower thresholds.
- A section's `max_threshold` also holds for all the more urgent sections.
- A report is over budget if it doesn't fit with each threshold as high as it's allowed to be.
  So is one with more than 2^32 sections, and `TooLarge` then gives the largest Int.
- A section is released at its threshold and no sooner, even if its bytes could be worked out from
  fewer messages.
- The same report sent with another budget may be another edition, whose messages don't add to the
  first one's. Encoding again with the same arguments gives the same messages.
- A newer revision doesn't displace an older one. Both are kept until the receiver finishes or
  forgets one.
- A request for a rank that doesn't exist fails with `:no_such_rank`, even if the edition is
  finished.
- Whitespace around a text is ignored.
- A complete report with nothing to spare isn't repaired. Each section is decoded from the first
  messages to arrive, and the report is read if that matches the fingerprint and the leading
  sections that have two to spare and on which all the messages but one agree. The same is tried
  when one bad text doesn't explain the damage.
- `Corrupt` never carries a whole report. If the agreed sections are all of them and fail the
  fingerprint, it carries none.
- If one bad text doesn't explain an incomplete report's damage, its sections are also decoded from
  the first messages to arrive. It's corrupt if one of them has no spare, or more than half of its
  spares contradict any part of it.
- When two copies of a message disagree, the first is kept, even if it's known to be the bad one.
- Held messages contradict each other if they don't all agree on the sections whose thresholds they
  have reached. Damage to a later section can't be seen yet, so it may take a second request.
- A request is well formed only if it asks for at least one message.
- An outbox lists its editions in the order that they were first kept. One whose allowance is spent
  stays until it's forgotten, and one that isn't kept has no allowance, which differs from 0.
- An outbox takes a report as `encode` returned it. Keeping one whose messages were removed,
  reordered or swapped for another edition's, or no longer begin with its keyword as it was written,
  fails with `Altered`, and changes nothing.
- A keyword and its space count toward the budget's characters (rule 5), and toward the number that
  `TooLarge` gives. So a keyword can raise a threshold, or put a report over budget.
- A keyword has 1 to 12 of the 82 characters that messages use (rule 9). So one with `@`, `$`, `_`
  or an accent is refused.
- The character right after a keyword has to be a space. Any further whitespace is ignored, as it
  would be if the keyword and that space had been stripped. Only one keyword is taken off.
- A keyword isn't part of an edition. If an outbox keeps the same edition again with another
  keyword, or none, it answers with the messages that were kept last.
- A request with a keyword in front is unreadable.
