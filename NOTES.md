# Notes

## Rules that must always hold
1. Once as many different messages have arrived as a section's threshold, whichever they are and in
   whatever order, I get that section back exactly, unless a bad text has passed for one of them,
   or I've finished or forgotten the edition.
2. A more urgent section never needs more messages than a less urgent one.
3. A message that arrives twice counts once.
4. Messages of different revisions are never combined.
5. I never pay for more messages, or longer ones, than my budget allows, apart from the allowance
   that I give an outbox. Whatever texts reach it, it never exceeds that.
6. Every section is either in my hands or listed as pending.
7. No text can crash an inbox or an outbox, and one that's refused changes nothing.
8. One bad text never costs me a section that has two messages to spare. I get it exactly, in the
   reading or with `Corrupt`. While I wait for the rest of the report, it can't give me a wrong
   section that has one to spare.
9. Every character that's sent has the same code in ASCII and in GSM 03.38.
10. Without a bad text, once the messages that I asked for have arrived, I have the section that I
    wanted, exactly. Without extras, no fewer would have done.
11. A request never passes for a message, nor a message for a request, nor two texts run together
    for either. Neither has a second spelling, apart from whitespace and a message's keyword.
12. With a keyword, every message that's sent, or sent again, begins with it and a space. An inbox
    gives the same reading whether its keyword was kept, stripped or changed in case.
13. Once I've finished an edition, and until I forget it, no text brings it back, and the inbox
    never asks for it.

## Other rules
**Sending**
- A section's `max_threshold` also holds for all the more urgent sections.
- A report with more than 2^32 sections is over budget, and `TooLarge` then gives the largest Int.
- The same report sent with another budget may be another edition, whose messages don't add to the
  first one's. Encoding again with the same arguments gives the same messages.

**Receiving**
- A section is released at its threshold and no sooner, even if its bytes could be worked out from
  fewer messages.
- A newer revision doesn't displace an older one. Both are kept until the receiver finishes or
  forgets one.
- The character right after a keyword has to be a space. Any further whitespace is ignored, as it
  would be if the keyword and that space had been stripped. Only one keyword is taken off, and an
  inbox without a keyword takes off none.

**Bad texts**
- Of the leading sections that have two to spare, those on which all the messages but one agree are
  trusted, and go with `Corrupt`. It has to be the same one for every section, so if one text is
  wrong in the first section and another in the second, only the first is trusted. If the trusted
  sections make a whole report that fails its fingerprint, none of them is given.
- A complete report with nothing to spare isn't repaired. Each section is decoded from the first
  messages to arrive, and the report is read if that matches the fingerprint and the trusted
  sections. The same is tried when one bad text doesn't explain the damage.
- If one bad text doesn't explain an incomplete report's damage, its sections are also decoded from
  the first messages to arrive. It's corrupt if one of them has no spare, or more than half of its
  spares contradict any part of it.

**Asking and answering**
- A request asks for a section's threshold less the number held, and for any extras, or for all that
  are missing if that's fewer. If `read` fails, or the held messages contradict each other, the
  section needs one more, and at least 1. A copy that was refused as a conflict adds nothing.
- Held messages contradict each other if they don't all agree on the sections whose thresholds they
  have reached. Damage to a later section can't be seen yet, so it may take a second request.
- A request is unreadable if it asks for no message, or has a keyword in front.
- An edition whose allowance is spent stays in the outbox until it's forgotten.
- A keyword isn't part of an edition. If an outbox keeps the same edition again with another
  keyword, or none, it answers with the messages that were kept last.
