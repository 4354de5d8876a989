# triage
This Stet package sends a report as text messages, some of which may never arrive. It was written
for district health offices, whose urgent totals have to get through even when the detail doesn't.

You divide the report into *sections*, most urgent first, and say how many messages you'll pay for.
The package puts a part of every section in every message, and gives each section a *threshold*,
which is the number of messages that it takes to recover it. Any messages will do, in any order. So
the first few to arrive yield the totals, and more reveal the detail.

## Sending and reading a report
In your project, run `stet add DIR health/triage`, where DIR is this folder. The sender calls
`encode`, and the receiver gives each text that arrives to an *inbox*.

```stet
import health/triage { Budget, Inbox, Label, Section }

fn main() {
  sections = [
    Section { content: "cholera 3" },
    Section { content: "ORS 1200, zinc 340, amoxicillin 75" },
  ]

  label = Label { report: 41, revision: 2 }
  sent = triage.encode(label, sections, Budget { messages: 4, characters: 33 })
  Console.print("thresholds: {sent.edition.thresholds}")

  // Only two of the four messages get through.
  var inbox = Inbox()
  _ = inbox.receive(sent.messages[3])
  arrival = inbox.receive(sent.messages[1])

  reading = inbox.read(arrival.edition)
  for section in reading.sections { Console.print(section.utf8_lossy()) }
  for pending in reading.pending {
    Console.print("section {pending.rank} needs {pending.more_needed} more")
  }
}
```

```
thresholds: [2, 3]
cholera 3
section 1 needs 1 more
```

- A section holds any bytes. Its *rank* is its position in the report, from 0, and it's *pending*
  until its threshold is reached. To limit that threshold, give it a `max_threshold`.
- A *label* is a report's number and revision. Give each correction a new revision.
- A *budget* is 1 to 256 messages, of 160 characters unless you say otherwise. All of the messages
  are used, and any spare room buys lower thresholds.
- A *fingerprint* is the first 24 bits of the SHA-256 of a report's sections and their sizes.
- An *edition* is one encoding of a report, and is known by its label, thresholds, sizes and
  fingerprint.
- Each message ends in two *check digits*, which show whether it was damaged on the way.

| Call | What it does | How it can fail |
|-|-|-|
| `encode(label, sections, budget)` | Returns the messages and their edition | `NoSections`, or `TooLarge` if the report is over budget |
| `inbox.receive(text)` | Keeps a message, ignoring whitespace around it, and returns its edition and whether it's a duplicate | `:unreadable` if it's damaged or unrelated, or `:conflict` if it contradicts an earlier copy, which stays |
| `inbox.read(edition)` | Returns a *reading*, which has the recovered sections and lists the pending ones | `Corrupt` if the messages don't add up. Use the `sections` that it carries, and doubt any others that you read earlier |
| `inbox.editions()`, `inbox.count(edition)` | Say what has arrived | |

A message doesn't say who sent it, so keep an inbox for each sender's phone number.

## Finishing with a report
**Call `inbox.finish(edition)` when you're done with an edition,** as when you've stored the report.
The inbox drops its messages and refuses any more as `:finished`, so a late one can't make the
report look unfinished. The edition is no longer listed, and reads as if nothing had arrived.

**Call `inbox.forget(edition)` to receive an edition afresh.** That drops its messages and undoes
finishing it. An inbox grows until its editions are forgotten, so also forget a finished one once no
more of its messages can be on their way.

## Beginning with a keyword
A phone number that several services share routes each text by its first word. Give that *keyword*
to `encode` and to the inbox.

```stet
import health/triage { Budget, Inbox, Keyword, Label, Section }

fn main() {
  keyword = Keyword("HEALTH")
  label = Label { report: 41, revision: 2 }
  sent = triage.encode(label, [Section { content: "cholera 3" }], Budget { messages: 2 }, keyword)
  Console.print(sent.messages[1])

  var inbox = Inbox(keyword)
  edition = inbox.receive(sent.messages[1]).edition
  Console.print(inbox.read(edition).sections[0].utf8_lossy())
}
```

```
HEALTH 0)TC?"BM1&0NuW1Zh1tgBjI
cholera 3
```

`Keyword(word)` fails with `BadKeyword` unless the word has 1 to 12 of the characters that messages
use, which are the ASCII letters, digits and `!"#%&'()*+,-./:;<=>?`. The keyword and its space count
toward the budget's characters, and toward those that `TooLarge` asks for. So `HEALTH` leaves 153 of
160, which may raise a threshold or put a report over budget.

## Asking for what's missing
An inbox can write a *request*, which is one text with no keyword. The sender keeps its reports in
an *outbox*, which answers with the messages as they were sent, keyword and all. Each report has an
*allowance*, which is the number of further messages that the sender will pay for.

```stet
import health/triage { Budget, Inbox, Label, Outbox, Section }

fn main() {
  sections = [
    Section { content: "cholera 3" },
    Section { content: "ORS 1200, zinc 340, amoxicillin 75" },
  ]

  // The district sends four messages, and will pay for three more.
  label = Label { report: 41, revision: 2 }
  sent = triage.encode(label, sections, Budget { messages: 4, characters: 33 })
  var outbox = Outbox()
  outbox.keep(sent, 3)

  // Only one gets through, so the receiver texts back a request.
  var inbox = Inbox()
  edition = inbox.receive(sent.messages[1]).edition
  request = inbox.request(edition) else return
  Console.print("request: {request}")

  // The district answers it.
  answer = outbox.answer(request)
  left = outbox.allowance(answer.edition) else 0
  Console.print("{answer.messages.size} sent again, {answer.withheld} withheld, {left} left")

  // The receiver now has the whole report.
  for text in answer.messages { _ = inbox.receive(text) }
  for section in inbox.read(edition).sections { Console.print(section.utf8_lossy()) }
  if inbox.request(edition) is none { Console.print("nothing more to ask for") }
}
```

```
request: CcZRkX%9(./E,N)
2 sent again, 0 withheld, 1 left
cholera 3
ORS 1200, zinc 340, amoxicillin 75
nothing more to ask for
```

| Call | What it does | How it can fail |
|-|-|-|
| `inbox.request(edition, rank, extra)` | Asks for a section, which by default is the last, and for `extra` more messages in case some are lost | `:no_such_rank`, `:finished`, or `:all_held` if every message is held and they don't yield the section. In that last case, forget the edition and ask again |
| `outbox.keep(sent, allowance)` | Keeps a report, and replaces any allowance that it had | `Altered` if its messages were removed, reordered or mixed with another edition's, or their keyword was changed or stripped |
| `outbox.answer(text)` | Returns the edition, the messages that the allowance covers, and how many it `withheld` | `:unreadable` if it isn't a request, or `:not_kept(edition)` if that very edition isn't kept |
| `outbox.editions()`, `outbox.allowance(edition)` | Say what's kept, and what's left of an allowance, or none if it isn't kept | |
| `outbox.forget(edition)` | Drops a report and its allowance | |

A repeated request is answered and deducted again, since the first answer may have been lost.

## Restarts and upgrades
**An inbox lives in memory.** To survive a restart, save the texts and receive them again. Keep one
text of each finished edition too, so that you can receive it and finish its edition again.

**An outbox lives in memory too,** so after a restart a request fails with `:not_kept`. But so does
one that a stranger has made up. Keep a report again only if it encodes to the very edition that was
asked for, and only with what was left of its allowance. Save that number after each answer, before
you send the messages, beside the arguments that you gave `encode`.
[demo/district.stet](demo/district.stet) shows how.

**Texts in earlier formats aren't read,** so read any that you've saved, and then upgrade both ends
together. The first format used `@`, `$` and `_`. The next, written until January 2027, had other
check digits.

## What's proved
The rules in this section are proved for every input. A name in parentheses is the rule's law in
[laws/](laws). The rules on accepting and asking are for editions that aren't finished.

Some rules depend on whether the inbox holds a *bad text*, which is one that wasn't sent but passes
for a message of the edition. It could be a forgery, damage that the check digits missed, or part of
another report with the same label and, by chance, the same fingerprint.

**Sending**
- A more urgent section never has a higher threshold than a less urgent one. No threshold is above
  its section's `max_threshold`, or the number of messages.
- The messages are all different, and they keep to the budget.
- A report of up to 2^32 sections is refused if it has none, or if its messages would be too long at
  the highest thresholds allowed, and never otherwise. `TooLarge` gives the fewest characters that
  would do.
- Every character that's sent has the same code in ASCII and in GSM 03.38, the SMS alphabet. A
  keyword is accepted if it's one word of 1 to 12 such characters, and never otherwise.
- With a keyword, every message that `encode` or an outbox returns begins with it and a space.

**Receiving**
- **Without a bad text, each section comes back exactly from any messages that reach its threshold**
  (`deliver`). They may arrive among other texts, and a duplicate counts once.
- A reading has just the sections whose thresholds have been reached, and says how many more
  messages each of the others needs. If none is pending, it matches the fingerprint.
- A message of another label or fingerprint makes no difference to what's read of an edition.
- `editions()` lists each edition of which a message is held, once, and no others.
- Once an edition is finished, and until it's forgotten, no text brings it back and the inbox never
  asks for it (`receive_late`). Finishing or forgetting it leaves other editions alone.

**Telling texts apart**
- A text with wrong check digits is refused, and so is one that contradicts an earlier copy. A text
  that's refused, or that arrives again, changes nothing in the inbox.
- To an inbox with a keyword, a message is the same whether that keyword was kept, stripped or
  changed in case. Behind any other word, it's unreadable (`receive_behind_word`).
- A request never passes for a message, nor a message for a request (`send_to_both`). Any two of
  them with nothing in between are unreadable (`send_joined`).
- Each has one spelling, apart from whitespace around it and a message's keyword
  (`message_has_one_spelling`, `request_has_one_spelling`).

**Asking and answering**
- **Without a bad text, a section comes back exactly once the messages that were asked for have
  arrived. Without extras, it takes every one of them** (`top_up`).
- `request` returns none if `read` gives the section, in the reading or with `Corrupt`, and only
  then.
- A request asks for the lowest-numbered messages that aren't held. Without a bad text, it asks for
  just enough to reach the threshold, and for the extras as far as any more are missing. It fits in
  160 characters if the report has up to 50 sections.
- An outbox returns the messages that were asked for, lowest first, and deducts them from that
  edition's allowance alone. A failure changes nothing.
- **Whatever texts reach an outbox, it gives out no more than the allowance** that the last `keep`
  gave it (`answer_all`).

**Crashes**
- None of the package's calls panics, and `Keyword`, `encode`, `receive`, `read`, `request`, `keep`
  and `answer` never loop forever. But a number that's out of range, such as a budget of 300
  messages, panics in your own code, so check any that you read from input.

The proofs that run from `encode` to an inbox have the same keyword at both ends, or none. No proof
sets a limit on time or memory, and they all rely on the claims of Stet's own libraries.

## What a bad text can do
It depends on how many messages a section has *to spare*, which is the number held, good or bad,
less its threshold. A report is *complete* once every threshold has been reached.

These rules are proved for an edition with one bad text:
- **A section with two to spare comes back exactly,** in the reading or with `Corrupt`
  (`deliver_with_bad_text`). `Corrupt` carries only such sections, and never the whole report.
- A complete report with one to spare in every section is repaired, and read exactly. But if two
  different repairs match the fingerprint, `read` fails rather than choose.
- While the report is incomplete, a section with one to spare is never wrong, though `read` may
  fail. If the damage is in a section with two to spare, the reading is exact, and `read` fails just
  when another section is at its threshold with nothing to spare.

Beyond those rules, a bad text can do harm:
- A section with nothing to spare can be wrong, with no warning while the report is incomplete.
- With nothing to spare, the order of arrival can decide whether a bad text costs the whole report.
- A bad text keeps out the good message whose number it took, which is refused as a conflict.
- Two repairs match by chance at most about once in 65,000 times, and one more message settles it.
  But a forger can match the fingerprint in seconds. One forged text can then change a section with
  one to spare, if the last section has none. Two that arrive first can change a complete report,
  however many messages it has to spare.
- With several bad texts no repair is promised, so forget the edition and have it sent again. It's
  proved that two can't pass off a wrong section with three to spare, nor three with five, and so
  on, but only in an incomplete reading or with `Corrupt`.

## What's only tested
- The format is the one that the source describes. The proofs show only that this sender and this
  receiver agree, so the tests compare them with plain arithmetic, and with messages that a separate
  program worked out.
- The check digits catch any one wrong character, any swap of two neighbors, and three texts run
  together. Texts in the earlier formats are refused.
- Reading with several bad texts, and the size of a request while one is held, follow the rules in
  [NOTES.md](NOTES.md).
- Editions are listed in the order that they arrived, or were first kept.
- An inbox without a keyword reads a message whose keyword has been stripped, and a message is sent
  with only one space after its keyword.
- The spare room is shared out well, the sizes under [What it costs](#what-it-costs) are right, and
  repairing 256 messages of 160 characters takes under a second.
- The examples here run as shown, and the demo's district gives out each allowance only once.
- A program that's marked `must not panic` can be released with this package.

## Other limits
- Texts are neither secret nor signed, so anyone who has seen a message can spend that edition's
  allowance.
- A message that a gateway always drops is asked for again and again, until the allowance is spent.
  An extra gets round it.
- The check digits miss damage to several characters about once in 6,719 times. They miss some kinds
  more often, such as two wrong characters with one between them.
- Only the check digits protect a message's label and length, so a text that's cut short is very
  rarely listed as a new edition.
- Two drafts with the same label are mixed once in 16 million times.
- One more message in the budget can raise an urgent section's threshold. `max_threshold` prevents
  that.
- Thresholds aren't always the best possible. Half of the spare room protects the whole report, and
  the rest goes by rank. With different `max_threshold`s, a report is very rarely refused though
  lower thresholds would fit.
- A text of 160 characters has room for under 1,000 sections, and choosing thresholds for 8,000
  takes 5 s. So put items of equal urgency in one section.

## What it costs
A text of 160 characters holds 124 bytes. For four sections in twelve messages, the header and check
digits take 14 characters of each. Nothing is wasted between sections, and the report is padded by
less than a byte per message. A typical request takes 18 characters.

| Report, as timed by [bench/largest.stet](bench/largest.stet) | Encode | Decode | Repair |
|-|-|-|-|
| 4 sections in 12 messages | 0.05 ms | 0.03 ms | 0.05 ms |
| 29 KB, which needs 254 of 256 messages | 0.8 ms | 0.9 ms | 100 ms |
| 700 sections in 256 messages | 55 ms | 1.5 ms | 5 ms |
| 5 MB as 50 sections, in 256 messages of 39,015 characters | 190 ms | 130 ms | 1.7 s |

These times are from `stet build`, and `stet run` takes about 15 times as long to repair. Each
`read` or `request` makes a repair again, which is slow for a section of megabytes. Each `finish` or
`forget` visits all the editions that are held.

## Working on the package
[triage.stet](triage.stet) has all that a user can import, and [demo/main.stet](demo/main.stet)
follows a longer report through its losses. The messages carry a Reed-Solomon code. Their format is
described at the top of [columns.stet](columns.stet), [message.stet](message.stet),
[request.stet](request.stet) and [armor.stet](armor.stet), and the choice of thresholds in
[plan.stet](plan.stet). The terms that the claims use are mostly defined in [spec/](spec), the
lemmas are in [proofs/](proofs), and the tests share [samples.tests](samples.tests).

The owner has settled on two check digits, a 24-bit fingerprint and this way of choosing thresholds.

After a change, run `stet prove --thorough` and `stet test --thorough --scripts`. If you've changed
a proof, also run [slow/release.sh](slow/release.sh), which takes over a minute to release a program
that uses the package.
