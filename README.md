# triage
A Stet package that spreads a report across text messages, so that any few of them yield the urgent
totals and more reveal the detail.

You give it the report's sections, most urgent first, and a budget. It gives each section a
*threshold*, and puts a slice of every section in every message. Any messages will do to reach a
threshold, in any order. The receiver gets the sections that it has enough messages for, and a list
of those still pending. It can then ask for just the messages that it lacks.

## Using it
In your project, run `stet add DIR health/triage`, where DIR is this folder. Then:

```stet
import health/triage { Budget, Inbox, Label, Section }

fn main() {
  sections = [
    Section { content: "cholera 3" },
    Section { content: "ORS 1200, zinc 340, amoxicillin 75" },
  ]

  label = Label { report: 41, revision: 2 }
  sent = triage.encode(label, sections, Budget { messages: 4, characters: 33 })
  Console.print("thresholds: {sent.edition.thresholds}")

  // Only two of the four messages get through.
  var inbox = Inbox()
  _ = inbox.receive(sent.messages[3])
  arrival = inbox.receive(sent.messages[1])

  reading = inbox.read(arrival.edition)
  for section in reading.sections { Console.print(section.utf8_lossy()) }
  for pending in reading.pending {
    Console.print("section {pending.rank} needs {pending.more_needed} more")
  }
}
```

```
thresholds: [2, 3]
cholera 3
section 1 needs 1 more
```

[demo/main.stet](demo/main.stet) follows a longer report through losses, a duplicate and a stray
text. To build it, run `stet build demo/main.stet -o out/demo`.

| Call | What it does | How it can fail |
|-|-|-|
| `encode(label, sections, budget, keyword)` | Returns the messages, their edition and their keyword, which is optional | `NoSections`, or `TooLarge`, which says how many characters would do |
| `inbox.receive(text)` | Keeps a message, and gives its edition and whether it's a duplicate | `:unreadable` if it's damaged or unrelated, `:conflict` if it contradicts an earlier copy, or `:finished` if you've finished its edition |
| `inbox.read(edition)` | Returns the recovered sections and the pending ones | `Corrupt` if the messages don't add up. Its `sections` are those that can still be trusted |
| `inbox.editions()`, `inbox.count(edition)` | Say what has arrived | |
| `inbox.finish(edition)` | Drops an edition's messages, and refuses any more of them | |
| `inbox.forget(edition)` | Drops an edition's messages, and undoes finishing it | |

- A section is any bytes. To insist on a strength, give it a `max_threshold`.
- A budget is 1 to 256 messages, of 160 characters unless you say otherwise.
- An *edition* is one encoding of a report: its label, thresholds, sizes and a 24-bit fingerprint of
  its content. Only messages of the same edition are combined. Give each correction a new revision
  number, since the fingerprint alone misses one change in 16 million.
- **Finish an edition when you're done with it,** as when you've stored the report. It's no longer
  listed, and reads as if nothing had arrived, so its late messages can't start a request that you'd
  pay for. Other editions are unaffected, even with the same label.
- **Forget an edition to receive it afresh,** as after `:all_held`. Also forget a finished one once
  no more of its messages can be on their way, since the inbox remembers it until then.
- Keep an inbox for each sender. It lives in memory, so to survive a restart, save the texts and
  receive them again. **A restart loses what was finished,** so keep one text of each finished
  edition too, and then receive it and finish its edition again.
- If `read` fails with `Corrupt`, use its `sections`, and doubt any others that it gave earlier.
- Messages are neither secret nor signed.

## Beginning with a keyword
A shared short code routes each text by its first word. Give that *keyword* to `encode` and to the
inbox.

```stet
import health/triage { Budget, Inbox, Keyword, Label, Section }

fn main() {
  keyword = Keyword("HEALTH")
  label = Label { report: 41, revision: 2 }
  sent = triage.encode(label, [Section { content: "cholera 3" }], Budget { messages: 2 }, keyword)
  Console.print(sent.messages[1])

  var inbox = Inbox(keyword)
  edition = inbox.receive(sent.messages[1]).edition
  Console.print(inbox.read(edition).sections[0].utf8_lossy())
}
```

```
HEALTH 0)TC?"BM1&0NuW1Zh1tgBjI
cholera 3
```

- `Keyword(word)` fails with `BadKeyword` unless the word has 1 to 12 of the characters that
  messages use: ASCII letters, digits and `!"#%&'()*+,-./:;<=>?`.
- The keyword and its space count toward the budget's characters, and toward those that `TooLarge`
  asks for. So `HEALTH` leaves 153 of 160, and may raise a threshold. If you've been lowering the
  budget to leave room for it, you no longer need to.
- The inbox accepts its keyword in any case, followed by one or more spaces, and a message whose
  keyword has been stripped. A text with any other word in front is `:unreadable`. To an inbox
  without a keyword, so is one with any word in front.
- An outbox answers with the messages as they were sent, keyword and all. A request has no keyword.

## Asking for what's missing
An inbox writes a *request*, which is one text, and the sender's *outbox* answers it.

```stet
import health/triage { Budget, Inbox, Label, Outbox, Section }

fn main() {
  sections = [
    Section { content: "cholera 3" },
    Section { content: "ORS 1200, zinc 340, amoxicillin 75" },
  ]

  // The district sends four messages, and will pay for three more.
  label = Label { report: 41, revision: 2 }
  sent = triage.encode(label, sections, Budget { messages: 4, characters: 33 })
  var outbox = Outbox()
  outbox.keep(sent, 3)

  // Only one gets through, so the receiver texts back a request.
  var inbox = Inbox()
  edition = inbox.receive(sent.messages[1]).edition
  request = inbox.request(edition) else return
  Console.print("request: {request}")

  // The district answers it.
  answer = outbox.answer(request)
  left = outbox.allowance(answer.edition) else 0
  Console.print("{answer.messages.size} sent again, {answer.withheld} withheld, {left} left")

  // The receiver now has the whole report.
  for text in answer.messages { _ = inbox.receive(text) }
  for section in inbox.read(edition).sections { Console.print(section.utf8_lossy()) }
  if inbox.request(edition) is none { Console.print("nothing more to ask for") }
}
```

```
request: CcZRkX%9(./E,N)
2 sent again, 0 withheld, 1 left
cholera 3
ORS 1200, zinc 340, amoxicillin 75
nothing more to ask for
```

| Call | What it does | How it can fail |
|-|-|-|
| `inbox.request(edition, rank, extra)` | Returns a request, or none if `read` gives that section, in the reading or with `Corrupt`. By default the rank is the last, and there are no extras | `:no_such_rank`, `:finished` if you've finished the edition, or `:all_held` if there's a need but every message is held. Then forget the edition, and ask again |
| `outbox.keep(sent, allowance)` | Keeps a report, with the number of further messages that you'll pay for. Keeping it again replaces that | `Altered` if its messages have been removed, reordered or mixed with another edition's, or their keyword has been changed or stripped |
| `outbox.answer(text)` | Returns the edition, the messages asked for as far as the allowance goes, lowest first, and how many it `withheld` | `:unreadable` if it isn't a request, or `:not_kept(edition)` |
| `outbox.editions()`, `outbox.allowance(edition)` | Say what's kept, and what's left of an allowance, or none if it isn't kept | |
| `outbox.forget(edition)` | Drops a report and its allowance | |

- A section's *need* is its threshold less the number held. If `read` fails, or the held messages
  contradict each other, it's one more than that, and at least 1. So it can exceed `more_needed`.
- A request asks for the lowest-numbered messages that aren't held: as many as the need and the
  extras, or all of them if they're fewer.
- A repeated request is answered and deducted again, since the first answer may have been lost. A
  failure changes nothing.
- Another revision, draft or budget never stands in for the edition that was asked for.
- Requests aren't signed, so anyone who has seen a message can spend that edition's allowance.

## Answering after a restart
An outbox lives in memory, so after a restart, a request fails with `:not_kept(edition)`. But so
does one that a stranger has made up, and each `keep` replaces the allowance. So **keep a report
again only if it encodes to the very edition that was asked for, and only with what was left of its
allowance.** Save that after each answer, beside the arguments that you gave `encode`.

```stet
import health/triage { Answer, Budget, Edition, Encoded, Inbox, Keyword, Label, Outbox, Section }

// What it takes to encode a report again, and what's left of its allowance.
data Saved { label: Label, contents: List<Text>, budget: Budget, keyword: Keyword?, left: Size }

fn Saved.encode(self) -> Encoded {
  triage.encode(@label, @contents.map(content => Section { content }), @budget, @keyword)
}

// Anyone can make up an edition with your label, so the label alone isn't enough.
fn Saved.encodes_to(self, edition: Edition) -> Bool {
  @label == edition.label and @encode().edition == edition
}

// `saved` stands for the district's disk. The outbox is lost in a restart.
data District { saved: List<Saved>, outbox: Outbox = Outbox() }

fn District.answer(edit self, request: Str) -> Answer {
  answer = @outbox.answer(request) catch :not_kept(asked) {
    report = @saved.first_where(report => report.encodes_to(asked))
      else fail triage.CannotAnswer.not_kept(asked)
    @outbox.keep(report.encode(), report.left)
    @outbox.answer(request)
  }

  // Save this before you send the messages, or a crash could give them out again.
  if edit @saved.first_where(report => report.encodes_to(answer.edition)) is some(report) {
    report.left -= answer.messages.size
  }

  answer
}

fn main() {
  report = Saved {
    label: Label { report: 41, revision: 0 },
    contents: ["cholera 3", "x".repeat(260)],
    budget: Budget { messages: 5 },
    keyword: none,
    left: 5,
  }

  draft = Saved { ..report, contents: ["cholera 2", "x".repeat(260)] }
  request = Inbox().request(report.encode().edition) else return
  made_up = Inbox().request(draft.encode().edition) else return

  var district = District { saved: [report] }
  for text in [request, made_up, request, made_up, request] {
    district.outbox = Outbox()  // Even a restart before each request refills nothing.
    answer = district.answer(text) catch refusal {
      Console.print("{refusal}")
      continue
    }

    Console.print("{answer.messages.size} sent again, {answer.withheld} withheld")
  }
}
```

```
3 sent again, 0 withheld
that edition of report 41, revision 0, isn't kept
2 sent again, 1 withheld
that edition of report 41, revision 0, isn't kept
0 sent again, 3 withheld
```

## Bad texts
A *bad text* is one that wasn't sent, but that `receive` files under the edition. It could be a
forgery, damage that the check digits missed, or part of another report with the same label and, by
chance, the same fingerprint. It's counted by `count` and `more_needed`, and among the messages that
a section has *to spare* beyond its threshold. With one bad text held:

- A section with two to spare comes back exactly, in the reading or with `Corrupt`.
- A complete report with one to spare comes back exactly. If repair finds two different reports that
  match the fingerprint, it fails rather than choose, and one more message settles it. By chance,
  that happens at most about once in 65,000 such repairs.
- While the report is incomplete, a text that a section with two to spare shows to be bad isn't
  used. The sections come from the other messages, and `read` fails if those are too few for one
  whose threshold has been reached.
- `Corrupt` carries the leading sections that have two to spare, and on which all the held messages
  but one at most agree. If that would be a whole report that fails its fingerprint, it carries
  none.

**The limit is one bad text in an edition.** With more, no repair is promised, and the remedy is to
forget the edition and have it sent again. While the report is incomplete, and with `Corrupt`, two
bad texts can't pass off a wrong section that has three to spare, three can't if it has five, and so
on. With fewer to spare they can. A complete reading always matches its fingerprint.

## What it costs
The code is Reed-Solomon. Messages use the 82 visible characters that have the same code in ASCII
and in GSM 03.38, so each costs one in an SMS, and 160 of them hold 124 bytes. A text with `@`, `$`
or `_` is unreadable. For four sections in twelve messages, the header and check digits take 14
characters of each. The header is rounded up to a whole byte. Nothing is wasted between sections,
and the end of the report is padded by less than a byte per message.

**Texts in earlier formats aren't read, so upgrade both ends together,** and read any texts that
you've saved first. One format used `@`, `$` and `_`. The next, written until January 2027, had
other check digits.

A request has the same characters and check digits. It takes 18 characters for three sections in 14
messages, and at most 160 for up to 50 sections. With hundreds of sections it can be longer.

The format is described at the top of [columns.stet](columns.stet), [message.stet](message.stet),
[request.stet](request.stet) and [armor.stet](armor.stet), and the choice of thresholds in
[plan.stet](plan.stet).

| Report, as timed by [bench/largest.stet](bench/largest.stet) | Encode | Decode | Repair |
|-|-|-|-|
| 4 sections in 12 messages | 0.05 ms | 0.03 ms | 0.05 ms |
| 29 KB, which needs 254 of 256 messages | 0.8 ms | 0.9 ms | 100 ms |
| 700 sections in 256 messages | 55 ms | 1.5 ms | 5 ms |
| 5 MB as 50 sections, in 256 messages of 39,015 characters | 190 ms | 130 ms | 1.7 s |

A repair isn't remembered, so each `read` makes it again. With one to spare, it decodes the damaged
part once for each message, which is slow if that's megabytes. These times are from `stet build`.
`stet run` doesn't optimize, and takes about 15 times as long to repair.

`request` calls `read`, and may decode the sections once more. `keep` checks each message, which
takes 50 ms for 5 MB. Each `finish` or `forget` visits all the editions that are held.

## Settled choices
- **Two check digits and a 24-bit fingerprint are enough.** Two wrong characters can get past the
  check digits, and two drafts with the same revision number are mixed once in 16 million times.
- **Half of the spare room protects the whole report, and the rest goes by rank.** A section that
  needs a particular strength has to ask for it.
- **The phone number says who sent a message.** A message doesn't name its district, so the receiver
  keeps an inbox for each sender.
- **Thresholds needn't be the best possible.** One can be left higher than it need be. Where
  sections have different `max_threshold`s, a report is very rarely refused though lower thresholds
  would fit, since equal ones take less header.
- **Reports won't have thousands of sections.** A text of 160 characters has room for under 1,000.
  The time to choose thresholds grows with the square of their number, and is 5 s for 8,000, so put
  items of equal urgency in one section.
- **"All but one" means the same one for every section.** If one text is wrong in the first section
  and another in the second, `Corrupt` carries the first alone.
- **A copy that was refused as a conflict adds nothing to a request's need.** A receiver that has
  seen one can ask for an extra.

## What's proved, and what's tested
The rules in the next five lists are **proved, for every input**. A name in parentheses is the
rule's proof in [proved.stet](proved.stet). [Bad texts](#bad-texts) explains *bad text* and *to
spare*.

**Sending**
- A more urgent section never has a higher threshold than a less urgent one. No threshold is above
  its section's `max_threshold`, or the number of messages.
- A report is sent in exactly as many messages as its budget gives. They're all different, and none
  is longer than the budget allows, counting any keyword.
- A report of up to 2^32 sections is refused if it has none, or if its messages would be too long at
  the highest thresholds allowed, and never otherwise. `TooLarge` gives the fewest characters that
  would do.
- Every character that's sent has the same code in ASCII and in GSM 03.38.
- A keyword is accepted if it's one word of 1 to 12 such characters, and never otherwise.
- **With a keyword, every message that `encode` or an outbox returns begins with it and a space.**

**Receiving**
- **Without a bad text, each section comes back exactly, from any messages that reach its
  threshold** (`deliver`). They may arrive in any order, any number of times, with whitespace around
  them, and among other texts. Each is accepted and counts once, and `read` never fails.
- A reading has the sections whose thresholds have been reached, and lists all the others as
  pending, each with its threshold less the number of messages held.
- A reading with none pending matches its fingerprint, which is the first 24 bits of the SHA-256 of
  all the sections and their sizes.
- A message of another report number, revision or fingerprint makes no difference to what's read of
  an edition.
- **To an inbox with a keyword, a message is the same whether that keyword was kept, stripped or
  changed in case** (`receive_behind_word`). Behind any other word, it's unreadable.
- A text with wrong check digits is refused as unreadable, and a message that contradicts an earlier
  copy as a conflict. A text that's refused, or that arrives again, changes nothing.
- `editions()` lists each edition of which a message is held, once, and no others.
- **Once an edition is finished, and until it's forgotten, no text brings it back, and the inbox
  never asks for it** (`receive_late`). Its messages, and requests for its sections, fail with
  `:finished`, and nothing else does. Finishing or forgetting it leaves other editions alone. The
  other rules on accepting and asking are for editions that aren't finished.

**With one bad text held**
- **A section comes back exactly if the inbox holds one more good message than its threshold**
  (`deliver_with_bad_text`). It comes either in the reading or with `Corrupt`.
- A complete report with one to spare is read exactly, unless repair finds two different reports
  that match the fingerprint. Then `read` fails.
- While sections are pending, a reading never has a wrong section that has a message to spare. With
  two bad texts that takes three to spare, with three it takes five, and so on.
- The same goes for the sections that `Corrupt` carries. They all have two to spare, and are never
  the whole report.
- If the damage is in a section with two to spare, an incomplete report's reading is exact. `read`
  then fails if another section is at its threshold with nothing to spare, and never otherwise.

**Asking and answering**
- **Without a bad text, once the messages that were asked for have all arrived, the section comes
  back exactly. Without extras, it takes every one of them** (`top_up`).
- `request` returns none if `read` gives the section, and only then. It fails with `:no_such_rank`
  if the rank doesn't exist, and only then. It fails with `:all_held` only if every message is held.
- A request names its edition exactly, and asks for the lowest-numbered messages that aren't held.
  Without a bad text, it asks for the need and the extras, or for all that are missing if that's
  fewer.
- A request fits in 160 characters if the report has up to 50 sections.
- An outbox returns the kept messages that were asked for, lowest first, as far as the allowance
  goes. It deducts those, counts the rest as withheld, and leaves other editions alone. A request
  for an edition that isn't kept fails with that edition, and a failure changes nothing.
- **Whatever texts reach an outbox, it gives out no more of an edition's messages than its
  allowance** (`answer_all`). That's counted from the last `keep`, which replaces the allowance.
- **A request never passes for a message, nor a message for a request** (`send_to_both`).
- **Any two messages or requests with nothing between them are unreadable, to an inbox and to an
  outbox** (`send_joined`). Each message may have the inbox's keyword, or none.
- **Each message and request has one spelling,** apart from a message's keyword and the whitespace
  around either (`message_has_one_spelling`, `request_has_one_spelling`). So a malformed text is
  refused though its check digits are right.

**Crashes**
- None of the package's calls panics, and `Keyword`, `encode`, `receive`, `read`, `request`, `keep`
  and `answer` never loop forever. But a number that's out of range, such as a budget of 300
  messages, panics in your own code, so check any that you read from input.

**Where the proofs stop:**
- With a bad text held, a section that has nothing to spare can be wrong, with no warning while the
  report is incomplete. The bad text can also make `read` fail.
- A good message isn't held if a bad text took its number first. It's refused as a conflict, and
  doesn't count toward any rule above.
- A forger can match the fingerprint in seconds, so a complete reading isn't proof against forgery.
  One forged text can change a section with one to spare, if the last section has nothing to spare.
  Two that arrive first can change a complete report, however many messages it has to spare.
- With nothing to spare, the order of arrival can decide whether a bad text costs the whole report.
- A message that a gateway always drops is asked for again and again, until the allowance is spent.
  An extra gets round it.
- Only the check digits protect a message's label and length, so a text that's cut short is very
  rarely listed as a new edition. They also miss some kinds of damage more often than once in 6,719
  times, such as two wrong characters with one between them.
- One more message in the budget can raise an urgent section's threshold. `max_threshold` prevents
  that.
- The proofs that run from `encode` to an inbox have the same keyword at both ends, or none.
- They set no limit on time or memory. An inbox grows until its editions are forgotten, even
  finished ones.
- They rely on the claims of Stet's own libraries, such as those for SHA-256 and varints.

**Only tested:**
- That the format is the one that's described, and so can be read by other versions. The proofs show
  that this sender and this receiver agree. The tests compare the arithmetic with a plain version,
  and a whole report with messages that a separate program worked out.
- That a text with `@`, `$` or `_` is refused, and that 160 characters hold 124 bytes.
- That the check digits catch any one wrong character, and any swap of two neighbors.
- That three texts run together are unreadable too, and so is any text with the earlier check
  digits. Four or more are left to the check digits, like other damage.
- That several bad texts which arrive as spares can be overruled, as [NOTES.md](NOTES.md) describes,
  and that `Corrupt` carries no section which two texts contradict.
- That repairing 256 messages of 160 characters takes under a second.
- That the spare room is shared out well, and that the header and the padding are small.
- That editions are listed in the order that they arrived, or were first kept.
- That a whole report which fails its fingerprint leaves `Corrupt` with no section at all.
- That an inbox without a keyword reads a message whose keyword has been stripped, and that a
  message has only one space after its keyword.
- How many messages a request asks for while a bad text is held.
- That a typical request takes 18 characters.
- That the examples here run as shown, and that a district which does as the one in [Answering after
  a restart](#answering-after-a-restart) does gives out each allowance only once.
- That a separate program which is marked `must not panic`, and makes each of the calls, releases.
  That takes over a minute, so run [slow/release.sh](slow/release.sh) by hand.

**Checked at run time:** each text's check digits, which miss accidental damage to several
characters about once in 6,719 times. The result can be a bad text. Spare messages catch that, and
so does the fingerprint once the report is complete.

The terms that the claims use are mostly defined in [spec/](spec), and the lemmas are in
[proofs/](proofs).
