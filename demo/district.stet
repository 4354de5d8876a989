import triage { Answer, Budget, Edition, Encoded, Inbox, Keyword, Label, Outbox, Section }

// What it takes to encode a report again, and what's left of its allowance.
data Saved { label: Label, contents: List<Text>, budget: Budget, keyword: Keyword?, left: Size }

fn Saved.encode(self) -> Encoded {
  triage.encode(@label, @contents.map(content => Section { content }), @budget, @keyword)
}

// Anyone can make up an edition with your label, so the label alone isn't enough.
fn Saved.encodes_to(self, edition: Edition) -> Bool {
  @label == edition.label and @encode().edition == edition
}

// `saved` stands for the district's disk. The outbox is lost in a restart.
data District { saved: List<Saved>, outbox: Outbox = Outbox() }

fn District.answer(edit self, request: Str) -> Answer {
  answer = @outbox.answer(request) catch :not_kept(asked) {
    report = @saved.first_where(report => report.encodes_to(asked))
      else fail triage.CannotAnswer.not_kept(asked)
    @outbox.keep(report.encode(), report.left)
    @outbox.answer(request)
  }

  // Save this before you send the messages, or a crash could give them out again.
  if edit @saved.first_where(report => report.encodes_to(answer.edition)) is some(report) {
    report.left -= answer.messages.size
  }

  answer
}

fn main() {
  report = Saved {
    label: Label { report: 41, revision: 0 },
    contents: ["cholera 3", "x".repeat(260)],
    budget: Budget { messages: 5 },
    keyword: none,
    left: 5,
  }

  draft = Saved { ..report, contents: ["cholera 2", "x".repeat(260)] }
  request = Inbox().request(report.encode().edition) else return
  made_up = Inbox().request(draft.encode().edition) else return

  var district = District { saved: [report] }
  for text in [request, made_up, request, made_up, request] {
    district.outbox = Outbox()  // Even a restart before each request refills nothing.
    answer = district.answer(text) catch refusal {
      Console.print("{refusal}")
      continue
    }

    Console.print("{answer.messages.size} sent again, {answer.withheld} withheld")
  }
}
