import triage { Answer, Budget, Edition, Encoded, Inbox, Keyword, Label, Outbox, Section }

// What it takes to encode a report again.
data Saved {
  label: Label,
  contents: List<Text>,
  budget: Budget,
  keyword: Keyword?,
  allowance: Size,
}

fn Saved.encode(self) -> Encoded {
  triage.encode(@label, @contents.map(content => Section { content }), @budget, @keyword)
}

// `saved` stands for the district's disk. The outbox is lost in a restart.
data District { saved: List<Saved>, outbox: Outbox = Outbox() }

fn District.answer(edit self, request: Str) -> Answer {
  @outbox.answer(request) catch :not_kept(asked) {
    report = @find(asked) else fail triage.CannotAnswer.not_kept(asked)
    @outbox.keep(report.encode(), report.allowance)
    @outbox.answer(request)
  }
}

fn District.find(self, edition: Edition) -> Saved? {
  @saved.first_where(report => report.label == edition.label)
}

fn main() {
  report = Saved {
    label: Label { report: 41, revision: 0 },
    contents: ["cholera 3", "x".repeat(260)],
    budget: Budget { messages: 5 },
    keyword: none,
    allowance: 5,
  }

  request = Inbox().request(report.encode().edition) else return
  var district = District { saved: [report] }
  Console.print("{district.answer(request).messages.size} sent again")
}
