import system { FakeLog, FakeStdout }
import ../samples { ask, detail, label }

// The short report, as a district saves it.
fn saved_report(totals: Str = samples.totals, messages: triage.MessageCount = 5) -> Saved {
  Saved { label, contents: [totals, detail], budget: Budget { messages }, keyword: none, left: 5 }
}

// Asks for the three messages that the report needs, and some extras.
fn request_for(report: Saved, extra: Size = 2) -> Text {
  ask(Inbox(), report.encode(), extra: extra)
}

fn district_of(reports: [Saved]) -> District {
  var district = District { saved: copy reports }
  for report in reports { district.outbox.keep(report.encode(), 5) }
  district
}

fn District.restart(edit self) { @outbox = Outbox() }

test "a request for a draft with the same label doesn't refill the allowance" {
  report = saved_report()
  var district = district_of([report]), given = 0
  for _ in 0..10 {
    given += district.answer(request_for(report)).messages.size
    expect district.answer(request_for(saved_report("cholera 2"))) fails :not_kept(_)
  }

  expect given == 5
  expect district.outbox.editions() == [report.encode().edition]
}

test "nor does a restart" {
  report = saved_report()
  var district = district_of([report])
  expect district.answer(request_for(report, extra: 0)).messages.size == 3
  district.restart()

  sent = report.encode()
  answer = district.answer(request_for(report))
  expect answer.messages == sent.messages[..2] and answer.withheld == 3
  expect district.outbox.allowance(sent.edition) == 0
}

// All three have the same label. The district has sent the first two, and never the draft.
type Version = original | longer | draft
type Few = Int where 0 <= it < 4
type Step = ask(Version, Few) | restart

test "each report's allowance is given out once, whatever is asked or lost" (steps: List<Step>) {
  reports = [saved_report(), saved_report(messages: 6), saved_report("cholera 2")]
  var district = district_of(reports[..2]), given = [0, 0]
  for step in steps {
    match step {
      :ask(:draft, extra) => {
        before = copy district
        expect district.answer(request_for(reports[2], extra)) fails :not_kept(_)
        expect district == before
      }
      :ask(version, extra) => {
        answer = district.answer(request_for(reports[Int(version)], extra))
        given[Int(version)] += answer.messages.size
        expect given[Int(version)] <= 5
        expect answer.withheld == 0 or given[Int(version)] == 5
      }
      :restart => district.restart()
    }
  }
}

test "the demo gives out an allowance of 5, though it restarts before each request" {
  var stdout = FakeStdout.new()
  code = with Console = edit stdout, Log = FakeLog.new() { main() }
  expect code == 0
  expect stdout.out.utf8_lossy().lines() == [
    "3 sent again, 0 withheld",
    "that edition of report 41, revision 0, isn't kept",
    "2 sent again, 1 withheld",
    "that edition of report 41, revision 0, isn't kept",
    "0 sent again, 3 withheld",
  ]
}
