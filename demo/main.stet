// A district sends its weekly report in seven texts. Two are lost, and one arrives twice.
import triage { Budget, Inbox, Label, Section }

const titles: List<Text> = ["Alerts", "Totals", "Stock"]

const alerts = "cholera 3, measles 1; ORS out at Kasese"
const totals = "visits 1204, malaria 311, pneumonia 87, diarrhea 142, births 36, deaths 4"
const stock = """
  Kasese: ORS 0, zinc 340, amoxicillin 75, ACT 410, RDT 620, oxytocin 48, gloves 900
  Bwera: ORS 800, zinc 120, amoxicillin 260, ACT 95, RDT 150, oxytocin 30, gloves 400
  Hima: ORS 450, zinc 500, amoxicillin 0, ACT 280, RDT 300, oxytocin 12, gloves 1500
  Katwe: ORS 220, zinc 60, amoxicillin 140, ACT 330, RDT 75, oxytocin 25, gloves 250
  """

fn main() {
  sections = [Section { content: alerts }, Section { content: totals }, Section { content: stock }]
  sent = triage.encode(Label { report: 41, revision: 0 }, sections, Budget { messages: 7 })
  Console.print("Sending {sent.messages.size} texts like this one:\n{sent.messages[0]}")

  var arriving = [4, 4, 1, 6, 2, 5].map(index => sent.messages[index])
  arriving.insert(2, "Please call the depot")

  var inbox = Inbox(), shown = 0
  for text in arriving {
    arrival = inbox.receive(text) catch refusal {
      Console.print("\nIgnored: {refusal}")
      continue
    }

    if arrival.is_duplicate {
      Console.print("\nIgnored: a duplicate")
      continue
    }

    edition = arrival.edition
    count = inbox.count(edition)
    Console.print("\nReport {edition.label.report}: {count} of {edition.message_count} texts")
    reading = inbox.read(edition)
    for rank in shown..reading.sections.size {
      Console.print("{titles[rank]}:\n{reading.sections[rank].utf8_lossy()}")
    }

    shown = reading.sections.size
    for pending in reading.pending {
      Console.print("{titles[pending.rank]}: waiting for {pending.more_needed} more")
    }
  }
}
