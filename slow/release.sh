#!/bin/sh
# Releases a separate program that makes each of the package's calls under `must not panic`. That
# proves the package's claims again, and takes over a minute. Run it from the top of the project.
set -e
package=$PWD
user=$(mktemp -d)
trap 'rm -rf "$user"' EXIT
cd "$user"
stet new . tool empty --name user
stet add "$package" health/triage

cat > src/exchange.stet <<'END'
must not panic

import health/triage { Budget, Inbox, Keyword, Label, Outbox, Section }

// Nothing is known here about the arguments, so no guard can be proved from them.
pub fn run(word: Str, label: Label, sections: [Section], budget: Budget, rank: Int) -> Text {
  keyword = Keyword(word) catch failure { return "{failure}" }
  sent = triage.encode(label, sections, budget, keyword) catch failure { return "{failure}" }
  edition = sent.edition
  var inbox = Inbox(keyword), outbox = Outbox()
  outbox.keep(sent, 5) catch failure { return "{failure}" }

  request = inbox.request(edition, rank) catch failure { return "{failure}" }
  answer = outbox.answer(request else return "no request") catch failure { return "{failure}" }
  for text in answer.messages {
    _ = inbox.receive(text) catch failure { return "{failure}" }
  }

  reading = inbox.read(edition) catch failure { return "{failure}" }
  first = reading.sections.first() else return "no section"
  counts = [inbox.count(edition), outbox.allowance(edition) else 0]
  inbox.finish(edition)
  inbox.forget(edition)
  outbox.forget(edition)
  "{first.utf8_lossy()} {counts} {inbox.editions().size} {outbox.editions().size}"
}
END

cat > src/main.stet <<'END'
import health/triage { Budget, Label, Section }
import ./exchange

fn main() {
  label = Label { report: 41, revision: 0 }
  sections = [Section { content: "cholera 3" }]
  Console.print(exchange.run("HEALTH", label, sections, Budget { messages: 5 }, 0))
}
END

stet release -o out/user
test "$(out/user)" = "cholera 3 [1, 4] 0 0"
