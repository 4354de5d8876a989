# triage
Spreads a report across text messages, so that any few of them yield the urgent totals and more
reveal the detail.
