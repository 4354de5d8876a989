// Spreads a report across text messages, so that any few of them yield its most urgent sections,
// and more reveal the rest.

pub module
