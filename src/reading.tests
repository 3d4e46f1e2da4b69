// Reads a family's file of notes, and says in a line what came of it.
import ./helpers { listed, week_of }
import ./notes { read }

// Returns the name and each stretch's minutes, or else the queries.
pub fn outcome(file: [Str], week: Str = "2027-01-04") -> Text {
  family = read(file.join("\n"), week_of(week)) catch e { return listed(e.queries) }
  "{family.name} {family.spans().map(span => span.end - span.start)}"
}

// Returns the queries, if the agreement has bookings.
pub fn booked_queries(file: [Str]) -> Text {
  _ = read(file.join("\n"), week_of("2027-01-04"), has_bookings: true) catch e {
    return listed(e.queries)
  }

  ""
}

// These lines begin on line 3, below care on January 4, 2027.
pub fn queries_below_care(lines: [Str]) -> Text {
  booked_queries(["Family: A", "1/4/2027 9am-5pm", lines.join("\n")])
}
