// What a clause or an omission is called, on its card, in the queue and in the history.
import ./numbering

// Two points of one review can have the same name, since a customer may use a label twice.
pub data PointName {
  place: Text,  // such as "Clause 4.2" or "Missing"
  topic: Text,  // such as "Payment"
}

pub fn PointName.in_full(self) -> Text { "{@place}: {@topic}" }

// A clause goes by the customer's own label if it has one, and otherwise by its position.
pub fn of_clause(label: Str, position: Int, topic: Str) -> PointName {
  if label.is_empty() { return PointName { place: "Paragraph {position}", topic } }
  bare = label.strip_suffix(".") else label.strip_suffix(":") else label
  PointName {
    place: if numbering.names_a_clause(bare.cut(' ').0) { bare } else { "Clause {bare}" },
    topic,
  }
}

pub fn of_omission(topic: Str) -> PointName { PointName { place: "Missing", topic } }
