// A member's figures for one budget, whether they're being typed, are in, or are being withdrawn.
import json { Json }
import ../../share/limits { Limits }
import ../../share/proposal { Proposal }

// `texts` is by category id, so that it keeps its meaning if the categories change. `revision` is
// the one that they were written for.
pub data Figures { texts: Map<Int, Text> = Map(), revision: Int? = none }

pub Figures is Json

pub fn Figures.new(category_ids: [Int], texts: [Text], revision: Int) -> Figures {
  var figures = Figures { revision }
  for i, id in category_ids { figures.texts[id] = texts[i] }
  figures
}

// These figures, with whatever they lack taken from the others.
pub fn Figures.over(self, others: Figures) -> Figures {
  var merged = Figures { texts: @texts, revision: @revision else others.revision }
  for id, text in others.texts {
    if not merged.texts.has(id) { merged.texts[id] = text }
  }

  merged
}

// What each category's field shows, in order.
pub fn Figures.for_fields(self, asked: Proposal) -> List<Text> {
  all_limits = asked.all_limits()
  List.filled_by(all_limits.size, i => @for_field(asked.categories[i].id, all_limits[i]))
}

fn Figures.for_field(self, category_id: Int, own: Limits) -> Text {
  if own.is_fixed() { return "{own.least}" }
  if @texts.get(category_id) is some(text) { return text }
  if own.least > 0 { "{own.least}" } else { "" }
}
