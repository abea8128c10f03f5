// Puts a book into words and tables for the planner.

import printf
import ./terms { Terms }

fn title(terms: Terms) -> Text {
  printf.replace_control_chars("{terms.part} from {terms.supplier}")
}

pub fn describe_terms(terms: Terms) -> Text {
  """
    {title(terms)}, {terms.start} to {terms.last_day()}, in packs of {terms.pack_size.with_commas()}
    Weeks frozen: {terms.frozen_weeks}. Flexible by {terms.percent}%: {terms.flexible_weeks}. Authorized for material: {terms.material_weeks}.

    """
}
