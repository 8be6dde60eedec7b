// Writes the text of a save for a test to store. None of the game's own saving code is used.
import ./helpers { rolled }

pub fn save_of(entries: [Str], last_night: Int? = none) -> Text {
  front = if last_night is some(night) { "\"last_night\":{night}," } else { "" }
  "\{{front}\"entries\":[{entries.join(",")}]\}"
}

// Takes rolls such as "PA(TEN)T PO(IN)T", and hints such as "POINT POINT". The entry records no
// star, so its night is judged by its moves.
pub fn entry(
  night: Int,
  rolls: Str = "",
  hinted: Str = "",
  has_closed_early: Bool = false,
  notes: [(Int, Str)] = [],
  has_had_fatal_roll: Bool = false,
  best: Int? = none,
) -> Text {
  moves = object([
    ("rolls", list(rolls.words().list().map(text => roll_json(text)))),
    ("hinted", list(hinted.words().list().map(order => "\"{order}\""))),
    ("has_closed_early", "{has_closed_early}"),
    ("notes", list(notes.map(((place, text)) => "[{place},{roll_json(text)}]"))),
    ("has_had_fatal_roll", "{has_had_fatal_roll}"),
  ])

  object([("night", "{night}"), ("moves", moves), ("best", best.map(it => "{it}") else "null")])
}

// Changes the first `before` in the text, which has to have one.
pub fn changed(text: Str, before: Str, after: Str) -> Text {
  (front, some(back)) = text.cut_text(before) else panic("the save has that text")
  "{front}{after}{back}"
}

fn roll_json(text: Str) -> Text {
  roll = rolled(text)
  object([
    ("wrapper", "\"{roll.wrapper}\""),
    ("filling", "\"{roll.filling}\""),
    ("opening", "{roll.opening}"),
  ])
}

fn object(fields: [(Str, Str)]) -> Text {
  "\{{fields.map(((name, value)) => "\"{name}\":{value}").join(",")}\}"
}

fn list(items: [Text]) -> Text { "[{items.join(",")}]" }
