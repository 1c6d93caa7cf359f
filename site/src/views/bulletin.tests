import test_tabs { css }
import ../helpers { open_saved, text_of, untended }

with test_tabs

test "plants that met the same event share a sentence, and each keeps its line in the journal" {
  set_time_limit(180s)
  (gap, year, sentences, lines) = each(
    (2, 13, "The storm snapped Cleo, Faye, Hana, Ivo, Kit and Luz.", 6),
    (9, 7, "The storm snapped Gil and Juno. | A vine found Gil.", 3),
    (8, 33, "Ada and Ivo died of old age. | Juno starved in the shade.", 3),
  )
  tab = open_saved(untended(gap, year))
  expect text_of(tab, ".bulletin p:not(.urgent)") == sentences
  expect tab.texts(css(".journal li")).count(line => line.starts_with("Year {year} ")) == lines
}
