import ../helpers { no_chores }

fn open_tabs() -> (Tab, Tab) { (Tab("first", unplayed), Tab("second", unplayed)) }

test "a save that counts no moves still reads, and one that does still reads as a bare race" {
  save = json.decode<Save>(`{"gap":5,"past_chores":[null,null],"ticked":[3]}`)
  expect save.race.value == Record { ..no_chores(5, 2), ticked: Set.of([3]) }
  var tab = Tab("first", save)
  expect tab.move_to(no_chores(5, 3), save)
  expect json.decode<Save>(json.encode(tab.seen)) == tab.seen
  expect json.decode<Record>(json.encode(tab.seen)) == no_chores(5, 3)
}

test "two tabs that pass the same year at once have both had their way" {
  var (first, second) = open_tabs()
  expect first.move_to(no_chores(2, 1), unplayed) and second.move_to(no_chores(2, 1), unplayed)
  second.hear(first.seen)
  expect not second.was_overtaken()
  expect first.run_on_to(no_chores(2, 2), copy first.seen)
  second.hear(first.seen)
  expect not second.was_overtaken()
}

test "a move that one tab has built on is still reported if a third saves over both" {
  var (first, second) = open_tabs()
  var third = Tab("third", unplayed)
  expect first.move_to(no_chores(7, 0), unplayed)
  second.hear(first.seen)
  expect second.move_to(no_chores(7, 1), first.seen)
  first.hear(second.seen)
  expect not first.was_overtaken() and third.move_to(no_chores(2, 1), unplayed)
  first.hear(third.seen)
  second.hear(third.seen)
  expect first.was_overtaken() and second.was_overtaken()
}

test "clearing the save neither brings a notice nor takes one away" {
  var (first, second) = open_tabs()
  expect first.move_to(no_chores(7, 0), unplayed) and second.move_to(no_chores(2, 1), unplayed)
  second.hear(first.seen)
  first.hear(none)
  second.hear(none)
  expect first.seen == unplayed and not first.was_overtaken() and second.was_overtaken()
}
