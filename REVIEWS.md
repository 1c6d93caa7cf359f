# Reviews

## 2027-01-08, at 9e6d3ad

I played the built page in Chromium. Four whole races had random chores, ticks, take-backs and reloads, and
in each year I checked every plant's rings, light, warnings and foretold size, each clearing that was done
for me, and then the replay. All of that held. So did odd gap numbers, impossible chores in a save, full
storage, and coming back to a frozen tab or by the Back button. At widths from 360 to 1440 pixels, the
second click of a double click on a chore or the box met no other button. Both bugs are in saving.

### Bugs

**1. A race on show turns into a fresh gap 2, and the next move erases it from the save.**

- *Input:* Play gap 5 to year 30. Drop the save without the tab hearing of it, by
  `localStorage.removeItem("race")` in its own console. Press *Next year* twice.
- *Right:* Gap 5, in year 31 and then 32. That's what the test "an open tab keeps its race if the browser
  quietly drops the save" means to show, but it reloads before it looks.
- *Seen:* The first press saves gap 5's year 31, but shows gap 2's year 0, with no notice. The second saves
  gap 2's year 1. The race is gone, even after a reload, and no copy is kept.
- *By the controls alone:* Open gap 2's year 40 in two windows, and choose Ada in the first. Let its years
  run, and within a second press *Begin* in the second's *Start over*, for gap 2. Both should show one race.
  In 5 of 40 tries the first showed year 0 and "The years have stopped for Ada.", while the second and the
  save had the old race, in year 43.

**2. A move in one window is lost, often without a word, while another lets the years run.**

- *Input:* The same two windows, with the years running in the first. In the second, start over in gap 7,
  or tick Kit.
- *Right:* README.md says that tabs share the race, and that a tab that drops its move "says so". So either
  the move stands, or its tab shows "That wasn’t done…" for long enough to read.
- *Seen:* In 8 of 12 tries *Start over* didn't stand, and the old race ran on in both. Seven of those were
  saved and then written over, with no notice in either window, and the eighth's notice lasted 0.3 seconds.
  The tick was lost in 3 of 12 tries, once with no notice, and twice with one that lasted under half a second.

The tries with two windows were on a machine with no GPU, so a faster one may fail less often.

### For the owner to decide

- **Should a ticked plant starve while it waits for its clearing?** In gap 2's year 22, tick Faye and then
  Hana, and press *Next year*. Faye's clearing takes the chore, and Hana starves, though she'd live if she
  alone were ticked. Each of gaps 1 to 6 has such a pair. README.md gives the wait, but the ticket says that
  a ticked plant is cleared "when I tick it, and whenever a year begins with vines on it".
- **Should *Take it back* pause running years, as a chore does?** Tick Faye in gap 2's year 2, choose Kit, let
  the years run, and take back year 3's clearing. The year that it frees passes within half a second, and
  year 4 clears her anyway.
- **Should a tick in one tab pause another's running years?** It does, though README.md says that ticking
  doesn't pause them.
- **Should a save that can't be read be dropped in silence?** One that's cut short, has a chore for plant 12,
  or has a tick twice opens as a fresh gap 2, with no notice. README.md says only that an edited save is
  followed up to its first impossible chore.

## 2027-01-08, at e46ccf0

The last review covered saving, so I looked at one tab's controls, in the built page in Chromium: the timing of
clicks, the tips, dragging, touch, the keyboard, the dialogs, sorting the standings and the replay's slider.
In whole races in gaps 1, 417 and 9999, each of 18 cuts and 2 transplants gave the light that it promised, the
cuts kept their limits, and a reload changed nothing. In native code, all 9999 gaps start with their stems apart
and inside the clearing. Sixty whole races, forty of them with random chores, had no panic, stayed within the
chart's scales, and regrew the same from their records. The two bugs above are still open.

### Bugs

**1. Pressing *Pause* can pass a year, and starve the plant that the years stopped for.**

- *Input:* In gap 2's year 19, with no chores done, choose Hana and let the years run. In year 21 she has
  "Starving, 1 year in reserve". Click *Pause* about a third of a second later, as year 22 arrives.
- *Right:* The years stay in 21 or 22, where *Clear vines* still saves her. README.md says that they "stop in
  a year in which it will starve", and the player asked for nothing but a pause.
- *Seen:* Year 23, and "Hana starved in the shade." A year can't be taken back, so only starting over mends it.
  With a click of 150 ms that began a quarter of a second into year 21, she died in 7 of 10 tries. In all ten
  the button read "Pause" when it went down, and in those seven it read "Let years run" when it came up.
  A click that begins just after the stop does the same. So does a double click on *Let years run* in year 21,
  in 3 of 3 tries.

**2. A tip in the roster keeps its old words as the years pass, even over a dead plant.**

- *Input:* In gap 2's year 19, choose Kit, let the years run, and rest the pointer on Hana in the roster.
- *Right:* The tip follows the year, or closes. In year 22 it should say "Will starve this year", and from
  year 23 only "A quamwood".
- *Seen:* It said "Starving, 2 years in reserve · Vines 66%" in year 22, and still did in year 31, over a
  button that said "dead". Likewise from year 18, with Ada ticked and the pointer on her, year 24 had
  "A trumpet tree · Will starve this year · Kept clear". The ticket says that a dead plant has no such ending.

**3. The day's sunshine is cut off on a tablet or a small phone.** This one is only a blemish.

- *Input:* In gap 2's year 60, choose Kit and set the day to September 30, on a screen 1024 pixels wide.
- *Right:* "September 30 · 10 h 12 min of sun".
- *Seen:* It ends at "min of s". It overruns by 14 pixels at a width of 360, and by 54 at 320. It fits at
  375, 390 and 1100.

### For the owner to decide

- **Should a click on a crown choose the plant that's in front?** In gap 2's year 50, a click on the lower left of
  Dov's crown chooses Juno, who is behind it. In each of years 30 and 50, 9 of 30 clicks on a mahogany's foliage
  chose a plant of another species. README.md promises only that a click on one of a plant's five leaves works.
- **Should a reload keep the chosen plant?** It always goes back to Cleo, even if she's dead. *Let years run*
  then watches her, and no longer stops for the player's favorite.
- **Should a finger be able to drag the sun north and south?** On a phone that scrolls the page instead. A scroll
  that starts on the sky also moves the sun to where the finger landed.
