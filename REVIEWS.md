# Reviews

## 2027-01-08, at 9e6d3ad

I played the built page in Chromium. Four whole races had random chores, ticks, take-backs and reloads, and
in each year I checked every plant's rings, light, warnings and foretold size, each clearing that was done
for me, and then the replay. All of that held. So did odd gap numbers, impossible chores in a save, full
storage, and coming back to a frozen tab or by the Back button. At widths from 360 to 1440 pixels, the
second click of a double click on a chore or the box met no other button. Both bugs are in saving.

### Bugs

**1. A race on show turns into a fresh gap 2, and the next move erases it from the save.**

- *Input:* Play gap 5 to year 30. Drop the save without the tab hearing of it, by
  `localStorage.removeItem("race")` in its own console. Press *Next year* twice.
- *Right:* Gap 5, in year 31 and then 32. That's what the test "an open tab keeps its race if the browser
  quietly drops the save" means to show, but it reloads before it looks.
- *Seen:* The first press saves gap 5's year 31, but shows gap 2's year 0, with no notice. The second saves
  gap 2's year 1. The race is gone, even after a reload, and no copy is kept.
- *By the controls alone:* Open gap 2's year 40 in two windows, and choose Ada in the first. Let its years
  run, and within a second press *Begin* in the second's *Start over*, for gap 2. Both should show one race.
  In 5 of 40 tries the first showed year 0 and "The years have stopped for Ada.", while the second and the
  save had the old race, in year 43.

**2. A move in one window is lost, often without a word, while another lets the years run.**

- *Input:* The same two windows, with the years running in the first. In the second, start over in gap 7,
  or tick Kit.
- *Right:* README.md says that tabs share the race, and that a tab that drops its move "says so". So either
  the move stands, or its tab shows "That wasn’t done…" for long enough to read.
- *Seen:* In 8 of 12 tries *Start over* didn't stand, and the old race ran on in both. Seven of those were
  saved and then written over, with no notice in either window, and the eighth's notice lasted 0.3 seconds.
  The tick was lost in 3 of 12 tries, once with no notice, and twice with one that lasted under half a second.

The tries with two windows were on a machine with no GPU, so a faster one may fail less often.

### For the owner to decide

- **Should a ticked plant starve while it waits for its clearing?** In gap 2's year 22, tick Faye and then
  Hana, and press *Next year*. Faye's clearing takes the chore, and Hana starves, though she'd live if she
  alone were ticked. Each of gaps 1 to 6 has such a pair. README.md gives the wait, but the ticket says that
  a ticked plant is cleared "when I tick it, and whenever a year begins with vines on it".
- **Should *Take it back* pause running years, as a chore does?** Tick Faye in gap 2's year 2, choose Kit, let
  the years run, and take back year 3's clearing. The year that it frees passes within half a second, and
  year 4 clears her anyway.
- **Should a tick in one tab pause another's running years?** It does, though README.md says that ticking
  doesn't pause them.
- **Should a save that can't be read be dropped in silence?** One that's cut short, has a chore for plant 12,
  or has a tick twice opens as a fresh gap 2, with no notice. README.md says only that an edited save is
  followed up to its first impossible chore.
