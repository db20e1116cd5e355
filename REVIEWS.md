# Reviews

## 2027-01-09, at 2a30a7f

Places are in rods east and south of the map's top left corner. Each case begins on a first visit.

### What was tried

- 24 new forests, each with 110 random foundings, strokes, pestilences, exchanges, Undos and changes of year. After each step I checked that the areas add up, and each field's width, holder, way home and boundaries, and the count of households. Each country was then saved and reopened. 300 more forests were settled for 25 years. Nothing failed or panicked.
- The built page in Chromium: an exchange made twice and undone, Play and New forest during the choosing, a brush let go over the tools, two tabs, a save that can't be read, twelve villages, long saves, and 18 sizes of window.
- Pictures from close up. The GPU was drawn in software, so nothing here measures a real one.

### Bugs

**1. On a small phone held sideways, a plowed field's descent shows none of its steps.**

- Input: in a window of 667 by 375, or 640 by 360, go to 1500 and touch (220, 119).
- Right answer: the field's 25 steps, in a list that can be read and scrolled. SPEC.md says that "touching a field shows its descent", and README.md that each step takes you to its year.
- What it did: the sheet has the holder, the areas and the Exchange button, and ends there. On a touch screen the list is 0 pixels high (it was 5 with a mouse), and the sheet doesn't scroll, so no step can be read or pressed. At 667 by 331, the Exchange button is partly cut off too. At 740 by 360 the steps show.

**2. A lane can run through a church.** It only spoils the picture.

- Input: pause in 1000, found a hamlet at (430, 230), go to 1200, and zoom in on its church, at about (426, 225).
- Right answer: the lane passes the church, as it does the cottages. README.md says that a field's way "touches no house".
- What it did: the lane that runs south from the green goes in at the nave's north wall and out at its south wall, for its whole width. In 7 of 12 new forests, with 14 tries at a hamlet in each, the middle of some lane was under a church's roof by 1100. That never happened to a cottage, or in the three opening villages.

### For the owner to decide

- **Hills and hollows among the fields make every Undo and reopening slow,** while the page is frozen. README.md says "usually under a second", and only warns of painting in many years. After a minute of such strokes by mouse in 1500, Undo took 2 s. With saves that I generated, of alternate hill and hollow dabs among Woolley's and Bramstead's fields, reopening took 9 s for five minutes of brush, and 62 s for the 40 minutes that README.md says a save can hold. As much soil took 4 s, and one dab in each of 300 years took 14 s.
- **A second tab silently replaces the first one's country.** Open two, found a hamlet at (60, 250) in one, and dab sand in the other. Reload the first, and the hamlet is gone. Neither tab gives a warning. README.md records this.
- **A stray dab in the past, and then a reload, loses the later acts for good.** Found a hamlet at (60, 250) in 1200, dab sand at (460, 260) in 1100, and reload. The hamlet is gone, and Undo is disabled. README.md records this.
- **A save that can't be opened is overwritten at once.** I gave one an unknown kind of act, as an older page would see a newer save. There's a message, but no copy is kept, so a later page can't bring it back. README.md records this.
- **In the year that a field is cleared, it's still drawn as woods, but can be exchanged.** Go to 1002, touch (176, 84), press Exchange, and touch the trees at (147, 167). The exchange is made, for 118 perches, although a touch on woods is meant to be refused. A descent's "Cleared by" step also leads to an outline around standing trees. README.md doesn't mention that felling is drawn over three years.
- **Brushes still work in 1800,** under a hint that says the record is closed. A stream at (490, 300) is accepted and saved, while a founding, a pestilence or an exchange is refused.
- **An exchange between two villages is refused,** as for (176, 84) and (235, 262) in 1500. The ticket doesn't name that case. README.md records it, with its reason.
