# Reviews

## 2027-01-09, at 2a30a7f

Places are in rods east and south of the map's top left corner. Each case begins on a first visit.

### What was tried

- 24 new forests, each with 110 random foundings, strokes, pestilences, exchanges, Undos and changes of year. After each step I checked that the areas add up, and each field's width, holder, way home and boundaries, and the count of households. Each country was then saved and reopened. 300 more forests were settled for 25 years. Nothing failed or panicked.
- The built page in Chromium: an exchange made twice and undone, Play and New forest during the choosing, a brush let go over the tools, two tabs, a save that can't be read, twelve villages, long saves, and 18 sizes of window.
- Pictures from close up. The GPU was drawn in software, so nothing here measures a real one.

### Bugs

**1. On a small phone held sideways, a plowed field's descent shows none of its steps.**

- Input: in a window of 667 by 375, or 640 by 360, go to 1500 and touch (220, 119).
- Right answer: the field's 25 steps, in a list that can be read and scrolled. SPEC.md says that "touching a field shows its descent", and README.md that each step takes you to its year.
- What it did: the sheet has the holder, the areas and the Exchange button, and ends there. On a touch screen the list is 0 pixels high (it was 5 with a mouse), and the sheet doesn't scroll, so no step can be read or pressed. At 667 by 331, the Exchange button is partly cut off too. At 740 by 360 the steps show.

**2. A lane can run through a church.** It only spoils the picture.

- Input: pause in 1000, found a hamlet at (430, 230), go to 1200, and zoom in on its church, at about (426, 225).
- Right answer: the lane passes the church, as it does the cottages. README.md says that a field's way "touches no house".
- What it did: the lane that runs south from the green goes in at the nave's north wall and out at its south wall, for its whole width. In 7 of 12 new forests, with 14 tries at a hamlet in each, the middle of some lane was under a church's roof by 1100. That never happened to a cottage, or in the three opening villages.

### For the owner to decide

- **Hills and hollows among the fields make every Undo and reopening slow,** while the page is frozen. README.md says "usually under a second", and only warns of painting in many years. After a minute of such strokes by mouse in 1500, Undo took 2 s. With saves that I generated, of alternate hill and hollow dabs among Woolley's and Bramstead's fields, reopening took 9 s for five minutes of brush, and 62 s for the 40 minutes that README.md says a save can hold. As much soil took 4 s, and one dab in each of 300 years took 14 s.
- **A second tab silently replaces the first one's country.** Open two, found a hamlet at (60, 250) in one, and dab sand in the other. Reload the first, and the hamlet is gone. Neither tab gives a warning. README.md records this.
- **A stray dab in the past, and then a reload, loses the later acts for good.** Found a hamlet at (60, 250) in 1200, dab sand at (460, 260) in 1100, and reload. The hamlet is gone, and Undo is disabled. README.md records this.
- **A save that can't be opened is overwritten at once.** I gave one an unknown kind of act, as an older page would see a newer save. There's a message, but no copy is kept, so a later page can't bring it back. README.md records this.
- **In the year that a field is cleared, it's still drawn as woods, but can be exchanged.** Go to 1002, touch (176, 84), press Exchange, and touch the trees at (147, 167). The exchange is made, for 118 perches, although a touch on woods is meant to be refused. A descent's "Cleared by" step also leads to an outline around standing trees. README.md doesn't mention that felling is drawn over three years.
- **Brushes still work in 1800,** under a hint that says the record is closed. A stream at (490, 300) is accepted and saved, while a founding, a pestilence or an exchange is refused.
- **An exchange between two villages is refused,** as for (176, 84) and (235, 262) in 1500. The ticket doesn't name that case. README.md records it, with its reason.

## 2027-01-09, a second review, at b622718

The program is the same as in the review above, so its two bugs still stand. Places and cases are given in the same way.

### What was tried

- The built page in Chromium, with a mouse, keys and an emulated touch screen: Ctrl+Z and Escape with the focus lost or the dialog open, a double click on Exchange, the other mouse buttons with a brush in hand, a two-finger tap, a touch that's cancelled, the slider while playing and in unbroken forest, storage that's blocked, dark mode, forced colors, and tablets, short laptop windows and upright phones.
- 40 forests, half of them painted first, each with nine tries at a hamlet and then 500 years. Along the middle of every cleared ridge, none was in water or more than half a rod inside a village's ring, and a touch always found that ridge. No track went more than 0.6 of a rod into its furlong.
- In the opening country: a pestilence in each village in every tenth year until 1750, a founding at 714 places, and 24 rings of hills or hollows, each held until it was refused or for ten seconds, and then 300 years. No survivor was left with under a quarter of their land, no dry place far from water was refused as wet, and the steepest plowland was 0.302. No heir was left with nothing in its thousand years.
- From 1000 to 1800 on Fast with a software GPU. Nothing panicked, and the page's memory didn't grow. A real GPU is still unmeasured.

I found no fault in the rules, and no new way to lose work.

### Bug

**3. On a small tablet held sideways, New forest is off the bottom of the screen.**

- Input: open the page on a touch screen, in a window of 1280 by 585, or 1024 by 590.
- Right answer: every tool can be reached, as it can at 1280 by 576, or at 1280 by 585 with a mouse. README.md offers New forest, and there's no other way to start one.
- What it did: the column of tools runs off the screen. New forest lies from 590 to 634 pixels down, so none of it shows, and the bottom of Undo is cut off at 585. Neither a swipe nor the wheel scrolls it. It was the same at 1280 by 577. At 1024 by 600 and 960 by 600, only the button's top ten pixels show, with no label. At 1024 by 640 it fits.

Bug 1 nearly reaches upright phones too. The list of steps is 38 pixels high at 375 by 553, which is a step and a half, and 12 pixels at 320 by 480.

### For the owner to decide

- **A hamlet can be founded where it will never clear a field, and nothing says so.** In 1000, hold Hill for three seconds at (60, 250), or Hollow for four, and found a hamlet there. It's accepted with no message. In 1800 Holhurst has one household and no land, and it counts among the twelve. After two seconds of Hill it has 59 acres. The Hollow's hint warns of pits, but a village on a hilltop is a natural thing to try.
- **Living households of one village often have the same name,** and nothing in a descent tells them apart. That's so in 781 of the opening country's thousand years. In 1200 Fernden has three Hugh Hoggs. Exchange (295, 209) for (205, 211), and the step reads "Exchanged, to Hugh Hogg. Given up by Hugh Hogg for 68 perches".
- **A descent doesn't open at the step for the year that's shown.** Go to 1800, then back to 900, and touch (176, 84). Under "Lettice Ashdown's field", the only steps in view are faded ones from 1784 back to 1497. The list also keeps its place from one field to the next: scroll to its end in 1800 and touch (220, 119), and it shows that field's steps from 1252 back.
- **A finger can't drag to a chosen year.** On a phone 390 pixels wide, each pixel of the slider is ten years, so neighboring touches gave 1346 and 1356. To strike in 1349, as the hint suggests, you have to play and then pause in the right second.
- **A field close to its village can have a very long way home.** In 1500, the one at (191, 111) is 33 rods from Woolley's green, and has a walk of 152. In other forests a walk was up to seven times the straight line. README.md records that ways keep to the lanes, and that a furlong has one gate.
- **A refused exchange's message covers the descent's heading and its Close button** while it shows, as in the ticket's case 5 at 1280 by 800.
