# Reviews

## 2027-01-08, of b5a66d8

I read the rules and the screens, and drove the built page in Chromium at laptop, tablet and phone sizes. I tried:

- 94 generated lessons, with 359 calls to the board, volunteers besides, and 633 moments in Replay. The brief's rules held each time, and Replay's counts agreed with a model of my own.
- Double taps, Undo and Redo across a clear, erasing earlier entries, moving methods, and downloading and opening again.
- Twelve cut or inconsistent files, which were all refused. Japanese names, typing through an input method, and markup in a title.
- Two tabs, with one frozen, away, or deleting the other's lesson.
- 96 pupils, 30 methods and 2,400 entries from four people. No step took over 5 s, though Replay played at about a third of its usual speed.

### Bugs, worst first

**1. Calling up the next pupil can swap the presenters who are still waiting.**

- Input: in the example, choose “Clear the journal and clock…”. Record these sightings, in order:
  - Hina: “Build it with sticks”, then “Draw and count”.
  - Kaito: “Draw and count”, then “Make a table”.
  - Nana: “Draw and count”, then “Make a table”.

  Discuss shows Hina, then Kaito for “Draw and count”, then Nana for “Make a table”. Press “Call Hina to the board”.
- Right answer: Kaito is next, with “Draw and count”, and Nana keeps “Make a table”. The teacher followed the proposal, nothing new was seen, and the children may have been told what they'll show. The project expects this too: lesson.tests says “The order and the presenters last until everyone has been called up.”
- What it did: the button became “Call Nana to the board”, for “Draw and count”, and Kaito got “Make a table”, with no message. It also happened in one of the 47 generated lessons that had 30 pupils.

**2. A class list with full-width commas seats one pupil.** This is a small one.

- Input: under Plan, type `葵，陽翔，芽依`, whose commas are U+FF0C, and press “Seat them”.
- Right answer: three pupils. README.md says that a list of one line is split at its commas. This is one of the two commas of written Japanese, and the other, as in `葵、陽翔、芽依`, does seat three.
- What it did: it seated one pupil, named “葵，陽翔，芽依”.

### For the owner to decide

I saw each of these. None is counted as a bug, but each could hurt a teacher.

- **A cleared journal is easily lost for good.** Only Undo brings it back, and the question doesn't say so. Undo was gone once another tab had started the clock of a different lesson, and also after choosing the open lesson's own name in the menu. Should a cleared journal be kept?
- **Discuss doesn't tell namesakes apart.** Rename Mio to “Nana”, and it says “Call Nana to the board”, though only one of the two was seen. Only the volunteer's form gives a row and a desk. Should the proposal?
- **A hint to one pupil can become a hint to everyone.** Begin one to Leo, mark him absent under Plan, go back and record it. The form's heading changes, and the journal has “Hint to the whole class”. Should it ask?
- **Another lesson's file is added as an observer without a warning,** if it has the same class. The form gives the file's name, but not its lesson's title. Should it?
- **Deleting a lesson moves another tab that's on it to the example,** without a word, and drops a note that was being typed there. Should that tab say so?
- **A clock that was left running has gained half an hour** by the next day, so the next sighting in a lesson that stopped at 15:30 is at 45:30. Should it go back to its last entry?
- **A volunteer can't go ahead of a prerequisite,** so a turn that really happened that way can't be recorded without changing the plan. This is README.md's first open question.

These are settled already, and behave as README.md says. They're listed for what they cost.

- A mistyped shift moves the clock for good. After adding a file at 59:59 and Undo, my next sighting was at 60:59, and not 15:30.
- Of two sightings that two tabs saved at the same instant, one was lost without a warning, in five tries of five.
- A file that already has your entries doubles them: the example went from 37 to 73.
- Erasing a presenter's sighting leaves “Nobody saw Hina's work” above her presentation. A prerequisite that a presented method gains isn't proposed, even while others build on that method.
- Counting turns replaced a typed count of 9 with “Never called on”.
