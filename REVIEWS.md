# Reviews

## 2027-01-08, of b5a66d8

I read the rules and the screens, and drove the built page in Chromium at laptop, tablet and phone sizes. I tried:

- 94 generated lessons, with 359 calls to the board, volunteers besides, and 633 moments in Replay. The brief's rules held each time, and Replay's counts agreed with a model of my own.
- Double taps, Undo and Redo across a clear, erasing earlier entries, moving methods, and downloading and opening again.
- Twelve cut or inconsistent files, which were all refused. Japanese names, typing through an input method, and markup in a title.
- Two tabs, with one frozen, away, or deleting the other's lesson.
- 96 pupils, 30 methods and 2,400 entries from four people. No step took over 5 s, though Replay played at about a third of its usual speed.

### Bugs, worst first

**1. Calling up the next pupil can swap the presenters who are still waiting.**

- Input: in the example, choose “Clear the journal and clock…”. Record these sightings, in order:
  - Hina: “Build it with sticks”, then “Draw and count”.
  - Kaito: “Draw and count”, then “Make a table”.
  - Nana: “Draw and count”, then “Make a table”.

  Discuss shows Hina, then Kaito for “Draw and count”, then Nana for “Make a table”. Press “Call Hina to the board”.
- Right answer: Kaito is next, with “Draw and count”, and Nana keeps “Make a table”. The teacher followed the proposal, nothing new was seen, and the children may have been told what they'll show. The project expects this too: lesson.tests says “The order and the presenters last until everyone has been called up.”
- What it did: the button became “Call Nana to the board”, for “Draw and count”, and Kaito got “Make a table”, with no message. It also happened in one of the 47 generated lessons that had 30 pupils.

**2. A class list with full-width commas seats one pupil.** This is a small one.

- Input: under Plan, type `葵，陽翔，芽依`, whose commas are U+FF0C, and press “Seat them”.
- Right answer: three pupils. README.md says that a list of one line is split at its commas. This is one of the two commas of written Japanese, and the other, as in `葵、陽翔、芽依`, does seat three.
- What it did: it seated one pupil, named “葵，陽翔，芽依”.

### For the owner to decide

I saw each of these. None is counted as a bug, but each could hurt a teacher.

- **A cleared journal is easily lost for good.** Only Undo brings it back, and the question doesn't say so. Undo was gone once another tab had started the clock of a different lesson, and also after choosing the open lesson's own name in the menu. Should a cleared journal be kept?
- **Discuss doesn't tell namesakes apart.** Rename Mio to “Nana”, and it says “Call Nana to the board”, though only one of the two was seen. Only the volunteer's form gives a row and a desk. Should the proposal?
- **A hint to one pupil can become a hint to everyone.** Begin one to Leo, mark him absent under Plan, go back and record it. The form's heading changes, and the journal has “Hint to the whole class”. Should it ask?
- **Another lesson's file is added as an observer without a warning,** if it has the same class. The form gives the file's name, but not its lesson's title. Should it?
- **Deleting a lesson moves another tab that's on it to the example,** without a word, and drops a note that was being typed there. Should that tab say so?
- **A clock that was left running has gained half an hour** by the next day, so the next sighting in a lesson that stopped at 15:30 is at 45:30. Should it go back to its last entry?
- **A volunteer can't go ahead of a prerequisite,** so a turn that really happened that way can't be recorded without changing the plan. This is README.md's first open question.

These are settled already, and behave as README.md says. They're listed for what they cost.

- A mistyped shift moves the clock for good. After adding a file at 59:59 and Undo, my next sighting was at 60:59, and not 15:30.
- Of two sightings that two tabs saved at the same instant, one was lost without a warning, in five tries of five.
- A file that already has your entries doubles them: the example went from 37 to 73.
- Erasing a presenter's sighting leaves “Nobody saw Hina's work” above her presentation. A prerequisite that a presented method gains isn't proposed, even while others build on that method.
- Counting turns replaced a typed count of 9 with “Never called on”.

## 2027-01-08, a second review, of 604bc63

The code is the same as in the review above, so its two bugs are still open. I drove the built page in headless Chromium, where that review hadn't looked. I tried:

- Widths from 320 to 1,280 pixels, with emulated touch, dark mode, and pupils' full names.
- The keys in each form, and 90 drags of a method's card, by mouse and by finger. Each card landed in its column, or was refused with a reason.
- A full disk, blocked storage, a killed browser, and a site that's served without HTTPS. A failed save was always announced, and a kill lost no entry.
- Lessons and downloads from three earlier versions, which all opened whole. A tab that was still on an old version didn't overwrite newer work.
- 400 lessons of 300 entries. With the processor slowed four times, a reload took 4 s, and a sighting under 1 s.

### Bugs, worst first

**1. On an upright tablet, a pupil's path leaves out the last part of the lesson.**

- Input: open the untouched example on a touch screen of 800 by 1,280. Go to Replay, and scroll to “Each pupil's path”.
- Right answer: all 32 sightings, as at a width of 768 or 1,024. Daiki's path is stuck at 2:50, and then “Draw and count” at 13:25. Showing how methods changed is Replay's job, and the page is meant for a tablet.
- What it did: nine sightings were hidden, which is every one after the whole-class hint at 11:10. Daiki's path shows only “stuck”, and Emma's and Ren's never reach “A rule for any row”. The line just ends, as if the lesson did, and neither a swipe nor a tap shows the rest. “Last seen” and “Sightings” are right, so they disagree with the path. Whole marks were hidden at each width that I tried from 769 to 834, including 810 and 820.

**2. Escape doesn't discard a hint or a conversation just after a pupil is tapped.**

- Input: under Walk, press “Conversation”, click Leo and Mio, and press Escape. Then click Akari, to record her method.
- Right answer: the form closes, and the page asks what Akari is trying. README.md says that Cancel and Escape discard a hint or a conversation.
- What it did: Escape did nothing, even twice, and the form then read “Leo, Mio and Akari talked”. A hint does the same.

**3. After a crash, the page can open on the lesson before.** This is a small one.

- Input: start a lesson “Monday” that keeps the example's class and plan. Ten seconds later, start “Tuesday” from it in the same way, and record a sighting. Kill the browser 30 seconds after that, start it again, and open the page.
- Right answer: “Tuesday”. README.md says that a new tab starts at the lesson that was opened last.
- What it did: it opened “Monday”, with the same chart and an empty journal, so the walk would go on in the wrong lesson. “Tuesday” was in the menu, with its sighting. It happened in four tries of four with a kill after 5 to 30 seconds, and not after 45 or 90. Nor did it when “Tuesday” was the first lesson to be chosen since the browser started.

**4. A lesson with a very long title can't be downloaded.** This is a small one too.

- Input: under Plan, give the lesson a title of 80 Japanese characters, such as 算 80 times. Choose “Download this lesson”.
- Right answer: a file, under a shorter name if need be. The page accepted the title, and a download is the only way to back a lesson up or share it.
- What it did: Chromium, on Linux, canceled the download, and the page said nothing. 79 characters worked, and 300 Latin letters didn't.

### For the owner to decide

I saw each of these. None is counted as a bug, but each could hurt a teacher.

- **A prepared hint replaces the words that were typed,** without asking. Ctrl+Z then doesn't bring them back, but takes back the last sighting. Should it add to them?
- **A hint's form opens with the keyboard on Cancel.** Press “Hint” and start typing, and the first space closes it. Should the keys go to “What was said”?
- **Discuss cuts a full name short.** On a tablet, Yamamoto Nana and Yamamoto Koharu are both “Yamam…” in the list, and “Yamamoto …” on the blackboard. Should names wrap?
- **The blackboard runs a problem's lines together.** “Which is bigger?”, “2/3” and “3/4”, on three lines, show as “Which is bigger? 2/3 3/4”. Should it keep them?
- **The same thing twice gets no warning.** Pasting the class list again seats everyone a second time. Opening a file again gives two lessons that the menu can't tell apart, though only one has the later sightings. Should it ask, or show a date?
- **A pupil's form keeps a full-width space at the end of a name,** though the class list trims spaces. Counting turns then says that Hina wasn't matched, and the two names look the same. Should it trim that too?
- **A new method's form is lost to a tap outside it,** with its words. Should it ask, as a desk's form does?
- **A reload needs the network.** The open page goes on without one, but after a reload the lessons are out of reach until it's back. Should it work offline?
