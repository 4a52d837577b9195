# Classroom Idea Walk

A seating chart for lesson study. Tap in each pupil's method as you walk between the desks, choose whose ideas to discuss, and replay afterward how the ideas spread. It opens on a made-up lesson that you can play with.

- **Plan.** Write the problem, list the methods that you anticipate and what each builds on, and paste in the class. If you planned ahead, count the turns from the lesson before.
- **Walk.** Tap a pupil and then a method, or add a surprise. Note hints and conversations as they happen.
- **Discuss.** The page proposes presenters, from concrete methods to general ones. Swap, excuse, reorder or leave out as you like, and call each to the board, or call a volunteer.
- **Replay.** Drag along the lesson, and see who changed method around each hint, conversation and presentation.

Lessons are saved in this browser, and nothing is sent anywhere. The menu under the title starts the class's next lesson with today's turns counted, downloads or opens a lesson as a file, and adds what other observers saw.

    stet run --watch    # serves it at http://127.0.0.1:8080
    stet test           # some of the tests need Chromium
    stet prove

It's written in Stet, whose pages are experimental. It has been tried only in Chromium, and not in a classroom.

## What the owner has settled

- **An excuse lasts for the lesson.** It ends by that pupil's own “Bring back”, by Undo, or by clearing the journal, and the next lesson starts with none. “Go back to the page's proposal” drops only the order, the picks and the methods that were left out, and shows only when there's one of those to drop.
- **A desk's form asks before it discards words.** That's whenever it's closed without recording while it holds a note or a surprise's name that isn't blank. Saying no leaves it as it was.
- **Drafts outlast a visit to another screen.** They are a hint or a conversation that's being noted, with its words and its pupils, and names that are typed under Plan and not yet seated. Cancel and Escape discard a hint or a conversation without asking. Escape does that wherever on Walk you last tapped, but if a menu or a dialog is open it closes only that, and on another screen it leaves the draft alone. Drafts aren't in the journal or a download, and a reload or switching lessons drops them.
- **An erased presentation goes back to the top.** If the teacher has set an order, its method goes first among those waiting, and the others keep their order. If it has since gained a prerequisite that's still waiting, it waits for that. With no order set, the proposal runs from concrete to general.
- **Turns are copied once, and a lesson that was planned ahead can catch up.** Under Plan, “Count turns from another lesson…” gives each pupil the count that a next lesson started from that one now would have. Pupils are matched by their exact names. One whose name isn't in that lesson, or occurs twice in either class, keeps their count, and the page names them. It's one step for Undo, and doing it twice gives the same counts as doing it once.
- **A presenter's sighting may be erased, and a presented method may gain a prerequisite.** The presentation stays, since it happened, and a teacher's own download must always open. The new prerequisite is proposed only if a pupil used it, or a waiting method needs it directly.
- **A pupil who's absent but in the journal went home.** They're no longer proposed or counted on the walk, but they stay in the whole replay.
- **A class list of one line is split at its commas,** so “Sato, Aoi” alone seats two pupils.
- **Between tabs, the later save of a lesson wins.**

### A team of observers

- **Adding.** “Observers…” lists those who were added, with their numbers of entries. To add one, choose their downloaded file, and give a name and a shift. The page first says how many entries will come, how many won't and why, which names weren't matched, which methods are new, and whether your clock will move. A damaged file, a blank name, a bad shift or a file with nothing to add changes nothing, and the page says why.
- **What comes** is the file's own sightings, hints and conversations, with their notes, and nothing else. Pupils are matched as in counting turns, and an entry that names anyone unmatched is left out whole. Methods are matched by name, as surprises are. One that you lack, and that an added sighting uses, joins as a surprise, at its level there, without prerequisites.
- **The shift,** from -59:59 to 59:59, is added to each of their times, and a time before 0:00 becomes 0:00. The page suggests the one that lines up your own first whole-class hint with the file's own, or else 0:00. Within one second, observers come in alphabetical order, and you come last. If their last entry is after your clock, your clock moves up to it, and Undo leaves that.
- **Their entries count like yours,** can be erased, and show their name wherever they're listed. Discuss says who saw a proposed pupil use the method, if you didn't.
- **A moment that's noted twice** is two entries in the journal, and one moment in Replay, at the first entry, with everyone's notes. In the journal's order, a hint or a conversation joins the earliest moment of its kind that has just the same pupils, began at most 30 seconds before, and has no entry by that same person.
- **Adding under a name that's there,** ignoring case, replaces all of that observer's entries, and “Remove” takes them out. Their methods and your presentations stay. Each is one step for Undo, and none loses, alters or reorders anyone else's entries. Observers survive a reload and a download. Clearing the journal drops them, and the next lesson has none.
- **In Replay,** markers never hide each other, a pupil's badge is on their own desk, a whole-class hint shows once, on the blackboard, and the axis marks round minutes.
- **The observers are those who have entries in the journal,** so one whose entries are all erased leaves the list.
- **When “sato” replaces “Sato”, the first spelling stays.** To change it, remove them and add them again.
- **If a colleague walks with a download that already has your entries,** those are that file's own, and come back under the colleague's name. Hand out the lesson before you record anything, or have them clear the journal first.

### A volunteer

- **“Call a volunteer…”** is in Discuss whenever a method is still to come. Choose a pupil who's here and isn't excused, and one of those methods, and confirm. If the pupil was last seen using one of them, it's already chosen, and otherwise none is. Closing the form changes nothing.
- **A volunteer can't go ahead of a prerequisite,** since the order respects those. Such a method is listed and can be chosen, but can't be confirmed, and the form says what it's waiting for.
- **A pupil who has presented can't volunteer again,** since a pupil has at most one turn in a discussion. They aren't listed.
- **The form lists pupils alphabetically,** and adds the row and desk to a name that occurs twice. The pupil comes first, and choosing another chooses the method afresh.
- **If another tab changes the chosen pupil or method,** the form asks you to choose again.
- **They go to the board straight away,** and it's a presentation like any other. It's recorded for just the pupil and the method that you chose, or else nothing changes. It never alters an earlier entry, or ends an excuse.
- **If nobody has seen them use that method,** a sighting of it is recorded just before the presentation, in the same second. Otherwise there's no new sighting, even if they've since moved on. It's all one step for Undo.
- **The other methods keep their order,** and their presenters are worked out as ever. The pupil who gave way isn't counted as called on.
- **If you've set an order,** calling a volunteer counts as moving their method to the top. If you haven't, it sets none, so an erased volunteer's method goes back in by its level.

### Steady presenters, and whole paths and names

- **Calling up the proposed turn,** a pupil's or your own, leaves every other turn with its presenter and its place, and makes no pick. A new sighting, an excuse or a volunteer may still change the presenters.
- **Of two equally good pairings,** the presenter who's been called on least has first choice, with ties by the class list, and then the next. Each gets the method that they were seen using most recently, of those that cost nobody a turn.
- **A pupil's path in Replay shows every sighting whole,** at any width from 320 to 1,280. Where the table has too little room for its columns, as on an upright tablet, each pupil has a card.
- **“Still to come” shows every pupil's and method's name whole,** inside its row, on as many lines as it takes.
- **Discuss's blackboard shows presenters' names whole** at widths of 576 and up. Below that, as on a phone, a name wraps between its words, and a word that's wider than its step ends in “…”, as in “Yam… Nana”.
- **Any title gives a download.** The file's name is the title and then “.json”, and the lesson inside keeps its whole title. A title of over 233 bytes, such as one of 78 Japanese characters, is shortened between whole characters. If that leaves a blank, or only dots, the name is “Untitled lesson.json”.

### Limits

What else REVIEWS.md reports or asks stays as it is. That includes these:

- **Only “,” and “、” split a class list of one line.** The full-width “，” doesn't, so “葵，陽翔” seats one pupil.
- **A crash soon after switching lessons can reopen an earlier one.** No entry is lost, and the later lesson is in the menu.
- **Only Undo brings back a cleared journal,** and its steps are forgotten on a reload, on switching lessons, and when another tab saves.
- **A reload needs the network.** A page that's open goes on without one.

## Questions that the brief leaves open

- **What if no pupil can present a prerequisite?** The teacher is given that turn. If the teacher leaves a method out, whatever builds on it is held back too.
- **What if a prerequisite is more general than the method that needs it?** The plan refuses that, as it does a circle, since no order could keep both rules.
- **Does a method count once a pupil has moved on from it?** Yes. The proposal says that they've since changed.
- **What is "seldom called on"?** Having presented the fewest times in earlier lessons. Ties go by the class list.
- **What is "around" a moment?** The last sighting before it, against the last one in the next 1, 3, 5 or 10 minutes. One change can show under two moments that are close together.

## The rules, and what's proved

These are proved of the functions in site/src/rules, for every class, plan and journal. A pupil is *free* if they're here, aren't excused and haven't presented. A lesson is *whole* if its journal names only its own pupils and methods, and has no method presented twice.

| The proposal | Where |
|-|-|
| A pupil is proposed only for a method that they were seen using, and never while absent or excused. That holds whoever the teacher picks. | `discussion.propose` |
| No pupil or method is in the proposal twice, or is proposed after presenting. | `propose` |
| Each proposed method's prerequisites have been presented, or come earlier in the proposal. That holds whatever order the teacher asks for. | `propose` |
| A move is refused, and changes nothing, if it puts a method ahead of a prerequisite that hasn't been presented. Any other move gives exactly the order that was asked for. | `Lesson.reorder` |
| If the teacher has set an order, an erased presentation's method comes back first, and the others follow as they were. This is proved only where its prerequisites have been presented, and no other method joins or leaves. | `Lesson.erase` |
| Erasing never sets an order where there was none. Erasing anything but a presentation leaves the teacher's order alone. | `erase` |
| Going back to the page's proposal drops the order, the picks and what was left out, and keeps every excuse. | `Wishes.excuses_only`, `going_back_spares_the_excused` |
| An excuse isn't ended by a pick, a move, adding or erasing an entry, counting turns, or removing a method or another pupil. | each of those |
| Unless the teacher reorders them, the methods that are still to come run from concrete to general. | `propose` |
| Each of the lesson's methods that was seen is proposed or has been presented, unless the teacher left out that method or one that it's still waiting for. One that nobody used is proposed only as another's prerequisite. | `propose` |
| If the teacher picks themselves, or a free pupil who was seen using the method, that's who is proposed, unless another pick is for the same method or pupil. A new pick replaces any earlier one for that method or pupil, and no others. | `propose`, `Wishes.pick` |
| If a free pupil gets no turn, each proposed method that they used went to a pupil who's been called on no more often, or to whoever the teacher picked. | `propose` |

| The record | Where |
|-|-|
| Calling up the next turn records it, and calling any other changes nothing. At that point the method hadn't been presented, its prerequisites had, and its pupil was free and had been seen using it. | `Lesson.present` |
| Calling up the next turn leaves the rest of the proposal exactly as it was, and changes no pick, order or excuse. | `present` |
| No journal has a pupil present twice, or runs backward in time. | `Journal` |
| Erasing removes just the entry that was asked for. A presentation with another after it can't be erased. | `Lesson.erase` |
| If every presentation had its prerequisites and its sighting before it, erasing keeps that so, unless it's a presenter's sighting that's erased. | `erase` |
| A sighting, a hint or a conversation adds one entry, about just the given pupils and method, and leaves the others alone. | `Lesson.observe`, `hint`, `converse` |
| A class that's kept for the next lesson has one more turn for each pupil who presented, up to 65,535, and none for anyone else. Everyone is back, at the same desk. | `Lesson.sequel` |
| Counting turns from another lesson gives a pupil their count there, plus any turn that they took in it, if their name is in each class just once. The rest keep their counts, and are exactly the ones reported. Nothing else changes, and counting twice is the same as counting once. | `Lesson.count_turns_from`, `counting_twice_is_counting_once` |
| The check on a file passes exactly when its lesson is whole. A lesson stays whole through presenting, a volunteer, erasing, removing a pupil or a method, and adding or removing an observer. | `Lesson.is_whole`, and each of those |
| If Undo still has the step, undoing a clear gives back all of the lesson, with its clock. | `clearing_can_be_undone` |
| Prerequisites are never circular, and no two pupils share a desk. | `Ladder`, `Room` |

| A volunteer | Where |
|-|-|
| A volunteer is called exactly when they're free, and the method is still to come, with its prerequisites presented. Otherwise nothing changes. | `Lesson.call_volunteer` |
| The presentation is of just that pupil and method. A sighting of them using it comes just before, in the same second, exactly when the journal had none. Nothing else is added, and nobody else is counted as having presented. | `call_volunteer` |
| No earlier entry, excuse or pick changes, and no order is set where there was none. The other methods are all still waiting, in the same order, and no new one joins them. | `call_volunteer` |
| If every presentation had its prerequisites and its sighting before it, they all still do. | `call_volunteer` |
| The method that's suggested for a pupil is the one that they were last seen using, if it's still to come, and otherwise there's none. | `Lesson.suggested_for` |

| The observers | Where |
|-|-|
| Adding, replacing or removing an observer leaves everyone else's entries as they were, in the same order, apart from their hidden ids. The class, its seats and turns, and the choices for the discussion don't change. | `observers.pool`, `remove` |
| The entries that come are exactly the file's own sightings, hints and conversations whose pupils' names are all in both classes just once. | `coming` |
| Afterward the observer has just those entries, in the file's order. Each is about the same children and method by name, with the same note, at its shifted time or else 0:00. With none to add, nothing changes. A removed observer has none. | `pool`, `remove` |
| Adding the same file twice in a row, with the same shift and the name as the journal spells it, changes nothing the second time. | `adding_again_changes_nothing` |
| Your methods stay as they are, and any that joins is a surprise without prerequisites. | `pool`, `remove` |
| The clock moves up to their last entry if it's behind that, and otherwise reads the same. | `pool` |

The proposal's rules hold with observers too, and a sighting by any of them counts.

| The counts and the replay | Where |
|-|-|
| A pupil counts as unobserved exactly when there's no sighting of them, and as stuck, or as using a method, exactly when their last sighting says so. | `census.standing`, `head_count` |
| A moment lists just its audience: those who got the hint, those who talked, or everyone but the presenter. Each has their last sighting before it, and their last one in the window after it, or else is unobserved there. | `changes.around` |
| A pupil has changed exactly when both of those sightings exist and differ, and has stayed the same exactly when both exist and agree. | `Shift.outcome` |
| Every pupil who was seen is in the replay, even if they're marked absent afterward. | `Lesson.as_attended` |
| The replay has just the entries that were made by its time, or up to the moment that it's stopped on. | `changes.replayed` |
| Every hint, conversation and presentation is in a moment. One that joins a moment is of its kind, has the same pupils, is at most 30 seconds after its first entry, and is by someone new to it. | `moments.of` |
| Two markers at the same height are at least the gap apart that the screen asks for, and each label on the axis is a whole minute within the replay. | `chart.lanes`, `ticks` |

It's proved that a download's name ends in “.json” and has at most 238 bytes, whatever the title (`words.download_name`).

It's also proved, on Stet's experimental model of a page, that deleting a lesson (`shelf.delete`) comes only after a yes. That it deletes the one that you were asked about is only tested. The compiler checks that no screen records or erases an entry except through the functions above.

### Where the proofs stop

- **At the screens.** No claim says what a screen draws, or which values it passes to a rule. A screen can also replace a whole journal, as clearing it and Undo do. The screens also add and end excuses themselves, so it's only tested that nothing but “Bring back”, Undo and clearing ends one.
- **Between one proposal and the next.** The presenters are worked out afresh after every change. It's proved that they stay the same only when the next turn is called up.
- **At a new entry's time and note.** It's only tested that an entry that you record has the time of the tap, keeps your note, and counts as yours and not an observer's.
- **At saving and Undo.** No claim says that a lesson is saved, or that its download opens with everything in it, even if it's whole. Nor does any say which steps Undo keeps, and a cleared journal is gone once they're forgotten.
- **At a later correction.** A presentation stays on record if its sighting is erased afterward or goes with its observer, or its method gains a prerequisite.
- **At a file.** Since those corrections are allowed, a file's presentations aren't checked for their sightings or prerequisites. Nor are the example's. What's proposed and called up from then on keeps the rules all the same.
- **At a crash.** The claims say nothing of a step that crashes or never ends.

### Checked as the page runs

A file or a saved lesson is checked against the rules of `Journal`, `Ladder` and `Room` as it's read, and isn't opened if it breaks one. A file has to be whole too. If its clock is behind its last entry, it's set forward to that.

### Only tested

- That as many methods as possible get a pupil, that those are the least often called on overall, and that ties go by the class list. This is compared with an exhaustive search on small classes, amid picks, absences and changes of plan. Which of two equally good pairings is proposed is tested by examples.
- That whatever the teacher has done, a downloaded lesson opens again.
- That a move changes no presenter, where a later method goes in, and which prerequisite a refusal names.
- That an erased presentation's method is waiting again, and where it goes if it has to wait for a prerequisite, or if erasing it changes which others are waiting. This is compared with a plain model, amid changes of plan. That a method that's left out keeps its place meanwhile is tested by an example.
- The order of observers within one second, and that a name in another case is the same observer. These are compared with a plain model, amid adding, replacing and removing.
- Reading and suggesting a shift, refusing a blank name, that just the methods in use join and at what level, and all that the page says before you confirm.
- That an entry does join a moment when it can, and that it's the earliest. That the gap between markers is wide enough on the screen.
- That the volunteer's form passes on the pupil and the method that you chose, even while another tab changes the lesson, that closing it changes nothing, and that a volunteer is one step for Undo.
- That a desk's form asks before it discards words, and all that's said here of drafts and of Escape.
- That paths and names show whole. This is measured in Chromium, at widths from 320 to 1,280.
- That a download's name is as much of the title as fits, in whole characters. That Chromium then saves the file was tried by hand, on Linux.
- That the plan accepts an edit that breaks no rule, that removing a pupil or a method removes just that one, and that removing a method passes its prerequisites on.
- That the screens leave the absent out of the counts and the audiences, and ask for the window that was chosen.
- The replay's chart, the clock, the rest of Undo, saving, several tabs, files, and all else that the screens draw or do with a tap.

## Other things that you'd notice

- Recording anything starts the clock. It stops by itself after half an hour in which nothing is recorded.
- Each method is presented once. Presentations are erased from the last one back, and changing the plan doesn't rewrite them.
- A move orders the methods that are waiting just then. Any other that joins them later goes after the last of them that's no more general than it is, and whatever builds on it waits for it. That goes for a new method, and for one that was left out before the move and is brought back.
- Erasing a presentation counts as a move, though a method that's left out keeps its place. A new prerequisite that nobody used joins by its level, and the erased method waits for it there.
- A surprise's name and level are kept through its form's Back button, so closing the desk's form still asks about that name.
- If another tab removes a pupil whose form holds words, the form stays open and says that it can't be recorded. An empty one closes.
- A pupil who's removed or marked absent drops out of a hint or a conversation that's being noted. Clearing the journal or resetting the example keeps the drafts.
- Counting turns can lower a count, and replaces one that was typed in. Those who weren't matched are named until the next count, or until you leave Plan.
- A pick replaces any earlier one for that method, or of that pupil. If a file has two such picks, both are passed over.
- A pupil or a method that's in the journal can't be removed. Removing a method passes its prerequisites on to whatever built on it.
- A surprise starts with no prerequisites, which can be added under Plan. One with an existing method's name is that method.
- If the two whole-class hints are an hour or more apart, the suggested shift is 0:00. Choosing another file suggests a shift again, and keeps the name.
- Every name in the file's class that wasn't matched is listed, even if no entry names it. An entry that won't come is counted once: as a presentation, or else as another observer's, or else as unmatched.
- Adding an observer neither starts nor pauses the clock. Replacing one brings back any of their entries that you'd erased.
- Alphabetical order ignores case and accents, and puts “Observer 2” before “Observer 10”.
- A pupil's story in Replay also shows a moment once, with everyone's notes. Markers that are close together are stacked, in a pupil's path too.
- The chart holds 96 pupils, in rows of 2 to 8. After ten methods the colors repeat, but the letters don't.
- Each tab stays on its own lesson, even through a reload. A new tab starts at the one that was opened last. A pupil's or a method's form can't be saved once another tab has changed that pupil or method.
- Undo leaves the plan's text alone, and the clock too, except that undoing a clear brings back the clock as if it had never been cleared. Undo's steps are forgotten on a reload, on switching lessons, and when another tab saves.

## The code

In site/src, rules/ has plain functions, their claims and their proofs, and shelf.stet has the saved state. plan/, walk/, discuss/ and replay/ are the screens, frame/ is the top bar, and parts/ is what they share.

It uses Stet's look, icons, tabs, dialogs, menus, toasts, tooltips, shortcuts, MultiSelect, uploads, sortable, data_table, text_order and undo. It leaves these:

- data_table, for the observers. They're a short list of names, with nothing to sort or search.
- sortable, for the seating chart. It shifts everyone along, and a change of desks should swap two pupils or leave a gap.
- combobox, for prepared hints. A button takes one tap, and doesn't raise a tablet's keyboard over the chart.
- combobox and the menus' Select, for the volunteer. The browser's own list raises no keyboard either, and its names need no markup.
- panes and zoomable. The chart fits the screen's width, and a stray drag mustn't move it during a walk.
