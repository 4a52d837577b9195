# Classroom Idea Walk

This page is a seating chart for lesson study. While the class works on a problem, you walk between the desks and tap in the method that each pupil is trying. The page then proposes who should present, from concrete methods to general ones, and favors children who are seldom called on. Afterward it replays how their methods changed around each hint, conversation and presentation.

Your lessons are saved in your browser, and nothing is sent anywhere. The page is written in Stet, whose pages are experimental. It has been tried only in Chromium, and not in a classroom.

## Run it

With Stet installed, run this command in the project's folder, and open http://127.0.0.1:8080.

    stet run --watch

## Try a lesson

The page opens on a made-up lesson about matchsticks, a quarter of an hour in. If you've already changed it, choose “Reset the example…” from the menu under the title.

1. Start on **Walk**, which says “19 of 23 observed”. Tap Mio, and then “Four, then threes”. That records a *sighting* in the journal, and now 20 are observed.
2. Leo is stuck. Press “Hint”, tap Leo, and press “Record the hint”. Within the next three minutes, tap Leo again, and then “Draw and count”.
3. Go to **Discuss**. Hina has already presented, and Nana, Kaito, Mio, Koharu and Emma are still to come. Mio is there because you saw her method, and she has never been called on. Press “Call Nana to the board”, and Kaito is next.
4. Go to **Replay**, and press “Next moment” five times, to reach “Hint to Leo”. The panel says “Changed: 1”, and shows that Leo went from being stuck to “Draw and count”.

To teach your own lesson, press “Start your own”. Under **Plan**, write the problem, list the methods that you anticipate, say which *prerequisites* each builds on, and paste in your class.

## What's proved, and what's only tested

Stet's compiler proves the rules that matter most, for every class, plan and journal:

- A pupil is proposed only for a method that they were seen using, and has at most one turn in a discussion.
- No method is proposed or called up ahead of its prerequisites, whatever order you ask for.
- Calling up the next turn leaves the rest of the proposal as it was.
- A pupil whom nobody saw is counted as unobserved, and never as stuck.
- Adding a colleague's entries never loses, alters or reorders anyone else's.

Below, each rule that's proved ends with “Proved” and the place of its claims in site/src/rules. **Every other rule is only tested.** The proofs stop at these places:

- **The screens.** No claim says what a screen draws, or which values it passes to a rule. The compiler checks that no screen records or erases an entry except through the proved functions, though clearing and Undo replace a whole journal.
- **A new entry's time and note.** It's only tested that an entry has the time of your tap, keeps your note, and counts as yours.
- **Saving and Undo.** No claim says that a lesson is saved, that its download opens with everything in it, or which steps Undo keeps.
- **Presentations in a file or the example.** These aren't checked for their sightings or prerequisites, since you may correct those afterward. What's proposed and called up from then on keeps the rules all the same.
- **A step that crashes or never ends.** The claims say nothing about one.

The tests drive every screen, and measure layouts in Chromium. They compare the choice of presenters with an exhaustive search on small classes, and compare erasing, volunteers and observers with plain models. That Chromium saves a download with a very long name was only tried by hand, on Linux.

## The rules

### Plan

- Prerequisites are never circular, and none is more general than the method that needs it. The plan refuses such an edit. *Proved: `Ladder`.*
- The chart holds up to 96 pupils, in rows of 2 to 8, and no two share a desk. *Proved: `Room`.*
- A class list has a name on each line. A list of one line is split at “,” and “、”, so “Sato, Aoi” alone seats two pupils.
- “Change desks” moves a pupil to a free desk, or swaps two pupils. Cancel or Escape calls it off.
- A pupil or a method that's in the journal can't be removed. Removing any other method passes its prerequisites on to whatever built on it.
- Each method has a letter and a color. After ten methods the colors repeat, but the letters don't.
- A pupil who's marked absent isn't proposed, or counted on Walk. If they're in the journal, they're taken to have gone home, and stay in the replay.

### Turns from one lesson to the next

- “New lesson…” can keep the class. Everyone is then back, at the same desk, and each pupil who presented has one more turn, up to 65,535. The new lesson has no entries, observers or excuses. *Proved: `Lesson.sequel`.*
- Turns are copied just that once, so a lesson that was planned ahead catches up by “Count turns from another lesson…”, under Plan.
- Counting gives each pupil their count in the other lesson, plus any turn that they took in it, even if that lowers a count or replaces one that you typed. A pupil is *matched* if their exact name is in each class just once. The rest keep their counts, and are exactly the ones reported. Nothing else changes, and counting twice is the same as counting once. *Proved: `Lesson.count_turns_from`, `counting_twice_is_counting_once`.*
- Plan names those who weren't matched until the next count, or until you leave it.

### Walk

- A sighting, a hint or a conversation adds one entry, about just the given pupils and method, and leaves the others alone. *Proved: `Lesson.observe`, `hint`, `converse`.*
- A pupil counts as unobserved exactly when there's no sighting of them, and as stuck, or as using a method, exactly when their last sighting says so. *Proved: `census.standing`, `head_count`.*
- A *surprise* is a method that you add at a desk. It starts with no prerequisites, which you can add under Plan. One with an existing method's name is that method.
- Recording anything starts the clock. It stops by itself after half an hour in which nothing is recorded.
- A desk's form asks before it closes without recording, if it holds a note or a surprise's name that isn't blank. Saying no leaves it as it was. A surprise's name and level are kept through its Back button, so it still asks after that.

### Drafts

- A *draft* is a hint or a conversation that's being noted, with its words and its pupils, or names that are typed under Plan and not yet seated.
- Drafts outlast a visit to another screen, clearing the journal and resetting the example. They aren't in the journal or a download, and a reload or switching lessons drops them.
- Cancel and Escape discard a hint or a conversation without asking. Escape does that wherever on Walk you last tapped. If a menu or a dialog is open it closes only that, and on another screen it leaves the draft alone.
- A pupil who's removed or marked absent drops out of a draft.

### Discuss: who presents

A pupil is *free* if they're here, aren't excused and haven't presented. How often they've been called on is how many times they presented in earlier lessons.

- A pupil is proposed only if they're free, only once, and only for a method that they were seen using, whoever you pick. *Proved: `discussion.propose`.*
- A method counts even if the pupil has moved on from it, and the proposal then says that they've since changed. If no pupil can present a method, the turn is yours.
- If a free pupil gets no turn, each proposed method that they used went to a pupil who's been called on no more often, or to whoever you picked. *Proved: `propose`.*
- As many methods as possible get a pupil, and those are the least often called on overall, with ties by the class list. Of equally good pairings, those pupils choose in that same order. Each gets the method that they were seen using most recently, of those that cost nobody a turn.
- If you pick yourself, or a free pupil who was seen using the method, that's who is proposed, unless another pick is for the same method or pupil. A new pick replaces just those earlier ones. *Proved: `propose`, `Wishes.pick`.*
- If a file has two picks for one method or pupil, both are passed over.
- Calling up the next turn, a pupil's or your own, records it, and calling any other changes nothing. Every other turn keeps its presenter and its place, and no pick, order or excuse changes. *Proved: `Lesson.present`.*
- After any other change, such as a sighting, an excuse or a volunteer, the presenters are worked out afresh. A move changes none of them.
- An excuse lasts for the lesson. It ends only by that pupil's own “Bring back”, by Undo, or by clearing the journal.
- A pick, a move, adding or erasing an entry, counting turns, and removing a method or another pupil all leave an excuse alone. *Proved: each of those.*
- “Worth one more lap” counts the free pupils whom nobody has seen, and lists the five who are least often called on.

### Discuss: which methods, in what order

- Each method that was seen is proposed until it's been presented, unless you left out that method, or one that it's still waiting for. One that nobody used is proposed only as the direct prerequisite of another that's still to come. No method is proposed twice, or after it's been presented. *Proved: `propose`.*
- Each proposed method's prerequisites have been presented, or come earlier. Unless you set an order, the methods run from concrete to general. *Proved: `propose`.*
- A move is refused, and changes nothing, if it puts a method ahead of a prerequisite that hasn't been presented. Any other move gives exactly the order that you asked for. *Proved: `Lesson.reorder`.*
- A move orders the methods that are still to come just then. Any other, such as a surprise or one that was left out before the move, goes after the last of them that's no more general than it is. Whatever builds on it waits for it.
- “Go back to the page's proposal” drops your order, your picks and what you left out, and keeps every excuse. *Proved: `Wishes.excuses_only`, `going_back_spares_the_excused`.*
- That button shows only when there's something to drop.
- “Still to come” shows every pupil's and method's name whole, on as many lines as it takes. The blackboard shows presenters' names whole at widths of 576 pixels and up. Below that, a name wraps between its words, and a word that's wider than its step is cut, as in “Yam… Nana”.

### Discuss: a volunteer

- “Call a volunteer…” shows whenever a method is still to come. It lists the free pupils alphabetically, and adds the row and desk to a name that occurs twice. You choose the pupil first, and choosing another chooses the method afresh. Closing the form changes nothing.
- The method that's suggested is the one that the pupil was last seen using, if it's still to come, and otherwise there's none. *Proved: `Lesson.suggested_for`.*
- A volunteer is called exactly when they're free, and the method is still to come, with its prerequisites presented. Otherwise nothing changes. *Proved: `Lesson.call_volunteer`.*
- A method that's waiting for a prerequisite is listed and can be chosen, but can't be confirmed, and the form says what it's waiting for.
- The presentation is recorded at once, for just that pupil and method. A sighting comes just before it, in the same second, exactly when the journal has none of them using that method. Nothing else is added, and nobody else is counted as called on, such as the pupil who gave way. *Proved: `call_volunteer`.*
- No earlier entry, excuse or pick changes, and no order is set where there was none. The other methods are all still to come, in the same order, and no new one joins them. *Proved: `call_volunteer`.*
- If you've set an order, calling a volunteer counts as moving their method to the top.

### The journal, and correcting it

- No journal has a pupil present twice, or runs backward in time. *Proved: `Journal`.*
- Erasing removes just the entry that you asked for. A presentation with another after it can't be erased. *Proved: `Lesson.erase`.*
- If every presentation had its prerequisites and its sighting before it, that stays so through calling anyone up, and through erasing anything but a presenter's sighting. *Proved: `present`, `call_volunteer`, `erase`.*
- A presentation stays on record, since it happened, even if its sighting is erased or goes with its observer, or the plan changes and its method gains a prerequisite.
- Erasing never sets an order where there was none, and erasing anything but a presentation leaves your order alone. *Proved: `erase`.*
- An erased presentation's method is still to come again. With no order set, it goes back in by its level.
- If you've set an order, that method goes first, and the others follow as they were. *Proved, where its prerequisites have been presented and no other method joins or leaves: `erase`.*
- That counts as a move, though a method that's left out keeps its place. If the erased method has gained a prerequisite that's still to come, it waits for that. One that nobody used joins by its level.

### Replay

A *moment* is a hint, a conversation or a presentation.

- The replay has just the entries that were made by its time, or up to the moment that it's stopped on. Every pupil who's in the journal is in it. *Proved: `changes.replayed`, `Lesson.as_attended`.*
- A moment lists just its audience: those who got the hint, those who talked, or everyone but the presenter. Each has their last sighting before it, and their last one in the window after it, or else is unobserved there. A pupil has changed exactly when both sightings exist and differ, and has stayed the same exactly when both exist and agree. *Proved: `changes.around`, `Comparison.outcome`.*
- The window is the next 1, 3, 5 or 10 minutes, so one change can show under two moments that are close together. A pupil who's absent, and isn't in the journal, is in no audience or count.
- Every hint, conversation and presentation is in a moment. A hint or a conversation that several people noted joins a moment only if it's of the same kind, has just the same pupils, is at most 30 seconds after the first entry, and is by someone new to it. *Proved: `moments.of`.*
- In the journal's order, each joins the earliest moment that it can. The journal keeps all the entries, while Replay and a pupil's story show the moment once, at its first entry, with everyone's notes.
- A pupil's badge is on their own desk, and a hint to the whole class shows once, on the blackboard.
- Markers at the same height are at least the gap apart that the screen asks for, and each label on the axis is a whole minute within the replay. *Proved: `chart.lanes`, `ticks`.*
- That gap is wide enough that no marker hides another, on the timeline or in a pupil's path. A path shows every sighting whole at any width from 320 to 1,280 pixels. Where the table has too little room, as on an upright tablet, each pupil has a card.

### Observers

Colleagues can walk with their own copies of the lesson, and then send you their downloads. Hand out the lesson before you record anything, or have them clear the journal first. Otherwise your entries count as their file's own, and come back under their name.

- “Observers…” lists the colleagues who have entries in the journal, and how many. To add one, choose their file, and give a name and a *shift*, from -59:59 to 59:59, that's added to each of their times.
- The page suggests the shift that lines up your own first hint to the whole class with the file's own. If either has none, or they're an hour or more apart, it suggests 0:00. Choosing another file suggests a shift again, and keeps the name.
- Before you confirm, the page says how many entries will come, how many won't and why, which methods are new, and whether your clock will move. It lists every unmatched name in the file's class, even if no entry names it. An entry that won't come is counted once: as a presentation, or else as another observer's, or else as unmatched.
- A damaged file, a blank name, a bad shift or a file with nothing to add changes nothing, and the page says why.
- The entries that come are exactly the file's own sightings, hints and conversations whose pupils are all matched, as in counting turns. *Proved: `observers.coming`.*
- If any come, the observer then has just those entries, in the file's order, in place of any that they had. Each is about the same children and method by name, with the same note, at its shifted time or else 0:00. Adding the same file again straight away, with the same shift and spelling, changes nothing. “Remove” leaves them no entries. *Proved: `pool`, `adding_again_changes_nothing`, `remove`.*
- Adding, replacing or removing an observer leaves everyone else's entries as they were, in the same order. Your class, its seats and turns, your choices for the discussion and your methods don't change, and any method that joins is a surprise without prerequisites. *Proved: `pool`, `remove`.*
- Methods are matched by name, as surprises are. One that you lack joins only if an added sighting uses it, at the level that it has in the file.
- Your clock moves up to their last entry if it's behind that, and otherwise reads the same. *Proved: `pool`.*
- Adding an observer neither starts nor pauses the clock.
- A name in another case is the same observer, and the first spelling stays until you remove them. Replacing an observer brings back any of their entries that you'd erased.
- Within one second, observers come in alphabetical order, and you come last. That order ignores case and accents, and puts “Observer 2” before “Observer 10”.
- Their entries count like yours in every rule here, can be erased, survive a reload and a download, and show their name wherever they're listed. Discuss says who saw a proposed pupil use the method, if you didn't.

### Undo and clearing

- Ctrl+Z is Undo, and Ctrl+Shift+Z is Redo. Counting turns, calling a volunteer, and adding, replacing or removing an observer are each one step.
- Undo leaves the plan's text alone, and the clock too, except across a clear. Its steps are forgotten on a reload, on switching lessons, and when another tab saves.
- Clearing the journal keeps the plan and the class. It sets the clock back to 0:00, and drops the observers and your choices for the discussion.
- If Undo still has the step, undoing a clear gives back all of the lesson, with its clock as if it had never been cleared. *Proved: `clearing_can_be_undone`.*

### Files and tabs

The menu under the title starts, switches, downloads, opens and deletes lessons.

- Whatever you've done to a lesson, its download opens again.
- A lesson is *whole* if its journal names only its own pupils and methods, and has no method presented twice. The check on a file passes exactly then. A lesson stays whole through presenting, a volunteer, erasing, removing a pupil or a method, and adding or removing an observer. *Proved: `Lesson.is_whole`, and each of those.*
- A file or a saved lesson is checked against the rules of `Journal`, `Ladder` and `Room` each time that it's read, and isn't opened if it breaks one. A file has to be whole too, and if its clock is behind its last entry, it's set forward to that.
- A download's name ends in “.json”, and has at most 238 bytes. *Proved: `download_name`, in site/src/parts/words.stet.*
- The name is the lesson's title, shortened between whole characters if it's over 233 bytes, as 78 Japanese characters are. If that leaves a blank, or only dots, it's “Untitled lesson.json”. The lesson inside keeps its whole title.
- A lesson is deleted only after a yes. *Proved, on Stet's experimental model of a page, in site/src/app.stet.* That it's the one that you were asked about is only tested.
- Each tab stays on its own lesson, even through a reload, and a new tab starts at the one that was opened last. Between tabs, the later save of a lesson wins.
- If another tab changes a pupil or a method, its form under Plan can't be saved, and the volunteer's form asks you to choose again. If another tab removes a pupil, their desk's form closes if it's empty, and otherwise stays open and says that it can't be recorded.

## Limits

You can lose work in these ways:

- Only Undo brings back a cleared journal, so it's gone for good once Undo's steps are forgotten. Even choosing the open lesson in the menu forgets them.
- If two tabs save at the same instant, one's entry can be lost without a warning.
- Deleting a lesson moves any other tab that's on it to the example, and drops a note that was being typed there.
- A prepared hint replaces the words that you typed, and a tap outside a method's form discards it. Neither asks first.
- A hint's form opens with the keyboard on Cancel, so a space closes it unless you tap its field first.

The page doesn't warn you of these:

- A hint whose pupils have all dropped out of the draft is recorded for the whole class.
- Discuss doesn't tell two pupils of one name apart, except in the volunteer's form.
- If you erase a presenter's only sighting, their story says that nobody saw their work, above their presentation.
- Another lesson's file can be added as an observer, if it has the same class.
- Pasting a class list twice seats everyone twice, and opening a file twice gives two lessons with one title.
- The full-width comma doesn't split a class list, so “葵，陽翔” seats one pupil. A pupil's form keeps a full-width space at the end of a name, which then isn't matched.
- A clock that you leave running gains half an hour, and a mistyped shift can move it forward for good.
- After a browser's crash, the page can open on an earlier lesson. No entry is lost, and the later lesson is in the menu.

And it can't do these:

- It can't record a volunteer who really did go ahead of a prerequisite, unless you change the plan.
- It can't reload without the network, though a page that's open goes on without one.
- The blackboard runs a problem's lines together, and Replay plays slowly with thousands of entries.

## The code

    stet test     # some of the tests need Chromium
    stet prove

| In site/src | What's there |
|-|-|
| rules/ | The rules, as plain functions with their claims. Start with `propose`, in discussion.stet. The methods that are still to come are called the *agenda*. |
| rules/lesson.stet, rules/lesson/ | The type that's saved, and a part for each job that's done to it. |
| rules/lemmas/ | The long proofs about presenting. calling_up.stet says how they fit together. |
| shelf.stet | The saved lessons, and Undo. |
| plan/, walk/, discuss/, replay/ | The four screens. frame/ is the top bar, and parts/ is what they share. |

Tests are beside what they test. The page's tests share steps.tests, lesson_files.tests and colleagues.tests, and the rules' tests share samples.tests and acts.tests. A spec function or a test's model may look like the code that it checks, as `hangs_together` looks like `is_whole`. Keep them apart, or one slip would change both.

The page uses Stet's look, icons, tabs, dialogs, menus, toasts, tooltips, shortcuts, MultiSelect, uploads, sortable, data_table, text_order and undo. It leaves these:

- data_table, for the observers. They're a short list of names, with nothing to sort or search.
- sortable, for the seating chart. It shifts everyone along, and a change of desks should swap two pupils or leave a gap.
- combobox, for prepared hints. A button takes one tap, and doesn't raise a tablet's keyboard over the chart.
- combobox and the menus' Select, for the volunteer. The browser's own list raises no keyboard either, and its names need no markup.
- panes and zoomable. The chart fits the screen's width, and a stray drag mustn't move it during a walk.
