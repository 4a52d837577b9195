# Classroom Idea Walk

A seating chart for lesson study. Tap in each pupil's method as you walk between the desks, choose whose ideas to discuss, and replay afterward how the ideas spread. It opens on a made-up lesson that you can play with.

- **Plan.** Write the problem, list the methods that you anticipate and what each builds on, and paste in the class.
- **Walk.** Tap a pupil and then a method, or add a surprise. Note hints and conversations as they happen.
- **Discuss.** The page proposes presenters, from concrete methods to general ones. Swap, excuse, reorder or leave out as you like, and call each to the board.
- **Replay.** Drag along the lesson, and see who changed method around each hint, conversation and presentation.

Lessons are saved in this browser, and nothing is sent anywhere. The menu under the title starts the class's next lesson with today's turns counted, and downloads or opens a lesson as a file.

    stet run --watch    # serves it at http://127.0.0.1:8080
    stet test           # some of the tests need Chromium
    stet prove

It's written in Stet, whose pages are experimental. It has been tried only in Chromium, and not in a classroom.

## Questions that the brief leaves open

- **What if no pupil can present a prerequisite?** The teacher is given that turn. If the teacher leaves a method out, whatever builds on it is held back too.
- **What if a prerequisite is more general than the method that needs it?** The plan refuses that, as it does a circle, since no order could keep both rules.
- **Does a method count once a pupil has moved on from it?** Yes. The proposal says that they've since changed.
- **What is "seldom called on"?** Having presented the fewest times in earlier lessons. Ties go by the class list.
- **What is "around" a moment?** The last sighting before it, against the last one in the next 1, 3, 5 or 10 minutes. One change can show under two moments that are close together.

## The rules, and what's proved

These are proved of the functions in site/src/rules, for every class, plan and journal.

| Rule | Where |
|-|-|
| A pupil is proposed only for a method that they were seen using, and never while absent or excused. That holds whoever the teacher picks. | `discussion.propose` |
| Nobody is proposed twice, or after presenting. No journal has a pupil present twice. | `propose`, `Journal` |
| Each proposed method's prerequisites have been presented, or come earlier in the proposal. That holds whatever order the teacher asks for. | `propose` |
| A move that leaves each waiting method's prerequisites presented or above it gives exactly the order that was asked for, at any point in a discussion. Any other move is refused, and changes nothing. | `Lesson.reorder` |
| Unless the teacher reorders it, the proposal runs from concrete to general. | `propose` |
| Unless the teacher leaves something out, each of the lesson's methods that was seen is proposed or has been presented. | `propose` |
| Unless the teacher picks a presenter, no available pupil goes without a turn while a method that they used is proposed for the teacher, or for someone who's been called on more often. | `propose` |
| A pupil counts as unobserved exactly when there's no sighting of them, and as stuck exactly when their last sighting says so. | `census.standing`, `head_count` |
| Nobody is said to have changed around a moment, or to have stayed the same, unless they were seen both before and after it. | `changes.around` |
| Prerequisites are never circular, and no two pupils share a desk. | `Ladder`, `Room` |

It's also proved, on Stet's experimental model of a page, that `shelf.delete` is called only after a yes.

These are only tested:

- That as many methods as possible get a pupil, which is compared with an exhaustive search on small classes.
- That the teacher's picks are followed wherever the rules allow, and that only the next turn can be called up.
- That a move changes no presenter, that its order lasts as they're called up, where a later method goes in, and which prerequisite a refusal names.
- The count for each method, leaving the absent out of the counts, and carrying turns to the next lesson.
- Which pupils and sightings belong to a moment, and the replay's chart.
- The clock, Undo, saving, files, and all that the screens draw or do with a tap.

## Other things that you'd notice

- Recording anything starts the clock. It stops by itself after half an hour in which nothing is recorded.
- Each method is presented once. Presentations are erased from the last one back, and changing the plan doesn't rewrite them.
- A move orders the methods that are waiting just then. Any other that joins them later goes after the last of them that's no more general than it is, and whatever builds on it waits for it. That goes for a new method, one that's brought back, and one whose presentation is erased.
- A pupil or a method that's in the journal can't be removed. Removing a method passes its prerequisites on to whatever built on it.
- A surprise starts with no prerequisites, which can be added under Plan. One with an existing method's name is that method.
- The chart holds 96 pupils, in rows of 2 to 8. After ten methods the colors repeat, but the letters don't.
- Undo leaves the clock and the plan's text alone. Its steps are forgotten on a reload, on switching lessons, and when another tab saves. If two tabs save one lesson at the same instant, the later one wins.

## The code

In site/src, rules/ has plain functions and their claims, and shelf.stet has the saved state. plan/, walk/, discuss/ and replay/ are the screens, frame/ is the top bar, and parts/ is what they share.

It uses Stet's look, icons, tabs, dialogs, menus, toasts, tooltips, shortcuts, MultiSelect, uploads, sortable, data_table and undo. It leaves these:

- sortable, for the seating chart. It shifts everyone along, and a change of desks should swap two pupils or leave a gap.
- combobox, for prepared hints. A button takes one tap, and doesn't raise a tablet's keyboard over the chart.
- panes and zoomable. The chart fits the screen's width, and a stray drag mustn't move it during a walk.
