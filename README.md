# The Finch Song School

This web page lets you hear how a song changes as it's handed down. You compose a song for one old
finch, and choose which elders each chick can hear and what it eats. Each chick copies pieces of
what it hears, a little imperfectly, and later teaches its own version to the next brood.

Over the generations the song gathers mistakes, splits into dialects and *drifts*, which means that
its pitch moves away from yours, usually downward. You can play any syllable back through all the
birds who passed it on. The page synthesizes its own sound, and keeps your birds in the browser.

## Running it

The page is written in Stet. With Stet and node installed, run this in the project's folder, and
open the address that it prints.

    stet run --watch

This proves the rules and runs all the tests, which also need Python 3.10 and Chromium.

    stet prove --thorough && stet test --thorough --scripts

## An example

1. On your first visit, the composer holds a song of six syllables called Morning greeting. Press
   **Teach it to Old Bramble**. He sings it, and four chicks appear. The first is Pip, who "Hears
   Old Bramble 29%".
2. Press **Raise the brood**. The chicks listen, babble, practice and settle on songs of their own.
   That takes under half a minute, or you can press **Skip**.
3. The card below the aviary now shows Pip's song. Pick a syllable that's marked "from Old Bramble".
4. Its *trail* opens, and you hear the syllable as Pip sings it and then as Old Bramble does. The
   trail says something like "You invented it as a chirp. 1 bird later, it has drifted −0.3
   semitones."

Each new school draws its own luck, so your Pip won't sing quite like this one. Luck decides which
syllables a chick forgets, repeats, swaps or invents, and the exact pitch, length and shape that it
settles on. So the drift, the dialects and the field notes vary too. The birds' names and how
clearly they hear don't depend on luck, and Pip always borrows something from Old Bramble.

From here, try feeding the chicks husks and hurrying through ten generations. To ask "what if?",
branch from a generation in the songlines, change one thing, and compare the two schools from the
shelf.

## What's proved, and what's only tested

These three rules are proved of every school, branches included:

- **A chick borrows only syllables that it heard while young, and favors the tutors that it heard
  most clearly.**
- **Each syllable has one recorded source, or is marked as invented.**
- **Once a bird matures, its syllable order never changes.**

So are the rules that are listed under "Proved" in the next section. They're about earshot and food,
tending the birds, the shelf, branching and comparing, and what may change or erase a school.

The proofs are about the rules' values, and not what the page draws or plays, or which change a
button asks for. **They don't say that a change reaches the browser's storage,** since they're about
a tab's own copy of a school. Nor do they say anything of what else writes to that storage.

These are only tested:

- **Learning.** How far apart two perches are, which earshot and clarity go by. How flat a chick
  settles on average on each food, and how food affects forgetting and mistakes. That a chick takes
  its syllables in about its tutors' order, and not the same one over and over.
- **Lessons.** That the page plays the lesson that was worked out, though it's proved that the bird
  keeps that song. That the page remembers the aviary that a lesson began with, what stays locked
  meanwhile, and that a hurry goes on through your changes. That a muted lesson raises the same
  brood.
- **Saving.** That a tab first takes in what another has saved, makes the change that was asked for,
  writes it to the right place, and records it as saved just if that worked. All that the page does
  in a browser that's full or blocks storage, and with two tabs at once. That it refuses a damaged
  save, and opens those of earlier releases. That the song you're composing outlasts a reload, and
  isn't replaced unasked.
- **The shelf.** That what you do in one school leaves the others' saves alone, and that a new
  school which is refused changes nothing. Which names count as taken, and that every other school's
  name is checked.
- **What's shown.** All that the page draws, including where a thread in the songlines leads, the
  figures, the dialects, the field notes, and a comparison's lines and which bird is lit in it.
- **The controls.** Which bird is selected, the focus, interrupted drags, swipes over the composer,
  a phone's screen, a trail in a short window, and that no message covers Mute. That tracing leaves
  the aviary as it was.
- **Sound.** The synthesizer's pitch and loudness, the WAV file, that sound reaches the speakers,
  and all the rules under "Sound" below.

## The rules in detail

### Composing

- A song has up to eight chirps, slides, whistles and trills. Drag one up or down to tune it.
- You're asked before a ready-made song replaces your own.
- A finger tunes a syllable if it comes down on that card within 22 pixels above or below the
  drawing's middle. A sideways drag on the slider sets the length, and the handle reorders. Any
  other swipe up or down scrolls the page. A tap on either slider sets it, as a click does.

### Learning a song

- The two trees are out of each other's earshot, so each can grow its own dialect.
- A chick that's short of stamina settles flat, so a song can sink until all of it is on C5.
- Drift compares the newest grown generation's average pitch with Old Bramble's.
- Birds share a *dialect* if a chain of similar songs joins them. Two songs are similar if over
  three fifths of their syllables match in order, in shape and to within two semitones.

Proved:

- Each borrowed syllable comes from an elder that was in the aviary, within earshot and not hushed
  when the chick's lesson began, or when a hurry raised it. The chick remembers exactly that sound.
  It settles within three semitones and 60 ms of it, in that shape or in the one that it babbled.
- No tutor gives a chick more syllables than a clearer one does. If a tutor gives any, then one
  that's over 12 percentage points clearer gives at least one more, one that's over 24 clearer two
  more, and so on. So beside a tutor that's 90% clear, one at 5% gives nothing.
- A nearer tutor is never less clear. One within half of earshot is at least 75% clear, and one in
  the outer tenth of earshot is under 20%.
- A chick that hears anyone borrows something, and invents one syllable at most.
- A chick works up to each note from below. It babbles below the note, and on husks it settles below
  it too, except that no finch sings below C5. On grubs it settles within a semitone. A grown bird's
  record has the food that it was raised on.
- Opening or renaming a school, raising or resizing a brood, and moving, feeding or hushing a bird,
  all leave every grown bird's song exactly as it was.

### Keeping the aviary

Drag any bird to move it, or select it and pick a perch. A *lesson* raises one brood in stages, and
a *hurry* raises ten, one after another.

Proved:

- Moving, feeding or hushing a bird does just that, and changes no other bird, except one that it
  trades perches with.
- The elders are the birds of the last two generations, so each flies off after two broods. A brood
  has five birds at most.
- When a brood grows up, new chicks hatch on the perches and with the food that you last chose. An
  elder who stays is as you left it, and isn't moved or woken.
- No two birds share a perch, and there's always one for a new bird.
- Raising a brood, going back to a generation, and moving, feeding, hushing, adding or removing a
  bird, never panic.

### Tending the birds while they sing

- During a lesson or a hurry you can move any bird, hush or wake an elder, and change a chick's
  food. A change shows and is saved at once. The brood's size, branching, tracing and other songs
  stay locked.
- In a lesson, a change counts from the next brood, and each chick keeps the song that you hear it
  settle on. In a hurry, the bird that's singing has already grown up, so a change counts for the
  chicks on show.
- A lesson that's cut short by a reload leaves the chicks as they were. So to change this brood,
  reload and raise it again.
- A bird that you're holding goes back to its perch when a brood grows up.
- When a lesson ends, the focus goes to "Raise the brood", unless it's on a bird or on a control
  that tends one.

Proved:

- Tending the birds doesn't change a lesson's brood, and the lesson's end undoes no change. The
  brood and its records, and the aviary that a branch goes back to, come from the perches, hushing
  and food that the lesson began with.
- If nothing was changed, the whole aviary is as raising the brood at once would have left it.

### Which bird is selected

- Changing school, or a reload, selects the first bird of the newest grown generation.
- Each brood's first bird is selected as it grows up, unless you've selected a bird since the lesson
  or hurry began. Moving or hushing one, or going to its perch or Hush, counts as selecting it.
  Yours stays selected until it flies, and is still selected when the lesson or hurry ends.
- During a lesson or a hurry, selecting a bird gives its perch and Hush, and doesn't make it sing.
  One that has flown can't be selected meanwhile.

### Trails and the songlines

- The songlines show the whole family, and can play a line of tutors or save it as a WAV file. A
  line of more than 16 birds is thinned to 16.
- Picking a syllable puts the focus on its trail's "Back in time". If the focus is in the trail when
  that closes, it goes back to the syllable last picked, or to the bird's card if the place where
  you picked it is no longer on the page.
- A trail never scrolls the page up or down. While it's open, the masthead stays in the window above
  it, and messages begin below its buttons. So in a window 260 pixels high or more, those buttons
  and Mute can be pressed. Where the trail doesn't fit, its drawings shrink, and it scrolls by
  itself.
- The aviary, the songlines, a trail and a chick's tutors scroll sideways where they don't fit, with
  a "more" sign on each side that has more to see.

Proved:

- Following a syllable's sources always ends at an invention, and skips no bird. Your own syllables
  count as invented.
- Each bird that's laid out in the songlines gets a thread for every syllable that it borrowed.

### Sound

- Whatever is played is heard whole and in order. If the page is too busy for a syllable, that one
  and the rest come late, and a lesson or a hurry waits for them.
- A song that's stopped or replaced is silent within 300 ms.
- Mute silences everything within 100 ms, echo included, while the song or lesson goes on in
  pictures. After Unmute, each syllable that hasn't begun is heard once, on time. One that has begun
  stays silent.
- No message lies over Mute at font sizes of 16 and 20.

### The shelf

- The shelf holds up to six schools, and opens from the masthead. Their names differ, ignoring case.
- Changing school stops the sound, closes the trail and the comparison, and cuts a lesson or a hurry
  short.
- "Start over" releases only the school on show, and opens the composer with its first song.
- With six schools, no room in the browser or no storage allowed, a new school or branch is refused
  with that reason, and nothing changes. But on an empty shelf a school always opens, unsaved if
  need be. A shelf with a school that can't be read isn't empty.

Proved:

- A new school or branch is given an empty place, and one is found if there is any. It's named
  "School N", with the lowest free N.
- A name is accepted just if, once trimmed, it has 1 to 30 characters as a reader would count them,
  and isn't taken.

### Branching and comparing

- A branch from the newest generation has the aviary as it is now.
- The shelf gives the school that a branch came from by its present name, or says that it has gone.
- Earlier releases didn't keep past perches. Their save opens as "School 1". A branch from a
  generation whose next brood they raised puts everyone on a free perch, and the page says so. Such
  a branch may raise different birds.
- A comparison belongs to its tab. Opening it closes the trail, and it's closed by a reload or by
  another tab's change to the school on show. Its songs can't be played during a lesson.

Proved:

- Going back to a generation gives the very aviary that raised the next brood, with the same birds,
  perches, hushing, food and luck, whatever has been done since. A brood depends on nothing else, so
  the same choices raise the same birds.
- Where an earlier release didn't keep the perches, a branch has the same birds and luck, the next
  brood's size and food, and no elder hushed.
- A comparison's chart marks the last generation up to which both schools have the same birds, which
  means the same names, songs and sources. Two schools that only began with the same song share
  generation 0, and there's no mark only if their first songs differ.

### Saving, and other tabs

- The schools are kept under the key `finch-song-school`, and the same with `-2` to `-6`. The song
  that you're composing is kept too.
- Tabs share the shelf, which school is on show, and the song. A change to the school on show in one
  cuts short another's lesson, and takes away any question that it was asking.
- What you see of a school is what a reload brings back, or else the page says that it's unsaved.
  The exceptions are under "Known limits".
- A school that can't be saved goes on. A strip at the foot of the window names it while it's on
  show or being compared, and the shelf marks it. Neither can be dismissed, and both go once it's
  saved.
- Releasing a school, in any tab, saves whatever was waiting and now fits. So does any other change
  to a school or to the song, or showing another school. The school on show goes first.
- If another tab saves or releases an unsaved school, or opens one in its place, that wins. Your tab
  shows it, and says that its unsaved changes were dropped, until you dismiss the message.

Proved:

- Only "Start over" erases a school, and only after you've agreed. It erases nothing if the school
  differs from the one that the tab was showing.
- A lesson raises nobody if the aviary differs from the one that the tab was showing.
- The page's other changes to a school all keep every grown bird. A change that's meant for one
  school never changes another that has taken its place.
- After a change, a school counts as unsaved just if it differs from the tab's record of what's
  saved.
- Muting, unmuting, and opening, picking in or playing a comparison write nothing to the browser's
  storage.

### Saves that can't be read

- A save is checked each time that it's read, against the claims on `Songbook` and `Aviary`. It's
  refused if a bird heard a tutor who had flown or hadn't grown up, borrowed from one that it didn't
  hear, sounds unlike its source, or didn't favor the clearer tutors. So is one whose generations
  are out of order or too large, whose elders are the wrong birds, or whose birds share a perch.
- The page says so whichever school is on show, and offers the text as a file. The save keeps its
  place among the six, and is replaced only if you pick it on the shelf and teach a song there. Its
  text is then kept under its key with `.unread` added, or `.unread.2` and so on.
- Past perches are checked when you branch, and count as not kept if they're impossible.

## Known limits

Stet's pages are experimental, and this one has been tried only in Chromium.

On the page:

- A double click on "Stop here" starts another hurry.
- On a phone, a lesson's end can scroll the page to "Raise the brood", and a message can hide the
  birds on the top branches.
- In a light high-contrast mode, "Branch from here" and the Almanac's key are hard to read.
- A very narrow window or a large font can make the page too wide.
- At font size 24, a message can lie over Mute in a window about 320 or 1,000 pixels wide, unless a
  trail is open.
- A hidden tab may miss some syllables.
- Two schools' names may look alike, or blank, through extra or invisible spaces.
- A branch of a branch with guessed perches has the same ones, and doesn't say so.
- A grown bird's babble isn't saved but worked out again, so for a bird that an earlier release
  raised it may differ from what you heard. Its song doesn't.

In saving:

- If two tabs save within a few milliseconds, one's change can be lost, even if it's a new school,
  or two schools can get one name.
- A browser that's killed can lose a minute of saves.
- If a frozen tab misses an edit to the song that's being composed, its own next edit wins, and so
  does one that was waiting for room.
- Once an unreadable save has been replaced, the page never offers its copy again, or frees its
  room. With no room for that copy, the new school opens but stays unsaved, and a reload or "Start
  over" brings back the unreadable one.
- An edit to a save that passes the checks isn't noticed, such as reordering the youngest bird's
  song, or changing what it was fed.

## The code

The Stet code is under `site/src`.

| Where | What's there |
|-|-|
| `rules/` | Plain functions and their claims. Most claims are in `songbook.stet`, and in `aviary.stet` and its parts in `aviary/`. Those on saving are in `progress.stet` and `keeping.stet`. |
| `state/` | The page's vars and actions. A school is changed only by `shelf.change` and `shelf.release`, which hand it to those proved rules. |
| `views/` | The markup, with each view's styles beside it. |
| `app.stet` | The page itself, and the claims about what it may erase or write. |

A rule is tested in one of these places:

| If it's about | Look in |
|-|-|
| one file of `rules/`, or what one view shows and does | the `.tests` file beside it |
| several views at once | `tests/`, which has a file for each subject, such as `selection`, `tending`, `releasing` and `old_saves` |
| tabs that get in each other's way, or a browser with no room | `tests/two_tabs.tests`, `sleeping_tabs.tests` or `full_browser.tests` |
| the whole page, such as whether it fits a phone | `app.tests` |
| the sound that comes out, blocked storage, a slow processor or a large font | the scripts in the project's `test/`, which drive the built page |

What the page tests share is in `tests/helpers/`, and what the scripts share is in `test/support/`.

The page uses Stet's look, icons, dialog, toasts and extra/sortable, whose dragging also carries the
birds. It leaves out a few parts that might seem to fit:

- **tree_view,** because a bird has several tutors, so the songlines aren't a tree.
- **data_table,** because the brood is five cards of controls at most and the shelf six, with
  nothing to sort.
- **tabs** and **menus,** because each school on the shelf has its own buttons and a form, and the
  generation to compare is a plain select.
- **zoomable,** because a drag already moves a bird. The pictures scroll on a small screen.
- **storage.slot,** because after a failed save it stopped following other tabs, and saved no more.
- **tooltips** and **shortcuts,** because SVG's own titles and one Escape handler are all it needs.
