# The Finch Song School

Compose a song for one old finch, choose which elders each chick can hear, and listen as the song
drifts, splits and gathers mistakes over the generations. The page synthesizes all its own sound.

It's written in Stet, whose pages are experimental, and has been tried only in Chromium.

    stet run --watch    # serves the page, and prints its address
    stet prove --thorough && stet test --thorough --scripts

## How to use it

1. **Compose** up to eight chirps, slides, whistles and trills. Drag one up or down to tune it, and
   then teach the song to Old Bramble. You're asked before a ready-made song replaces your own.
2. **Perch and feed the chicks.** Drag any bird, or select it and pick a perch. The nearer a tutor,
   the more clearly it's heard, and a hushed one isn't heard at all. The two trees are out of each
   other's earshot, so each can grow its own dialect.
3. **Raise the brood,** and hear it listen, babble, practice and settle, or hurry through ten
   generations. A chick works up to each note from below, so one that's short of stamina settles
   flat, and a song can sink until all of it is on C5. New chicks hatch on the same perches with the
   same food, and an elder flies off after two broods.
4. **Pick any syllable** to play it back through every bird that passed it on. The songlines show
   the whole family, and can play a line of tutors or save it as a WAV file. A line of more than 16
   birds is thinned to 16.
5. **Ask "what if?"** Branch from any generation in the songlines, change one thing, and compare the
   two schools from the shelf.

In the composer, a finger tunes a syllable if it comes down on that card within 22 pixels above or
below the drawing's middle. A sideways drag on the slider sets the length, and the handle reorders.
Any other swipe up or down scrolls the page. A tap on either slider sets it, as a click does.

Whatever is played is heard whole and in order. If the page is too busy for a syllable, that one and
the rest come late, and a lesson or a hurry waits for them. A hidden tab may still miss some.

*Mute* silences everything within 100 ms, echo included, while the song or lesson goes on in
pictures. After Unmute, each syllable that hasn't begun is heard once, on time. One that has begun
stays silent. No message lies over Mute at font sizes of 16 and 20. At 24, one can, in a window
about 320 or 1,000 pixels wide, unless a trail is open.

Picking a syllable puts the focus on its trail's "Back in time". If the focus is in the trail when
that closes, it goes back to the syllable last picked, or to the bird's card if the place where you
picked it is no longer on the page. A trail never scrolls the page up or down. While it's open, the
masthead stays in the window above it, and messages begin below its buttons. So in a window 260
pixels high or more, those buttons and Mute can be pressed. Where the trail doesn't fit, its
drawings shrink, and it scrolls by itself.

The aviary, the songlines, a trail and a chick's tutors scroll sideways where they don't fit, with a
"more" sign on each side that has more to see.

*Drift* compares the newest grown generation's average pitch with Old Bramble's. Birds share a
*dialect* if a chain of similar songs joins them, where two songs are similar if over three fifths
of their syllables match in order, in shape and to within two semitones.

The schools are kept in the browser, and so is the song that you're composing. A lesson that's cut
short by a reload leaves the chicks as they were. A grown bird's babble isn't saved but worked out
again, so for a bird that an earlier release raised it may differ from what you heard. Its song
doesn't.

Tabs share the shelf, which school is on show, and the song. A change to the school on show in one
cuts short another's lesson, and takes away any question that it was asking.

### Tending the birds while they sing

During a lesson or a hurry you can move any bird, hush or wake an elder, and change a chick's food.
A change shows and is saved at once. The brood's size, branching, tracing and other songs stay
locked.

- **A lesson goes on as it began, so a change counts from the next brood.** The chicks have already
  memorized their tutors, and each keeps the song that you hear it settle on. Its record has the
  food and tutors that it began with. To change this brood, reload and raise it again. In a hurry,
  the bird that's singing has already grown up, so a change counts for the chicks on show.
- When a brood grows up, new chicks hatch on the perches and with the food that you last chose, and
  an elder who stays is as you left it. A bird that you're holding goes back to its perch.
- Selecting a bird gives its perch and Hush, and doesn't make it sing. One that has flown can't be
  selected meanwhile.
- Each brood's first bird is selected as it grows up, unless you've selected a bird since the lesson
  or hurry began. Moving or hushing one, or going to its perch or Hush, counts as selecting it.
  Yours stays selected until it flies, and is still selected when the lesson or hurry ends.
- When a lesson ends, the focus goes to "Raise the brood", unless it's on a bird or on a control
  that tends one.

### The shelf

The shelf holds up to six schools, and opens from the masthead.

- A new school is named "School N", with the lowest free N. Names are trimmed, have 1 to 30
  characters as a reader would count them, and differ, ignoring case. Two may still look alike, or
  blank, through extra or invisible spaces.
- Changing school stops the sound, closes the trail and the comparison, and cuts a lesson or a hurry
  short. That, and a reload, select the first bird of the newest grown generation.
- "Start over" releases only the school on show, and opens the composer with its first song.
- With six schools, no room in the browser or no storage allowed, a new school or branch is refused
  with that reason, and nothing changes. But on an empty shelf a school always opens, unsaved if
  need be. A shelf with a school that can't be read isn't empty.
- A school that can't be read keeps its place among the six, and its notice shows whichever school
  is on show. It's replaced only if you pick it on the shelf and teach a song there.

### Unsaved changes

What you see of a school is what a reload brings back, or else the page says that it's unsaved. The
exceptions are simultaneous saves and killed browsers, under "Where the proofs stop".

- A school that can't be saved goes on. A strip at the foot of the window names it while it's on
  show or being compared, and the shelf marks it. Neither can be dismissed, and both go once it's
  saved.
- Releasing a school, in any tab, saves whatever was waiting and now fits. So does any other change
  to a school or to the song, or showing another school. The school on show goes first.
- If another tab saves or releases that school meanwhile, or opens one in its place, that wins. Your
  tab shows it, and says that its unsaved changes were dropped, until you dismiss the message.

### Branching

A branch has the birds up to its generation, the same luck, and the aviary as it was when the next
brood was raised, which is as its lesson began. From the newest generation, that's the aviary as it
is now. The shelf gives the school that it came from by its present name, or says that this has
gone.

**Earlier releases didn't keep past perches.** Their save opens as "School 1". A branch from a
generation whose next brood they raised gets that brood's size and food, with the elders awake and
everyone on a free perch, and the page says so. Such a branch may raise different birds. A branch
of that branch has the same guessed perches, and doesn't say so.

### Comparing

The chart marks the last generation up to which both schools have the same birds, which means the
same names, songs and sources. Two schools that only began with the same song share generation 0.
A comparison belongs to its tab. Opening it closes the trail, and it's closed by a reload or by
another tab's change to the school on show. Its songs can't be played during a lesson.

## The rules, and what's proved

These are proved of every school, branches included, mostly in `songbook.stet` and `aviary.stet`.

Learning a song:

- **A chick borrows only syllables that it heard while young.** Each comes from an elder that was in
  the aviary, within earshot and not hushed when the chick's lesson began, or when a hurry raised
  it. The chick remembers exactly that sound. It settles within three semitones and 60 ms of it, in
  that shape or in the one that it babbled.
- **It favors the tutors that it heard most clearly.** No tutor gives it more syllables than a
  clearer one does. If a tutor gives any, then one that's over 12 percentage points clearer gives at
  least one more, one that's over 24 clearer two more, and so on. So beside a tutor that's 90%
  clear, one at 5% gives nothing.
- A nearer tutor is never less clear. One within half of earshot is at least 75% clear, and one in
  the outer tenth of earshot is under 20%.
- A chick that hears anyone borrows something, and invents one syllable at most.
- **A chick works up to each note from below.** It babbles below the note, and on husks it settles
  below it too, except that no finch sings below C5. On grubs it settles within a semitone. A grown
  bird's record has the food that it was raised on.
- **Each syllable has one recorded source, or is marked as invented.** Following the sources always
  ends at an invention, and skips no bird. Your own syllables count as invented. Each bird that's
  laid out in the songlines gets a thread for every syllable that it borrowed.
- **Once a bird matures, its syllable order never changes.** Opening or renaming a school, raising
  or resizing a brood, and moving, feeding or hushing a bird, all leave every grown bird's song
  exactly as it was.

Keeping the aviary:

- Moving, feeding or hushing a bird does just that, and changes no other bird, except one that it
  trades perches with.
- **Tending the birds doesn't change a lesson's brood, and the lesson's end undoes no change.** The
  brood, and the aviary that a branch goes back to, come from the perches, hushing and food that the
  lesson began with. Afterwards the new chicks have the perches and food last chosen, and each elder
  who stays is as it was left. If nothing was changed, the whole aviary is as raising the brood at
  once would have left it.
- The elders are the birds of the last two generations, and a brood has five birds at most. Raising
  one doesn't move or wake an elder who stays.
- No two birds share a perch, and there's always one for a new bird.
- Raising a brood, going back to a generation, and moving, feeding, hushing, adding or removing a
  bird, never panic.

The shelf:

- **A branch is the aviary as it was.** Going back to a generation gives the very aviary that raised
  the next brood, with the same birds, perches, hushing, food and luck, whatever has been done
  since. A brood depends on nothing else, so the same choices raise the same birds. Where an earlier
  release didn't keep the perches, a branch has the same birds and luck, the next brood's size and
  food, and no elder hushed.
- The generation that a comparison marks is the last up to which both schools have the same birds.
  There's none only if their first songs differ.
- A name is accepted just if, once trimmed, it has 1 to 30 characters and isn't taken. A new
  school's name has the lowest free number.
- A new school or branch is given an empty place, and one is found if there is any.

Saving:

- Only "Start over" erases a school, and only after you've agreed. It erases nothing if the school
  differs from the one that the tab was showing.
- A lesson raises nobody if the aviary differs from the one that the tab was showing.
- The page's other changes to a school all keep every grown bird. A change that's meant for one
  school never changes another that has taken its place.
- After a change, a school counts as unsaved just if it differs from the tab's record of what's
  saved.
- Muting, unmuting, and opening, picking in or playing a comparison write nothing to the browser's
  storage.

Where the proofs stop:

- They're about the rules' values, and not what the page draws or plays, or which change a button
  asks for.
- **They don't say that a change reaches the browser's storage.** They're about the tab's own copy
  of a school, in `keeping.stet`. That the tab first takes in what another has saved, writes the
  copy to the right place, and updates its record of what's saved just if that worked, is only
  tested.
- `shelf.save` and `shelf.erase` hand that copy to a proved function, `advance` or `release` in
  `progress.stet`. That `advance` makes the change it's given is only tested.
- They say nothing of what else writes to the browser's storage. If two tabs save within a few
  milliseconds, one's change can be lost, even if it's a new school, or two can get one name. If a
  frozen tab misses an edit to the song that's being composed, its own next edit wins, and so does
  one that was waiting for room. A browser that's killed can lose a minute of saves.

**A save is checked each time that it's read,** against the claims on `Songbook` and `Aviary`. It's
refused if a bird heard a tutor who had flown or hadn't grown up, borrowed from one that it didn't
hear, sounds unlike its source, or didn't favor the clearer tutors. So is one whose generations are
out of order or too large, whose elders are the wrong birds, or whose birds share a perch. The page
then says so, and offers the text as a file. When you open a new school in its place, that text is
kept under its key with `.unread` added, or `.unread.2` and so on. The page never offers it again,
or frees its room. With no room for that copy, the new school opens but stays unsaved, and a reload
or "Start over" brings back the unreadable one. The keys are `finch-song-school`, and the same with
`-2` to `-6`. An edit that passes those checks isn't noticed, such as reordering the youngest bird's
song, or changing what it was fed. Past perches are checked when you branch, and count as not kept
if they're impossible.

These are only tested:

- How far apart two perches are, which earshot and clarity go by.
- Which names count as taken: that case is ignored, and that every other school's name is checked.
- That a thread in the songlines leads to the right syllable.
- How flat a chick settles on average on each food, and how food affects forgetting and mistakes.
- That a chick takes its syllables in about its tutors' order, and not the same one over and over.
- That the page plays the lesson that was worked out. It's proved that the bird keeps that song.
- That the page remembers the aviary that a lesson began with, what stays locked meanwhile, which
  bird is selected, and that a hurry goes on through your changes.
- That a muted lesson raises the same brood, and that tracing leaves the aviary as it was.
- That the page refuses such saves, and still opens those of the first release and the last.
- That what you do in one school leaves the others' saves alone, and that a new school which is
  refused changes nothing.
- That a first school opens in a browser that's full or blocks storage.
- That the page marks an unsaved school, saves it once there's room, and gives way to another tab.
- That a trail's buttons can be pressed in a short window, and that it doesn't move the page.
- A comparison's lines and figures, and which bird is lit.
- That the song you're composing outlasts a reload, and isn't replaced unasked.
- The synthesizer's pitch and loudness, the WAV file, the figures, the dialects and the field notes.
- What the page draws and plays, and its controls, including the focus, interrupted drags, swipes
  over the composer, two tabs at once, a phone's screen, and that no message covers Mute.
- That sound reaches the speakers, that a song which is stopped or replaced is silent within 300 ms,
  that a busy page leaves out no syllable, and what's heard after Mute and Unmute.

## The code

Under `site/src`, `rules/` has plain functions and their claims, `state/` has the page's vars and
actions, and `views/` has the markup, with each view's styles and tests beside it. Those tests see
only what's sent to the speaker, so `test/sound.py` records what comes out of the built page. The
other scripts there block storage, slow the processor and enlarge the font, which those tests can't.
They need Python 3.10 and Chromium.

The page uses Stet's look, icons, dialog, toasts and extra/sortable, whose dragging also carries the
birds. It leaves out a few parts that might seem to fit:

- **tree_view,** because a bird has several tutors, so the songlines aren't a tree.
- **data_table,** because the brood is five cards of controls at most and the shelf six, with
  nothing to sort.
- **tabs** and **menus,** because each school on the shelf has its own buttons and a form, and the
  generation to compare is a plain select.
- **zoomable,** because a drag already moves a bird. The pictures scroll on a small screen.
- **storage.slot,** because after a failed save it stopped following other tabs, and saved no more.
- **tooltips** and **shortcuts,** because SVG's own titles and one Escape handler are all it needs.
