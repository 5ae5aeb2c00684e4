# The Finch Song School

Compose a song for one old finch, choose which elders each chick can hear, and listen as the song
drifts, splits and gathers mistakes over the generations. The page synthesizes all its own sound.

It's written in Stet, whose pages are experimental, and has been tried only in Chromium.

    stet run --watch    # serves the page, and prints its address
    stet prove --thorough && stet test --thorough --scripts

## How to use it

1. **Compose** up to eight chirps, slides, whistles and trills. Drag one up or down to tune it, and
   then teach the song to Old Bramble.
2. **Perch and feed the chicks.** Drag any bird, or select it and pick a perch. The nearer a tutor,
   the more clearly it's heard, and a hushed one isn't heard at all. The two trees are out of each
   other's earshot, so each can grow its own dialect.
3. **Raise the brood,** and hear it listen, babble, practice and settle, or hurry through ten
   generations. A chick works up to each note from below, so one that's short of stamina settles
   flat. New chicks hatch on the same perches with the same food, and an elder flies off after two
   broods.
4. **Pick any syllable** to play it back through every bird that passed it on. The songlines show
   the whole family, and can play a line of tutors or save it as a WAV file. A line of more than 16
   birds is thinned to 16.

*Drift* compares the newest grown generation's average pitch with Old Bramble's. Birds share a
*dialect* if a chain of similar songs joins them, where two songs are similar if over three fifths
of their syllables match in order, in shape and to within two semitones.

The aviary is kept in the browser. A lesson that's cut short by a reload leaves the chicks as they
were.

## The rules, and what's proved

These are proved, mostly in `songbook.stet` and `aviary.stet`:

- **A chick borrows only syllables that it heard while young.** Each borrowed syllable's source is
  in the song of an elder that was in the aviary, within earshot and not hushed when the chick was
  raised.
- **It favors the tutors that it heard most clearly.** No tutor gives it more syllables than a
  clearer one does, and a nearer tutor is never less clear. A chick that hears anyone borrows
  something.
- **Each syllable has one recorded source, or is marked as invented.** Following the sources always
  ends at an invention, and skips no bird. Your own syllables count as invented.
- **Once a bird matures, its syllable order never changes.** Raising or resizing a brood, and
  moving, feeding or hushing a bird, all leave every grown bird's song exactly as it was.
- No two birds share a perch, and "Start over" releases the birds only after you've agreed.

These are only tested:

- That a borrowed syllable sounds like its recorded source, and how food affects pitch, forgetting
  and mistakes.
- That the song heard at the end of a lesson is the one that the bird keeps.
- That a saved aviary is refused if it has been edited to break a rule, and that there's always a
  perch for a new bird.
- The synthesizer's pitch and loudness, the WAV file, the figures, the dialects and the field notes.
- What the page draws and plays, and its controls, including interrupted drags, two tabs at once
  and a phone's screen. Tests check what's sent to the speaker, and not what comes out of it.

## The code

Under `site/src`, `rules/` has plain functions and their claims, `state/` has the page's vars and
actions, and `views/` has the markup, with each view's styles and tests beside it.

The page uses Stet's look, icons, dialog, toasts and extra/sortable, whose dragging also carries the
birds. It leaves out a few parts that might seem to fit:

- **tree_view,** because a bird has several tutors, so the songlines aren't a tree.
- **data_table,** because the brood is five cards of controls at most, with nothing to sort.
- **zoomable,** because a drag already moves a bird. The pictures scroll on a small screen.
- **tooltips** and **shortcuts,** because SVG's own titles and one Escape handler are all it needs.
