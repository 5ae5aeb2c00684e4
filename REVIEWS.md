# Reviews

## 2027-01-08, at e16646f

I drove the built page in Chromium by mouse, touch and keyboard.

- **Random use:** 19 sessions of 220 steps, with lessons, hurries, drags, branches and reloads. After
  each step a separate checker compared the saves with the page, and with the rules on earshot,
  sources, favored tutors, food, perches and grown songs. Nothing broke them, and nothing panicked.
- **Size:** 50 to 1,000 generations of five chicks, which nearly fills the browser. A load took
  under a second. No syllable was dropped from a hurry, a lesson's Settle or a trail's first 8 s.
- **By hand:** double clicks, a held bird or an open perch list as a brood grows up, a lesson that
  ends under the shelf, odd names, edited and cut saves, a full browser, two tabs, and Mute under
  messages at widths from 280 to 1,380.

### Bugs

**1. After one failed save and a change in another tab, a tab stops saving that school, though
there's room. Even a new school in its place is lost.**

1. In tab A, teach a song, hurry twice, branch from generation 20, and show School 1.
2. Fill the browser's storage, and raise a brood. The page says that it couldn't be saved.
3. Open tab B. In A, make room by releasing School 2, show School 1, and dismiss the notice.
4. In B, press Hush, and close B.
5. In A, hurry to generation 31.
6. In A, start over, teach Waterfall, and hurry to generation 10. Reload.

*Right:* README.md says that tabs share the shelf, and that a school goes unsaved only without room,
and says so. So step 5 should be saved, as it is if there's no tab B, or the page should say why
not. After step 6 there should be the Waterfall school, or a refusal.

*Seen:* nothing in steps 5 and 6 is saved, and no message shows. The reload brings back the released
school at generation 20, and the Waterfall school is gone. If the notice isn't dismissed in step 3,
it stays up, and the same is lost. The page's own schools can fill the storage, with the same result:
I used four branches of a five-chick school of 200 generations, and hurried that to 330.

**2. A large save that can't be read can't be replaced, and the school that's opened there is lost.**

Cut the last five characters off a save of 1,000 generations (4.7 MB), reload, and teach a song. A
save of 50 generations does the same if only 20 KB are free.

*Right:* by README.md, either the school opens and the old text is kept under `.unread`, or there's
no room, and the school "is refused and nothing changes".

*Seen:* the school opens, and the page says that changes couldn't be saved. There's no `.unread`,
and a reload loses the school and shows the unreadable one again. "Start over" doesn't free the
place either.

### For the owner to decide

- **Making room doesn't save what was waiting.** With a full browser, hurry School 1 from generation
  20 to 30, release School 2, show School 1 and reload: it's at 20. Only a further change would have
  saved it. The notice stays up, but once it's dismissed, later broods of that school go unsaved
  without a word.
- **A double click on "Stop here" starts another hurry,** which raises a brood at once and runs on.
  Only a branch gets the earlier generation back.
- **On a phone, a lesson's end can scroll the aviary away while you're tending it.** At 390 wide,
  tap an empty perch during a lesson. As it ends, the page moves over 1,000 pixels to "Raise the
  brood", as it does if you touch nothing. After a tap on a bird it stays put.
- **A toast on a phone hides most of the birds on the top branches** while it shows.
- **Food that's changed during a lesson shows on the chick, but goes to its successor.** That's
  deliberate, and the page says so.
- **Two tabs that save at the same moment lose a change,** as README.md warns: 6 times in 10.
- **A save whose youngest bird's song has been reordered opens without a word,** as README.md warns.
- **Two names can look alike, or blank.** "School 1" with a second or a no-break space is accepted
  beside "School 1", and so is a name that's one zero-width space.

README.md also warns of a frozen tab's song and a killed browser. I tried each once, and lost nothing.

## 2027-01-08, a second look, at 1da492a

The code is as it was at e16646f, so the two bugs above still stand. I drove the built page in
Chromium, and looked where that review didn't. Phones and slow processors were emulated.

- **What's drawn and saved as sound:** 12 random schools of 12 to 30 generations, from first songs
  of one to eight syllables, with extreme pitches and lengths. A separate model agreed with the
  threads on every page of the songlines, 104 trails, 12 WAV files, and the drift, syllables left
  and dialects of 156 compared generations.
- **The composer:** reordering by mouse and keyboard, another tab's edit during a drag, and a browser
  that allows no storage.
- **Interruptions:** two fingers on two birds, a right-button drag, a held Enter, leaving a lesson
  and coming Back, another tab's rename during a lesson, and comparing during a hurry.
- **Saves:** both earlier releases' saves, raised, branched and compared, and a place that became
  unreadable twice.
- **Other devices:** short windows, larger fonts, dark and high-contrast modes, and a slow processor.

I found no lost data, wrong figure or panic.

### Bugs

**1. On a slow device, a hurry leaves syllables out of the songs that it plays.**

Teach Morning greeting, and hurry to generation 30. At 390 by 700, slow the processor four times in
DevTools, and hurry again. Count the syllables that are sent to the speaker.

*Right:* each brood's first bird sings its whole song. SPEC.md has you listen for mistakes, and a
syllable that the page skips sounds like one that the bird forgot.

*Seen:* 51 of 55 were played. Four of the ten birds lost their third syllable, and nothing said so.
From generation 100 it was 40 of 48, in seven of the ten songs. The saved songs are whole. Nothing
was lost in a new school's first hurry, at half speed from generation 30, or at full speed from 600.

**2. In a short window, a trail hides its own buttons, and scrolls the page by itself.**

Raise ten broods, and turn a small phone on its side.

- At 568 by 260, pick a syllable of generation 10 in the songlines. It's the same at 667 by 331 with
  the browser's font size at 20, and at 546 by 263, which is a laptop zoomed to 250%.
- At 667 by 300, pick a syllable on the bird's card.

*Right:* the trail can be replayed and closed by touch, and the page stays where it was. README.md
says that the masthead stays in the window above the trail, so Mute can be pressed.

*Seen:* in the first case the trail fills the window, with "Close", "Back in time" and "From the
source" wholly behind the masthead. They come out only at the very end of the page, and there Mute
has left the window. In the second, the page creeps down as the trail plays, and stays there after
"Close": by 200 pixels in the first five seconds, and by 625 for a trail of 25 birds. An upright
phone has neither fault.

**3. With the browser's font size at "Very large" (24), a message covers Mute.**

At 1,024 by 700, branch five times, and rename School 6 "Husks only, with Pip hushed". Branch again,
and scroll to the top.

*Right:* the ticket says "Keep Mute clear of every message", and README.md that none lies over it.

*Seen:* the refusal hides all of Mute, a click there doesn't mute, and it's still covered 20 seconds
later. That holds from 981 to 1,100 wide. With the name "School 6", part of Mute is covered from 981
to 1,050, and at 320. Font sizes 16 and 20 are fine.

### For the owner to decide

- **On a phone, a swipe that's meant to scroll the composer retunes the song.** One that began on
  the second syllable took it from C7 to A7, and didn't scroll. The change is saved, with no undo.
- **The copy of an unreadable save is kept for good, out of reach.** Once a new school has its
  place, the page no longer offers the file, and "Start over" doesn't free its room. A second one
  goes under `.unread.2`.
- **A branch of a branch loses the warning about guessed perches.** Open an earlier release's save,
  and branch from generation 0 twice. School 3 has School 2's guessed perches, but only School 2
  says so.
- **In a light high-contrast mode, "Branch from here" is almost invisible,** and the Almanac's key
  shows all three foods in black.
