# Reviews

## 2027-01-08, at e16646f

I drove the built page in Chromium by mouse, touch and keyboard.

- **Random use:** 19 sessions of 220 steps, with lessons, hurries, drags, branches and reloads. After
  each step a separate checker compared the saves with the page, and with the rules on earshot,
  sources, favored tutors, food, perches and grown songs. Nothing broke them, and nothing panicked.
- **Size:** 50 to 1,000 generations of five chicks, which nearly fills the browser. A load took
  under a second. No syllable was dropped from a hurry, a lesson's Settle or a trail's first 8 s.
- **By hand:** double clicks, a held bird or an open perch list as a brood grows up, a lesson that
  ends under the shelf, odd names, edited and cut saves, a full browser, two tabs, and Mute under
  messages at widths from 280 to 1,380.

### Bugs

**1. After one failed save and a change in another tab, a tab stops saving that school, though
there's room. Even a new school in its place is lost.**

1. In tab A, teach a song, hurry twice, branch from generation 20, and show School 1.
2. Fill the browser's storage, and raise a brood. The page says that it couldn't be saved.
3. Open tab B. In A, make room by releasing School 2, show School 1, and dismiss the notice.
4. In B, press Hush, and close B.
5. In A, hurry to generation 31.
6. In A, start over, teach Waterfall, and hurry to generation 10. Reload.

*Right:* README.md says that tabs share the shelf, and that a school goes unsaved only without room,
and says so. So step 5 should be saved, as it is if there's no tab B, or the page should say why
not. After step 6 there should be the Waterfall school, or a refusal.

*Seen:* nothing in steps 5 and 6 is saved, and no message shows. The reload brings back the released
school at generation 20, and the Waterfall school is gone. If the notice isn't dismissed in step 3,
it stays up, and the same is lost. The page's own schools can fill the storage, with the same result:
I used four branches of a five-chick school of 200 generations, and hurried that to 330.

**2. A large save that can't be read can't be replaced, and the school that's opened there is lost.**

Cut the last five characters off a save of 1,000 generations (4.7 MB), reload, and teach a song. A
save of 50 generations does the same if only 20 KB are free.

*Right:* by README.md, either the school opens and the old text is kept under `.unread`, or there's
no room, and the school "is refused and nothing changes".

*Seen:* the school opens, and the page says that changes couldn't be saved. There's no `.unread`,
and a reload loses the school and shows the unreadable one again. "Start over" doesn't free the
place either.

### For the owner to decide

- **Making room doesn't save what was waiting.** With a full browser, hurry School 1 from generation
  20 to 30, release School 2, show School 1 and reload: it's at 20. Only a further change would have
  saved it. The notice stays up, but once it's dismissed, later broods of that school go unsaved
  without a word.
- **A double click on "Stop here" starts another hurry,** which raises a brood at once and runs on.
  Only a branch gets the earlier generation back.
- **On a phone, a lesson's end can scroll the aviary away while you're tending it.** At 390 wide,
  tap an empty perch during a lesson. As it ends, the page moves over 1,000 pixels to "Raise the
  brood", as it does if you touch nothing. After a tap on a bird it stays put.
- **A toast on a phone hides most of the birds on the top branches** while it shows.
- **Food that's changed during a lesson shows on the chick, but goes to its successor.** That's
  deliberate, and the page says so.
- **Two tabs that save at the same moment lose a change,** as README.md warns: 6 times in 10.
- **A save whose youngest bird's song has been reordered opens without a word,** as README.md warns.
- **Two names can look alike, or blank.** "School 1" with a second or a no-break space is accepted
  beside "School 1", and so is a name that's one zero-width space.

README.md also warns of a frozen tab's song and a killed browser. I tried each once, and lost nothing.
