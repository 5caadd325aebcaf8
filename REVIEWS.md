# Reviews

## 2027-01-09, at 118fa21

One bug, in the eulogy's words. None was found in the rules or in saving.

### What was tried

All of it was on the built page, in Chromium.

- 300 random whole lives, with 446 big days and 1,504 seasons at home, against a separate tally of
  README.md's rules. The askers, conflicts, warnings, news, cards, lanterns and eulogies all agreed.
- 30 lives saved by the builds from before big days and before going home. Each kept its past.
- Storage that's blocked, full and then freed, or cut short. A tab left open on the last build, and
  a rollback.
- Reloads, double taps, a held Enter, odd names, and 20 copied eulogies. On some phones "Leave"
  opens right under "Live another life", but a second tap within half a second is ignored.
- Every screen of one life at seven sizes, from 320 to 1920 wide. Nothing overflowed, and no button
  was covered.
- A reading of every scene, plan and big day.

### Bug: a tribute can deny a big day that the same eulogy has just told

**Input.** Break a vow on a stake's big day, and then keep it until that stake is made anew. For a
life that does so, run this in the page's console and reload:

```js
const steps = "0:0 0:0 0:1 0:1 2:1 1 4:1 1:0 0:1 0 0:1 2:1 0 0:1 0:0 1".split(" ").flatMap(day => {
  const [way, door] = day.split(":").map(Number).reverse()
  return [...(door === undefined ? [] : [{ visit: door }]), { choose: way }, "go_on"]
})
const vows = [{ deed: "lie" }, { deed: "hurry" }, { deed: "shout" }]
localStorage.life = JSON.stringify({ game: { name: "Thu", vows, seed: 0, steps: ["start_asking", ...steps] } })
```

**What it did.** Under "I never tell a lie", the eulogy says "In your second spring, you told
Mr. Quang that his hands had gone and took home the tall clock". A few lines on, Mr. Quang says
"Every month I asked, and every month you said not yet."

**The right answer.** A eulogy that doesn't contradict itself about what you did. He's due a
tribute, since his stake stands again, but this one says that the lie was never told. The limits in
README.md allow for a plan's upset being told this way, and not for a tribute. Rule 14 bears on any
fix, since finished lives already have these words.

A milder one came up in the random lives. "You sold one glance for three years' rent", which showed
everyone the clock with the gold, is followed by "I have forgotten which clock it was. You have
taken it with you".

### For the owner to decide

These are known or look deliberate, but could hurt a player.

1. **A conflict has no way home,** though the ticket excepts only the flood. This is README.md's
   open question. In three seasons of most lives, you have to break a vow with no door to choose
   and no way to turn round.
2. **A life that can't be read is replaced without a word.** After a rollback, a life that has gone
   home opens on the builder, as if there had never been one. So does a save that's cut short.
   Swearing then takes its place with no question, and the newer build doesn't bring it back. Its
   text is kept in the browser under `life.unread`, which the page never mentions.
3. **A tribute can quote a big day that you never went to.** In the life above, "Bi stopped asking
   about her big question" is followed by her "You said it wasn't because of me", which is what you
   say on that day. You asked that someone who stops asking still gives a tribute, but the words
   were written before there were big days.

## 2027-01-09, a second look, at 2d9fd58

Two small bugs, both in what's drawn. None was found in the rules. The program hasn't changed since
the review above, so all that it found still stands.

### What was tried

This went where the first review didn't, on the built page in headless Chromium 156. Phones and
contrast themes were emulated.

- The picture as it's painted, moving and paused, and 300 clicks on its bubbles in 25 lives. Each
  bubble led to its own door.
- Three whole lives by keyboard alone, and tooltips by mouse and by touch.
- Dark mode, contrast themes, text at twice the size, a printed eulogy, and the list of plans on a
  phone 320 wide.
- Back, after a second window had moved on, and a list of plans left open while that window left
  the lane. A double click on "Leave" at 18 sizes, and copying the eulogy over plain HTTP.
- A killed browser, three idle minutes (no leak), and a processor six times slower (0.2 seconds for
  the last choice of a life).
- A reading of the scenes against each other.

To see what follows, run this in the page's console and reload. It opens on the doors of your
second spring.

```js
const [days, seed] = ["0:0 0:0 0:1 0:1 2:1 1", 0]
const steps = days.split(" ").flatMap(day => {
  const [way, door] = day.split(":").map(Number).reverse()
  return [...(door === undefined ? [] : [{ visit: door }]), { choose: way }, "go_on"]
})
const vows = [{ deed: "lie" }, { deed: "hurry" }, { deed: "shout" }]
localStorage.life = JSON.stringify({ game: { name: "Thu", vows, seed, steps: ["start_asking", ...steps] } })
```

### Bug 1: while the street moves, a habit's lantern is as big as a stake's

**Input.** Any life with a standing habit, such as the one above. Look at the top cord, and then
press "Pause the street" and "Play the street".

**What it did.** All ten lanterns are the same size, so Duc and Dr. Hanh, who have only habits,
seem to have hung stakes. On a pause the six habits snap down to their small size, and on play they
swell again. The street moves by default, so most players would never see a small lit lantern.

**The right answer.** Six small lanterns and four large ones, moving or not. The page's own styles
ask for that, and size is how the picture tells steering around a vow from depending on it. Pausing
shouldn't change what it says.

It may be Chromium's fault, and no other browser was tried. It shows only in the pixels of a
running page. The lanterns' bounding boxes are small throughout, and `tab.screenshot` draws them
small, so neither would catch it.

### Bug 2: in a contrast theme, the bar of seasons disappears

**Input.** The life above, with a contrast theme such as Windows has, light or dark. In Chromium's
tools, emulate `forced-colors: active`.

**What it did.** All sixteen places are blank, with their five dots and one cross. Only the ring
round the present season is left, alone in the masthead. The rest of the screen reads well.

**The right answer.** A bar that can still be seen, with a cross that can be told from a dot.
Nothing else shows how many seasons are left, and those who need such a theme lose it altogether.

### For the owner to decide

1. **Clicking a neighbor who's asking can pass them over.** In the life above, Bi is asking for the
   last time. Click Bi herself, and not her gold bubble, and you're in "The photograph", the usual
   door at her house. Nothing named that door first, and there's no way back. Even if you go home,
   the news says that she has stopped asking.
2. **A scene can deny what you did the season before.** Begin the snippet with
   `["1:0 0:1 0:1 3:1", 39]`. You've just lied for a voyage round the world by ship, and seen
   Valparaíso. Take "The bus to the sea", and it opens "You have never seen the sea". README.md's
   limits allow for a plan's upset doing this, and don't mention scenes.
3. **A browser that's killed forgets the last few moves, without a word.** After four seasons of
   quick play, it was killed 1, 8 and 30 seconds after the last click. Each time it came back five
   clicks earlier. After 75 seconds it lost nothing. That's how Chromium stores things
   (`stet doc PAGES.saving`), but README.md says only that a life is saved as you go.
4. **A finger can't read the labels.** Neither a tap nor a long press shows the tooltip of a season,
   a lantern or a neighbor. So on a phone, the bar never says that you went home (rule 18).
