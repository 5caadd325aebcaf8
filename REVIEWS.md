# Reviews

## 2027-01-09, at 118fa21

One bug, in the eulogy's words. None was found in the rules or in saving.

### What was tried

All of it was on the built page, in Chromium.

- 300 random whole lives, with 446 big days and 1,504 seasons at home, against a separate tally of
  README.md's rules. The askers, conflicts, warnings, news, cards, lanterns and eulogies all agreed.
- 30 lives saved by the builds from before big days and before going home. Each kept its past.
- Storage that's blocked, full and then freed, or cut short. A tab left open on the last build, and
  a rollback.
- Reloads, double taps, a held Enter, odd names, and 20 copied eulogies. On some phones "Leave"
  opens right under "Live another life", but a second tap within half a second is ignored.
- Every screen of one life at seven sizes, from 320 to 1920 wide. Nothing overflowed, and no button
  was covered.
- A reading of every scene, plan and big day.

### Bug: a tribute can deny a big day that the same eulogy has just told

**Input.** Break a vow on a stake's big day, and then keep it until that stake is made anew. For a
life that does so, run this in the page's console and reload:

```js
const steps = "0:0 0:0 0:1 0:1 2:1 1 4:1 1:0 0:1 0 0:1 2:1 0 0:1 0:0 1".split(" ").flatMap(day => {
  const [way, door] = day.split(":").map(Number).reverse()
  return [...(door === undefined ? [] : [{ visit: door }]), { choose: way }, "go_on"]
})
const vows = [{ deed: "lie" }, { deed: "hurry" }, { deed: "shout" }]
localStorage.life = JSON.stringify({ game: { name: "Thu", vows, seed: 0, steps: ["start_asking", ...steps] } })
```

**What it did.** Under "I never tell a lie", the eulogy says "In your second spring, you told
Mr. Quang that his hands had gone and took home the tall clock". A few lines on, Mr. Quang says
"Every month I asked, and every month you said not yet."

**The right answer.** A eulogy that doesn't contradict itself about what you did. He's due a
tribute, since his stake stands again, but this one says that the lie was never told. The limits in
README.md allow for a plan's upset being told this way, and not for a tribute. Rule 14 bears on any
fix, since finished lives already have these words.

A milder one came up in the random lives. "You sold one glance for three years' rent", which showed
everyone the clock with the gold, is followed by "I have forgotten which clock it was. You have
taken it with you".

### For the owner to decide

These are known or look deliberate, but could hurt a player.

1. **A conflict has no way home,** though the ticket excepts only the flood. This is README.md's
   open question. In three seasons of most lives, you have to break a vow with no door to choose
   and no way to turn round.
2. **A life that can't be read is replaced without a word.** After a rollback, a life that has gone
   home opens on the builder, as if there had never been one. So does a save that's cut short.
   Swearing then takes its place with no question, and the newer build doesn't bring it back. Its
   text is kept in the browser under `life.unread`, which the page never mentions.
3. **A tribute can quote a big day that you never went to.** In the life above, "Bi stopped asking
   about her big question" is followed by her "You said it wasn't because of me", which is what you
   say on that day. You asked that someone who stops asking still gives a tribute, but the words
   were written before there were big days.
