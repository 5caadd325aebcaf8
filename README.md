# Three Things I Never Do

This is a short story game about being someone whom others can count on. You move to Tamarind Lane
with three vows, such as "I never hurry". Neighbors who see you keep one begin to steer around it,
and then to depend on it. The story looks for occasions where your vows collide, and your eulogy
tells what rested on each.

## Running it

It's a page of HTML and SVG, written in Stet. Stet's pages are experimental, and this one has only
been tried in Chromium.

    stet run --watch     # serves it at http://127.0.0.1:8080 (needs Node 22.15 or later)
    stet test --scripts  # runs the tests, and the scripts in test/ (needs Chromium)
    stet prove           # proves the claims
    stet release         # writes the site to site/dist

## Playing it

Build three vows from six actions and six circumstances. A life is sixteen seasons. In most of them
you choose whose door to go to, and then what to do there. In the picture, each vow is a cord over
the lane, and each plan that rests on it is a lantern above its maker's house. The cards below list
the plans, and when each neighbor saw the vow kept.

Every life draws its own story, so this example starts a known one. It replaces any saved life, so
open the page in a private window, and run this in the browser's console:

```js
localStorage.life = `{"game":{"name":"Thu","vows":[{"deed":"lie"},{"deed":"hurry"},{"deed":"shout"}],"seed":0}}`
location.reload()
```

Take "The foot", and then "Wait for a pause, and mention it". Duc and Dr. Hanh see you keep "I never
raise my voice", and each hangs a lantern. Press "Go on", and take "The photograph". Shouting now
comes with a warning: "Disturbs 2 plans: Duc's confessions and Dr. Hanh's sleeping babies."

## The rules

### Vows and plans

1. The three vows are about different actions. In the builder, picking another vow's action trades
   the two, and only the action that a list is left on counts.
2. **A neighbor relies on a vow only after seeing it kept.** They have to be there when you could
   have broken it. Outside its circumstance, a vow can be neither kept nor broken. One sighting
   makes a plan that's a *habit*, and a second makes one that's a *stake*.
3. **Breaking a vow disturbs exactly the plans that depended on it at that moment,** even those of
   neighbors who weren't there. Every choice names them beforehand. After a break, everyone starts
   again from nothing, and can make the same plans anew.
4. **A scene is presented as a conflict only when every available action breaks a vow.** Each pair
   of vows collides once, and all three do in the last season's flood. A vow for the morning and one
   for the night never meet, so the builder hints at a loophole, and the flood has a way out.

### Big days

5. Each of the 36 stakes has a scene of its own, its big day. Its maker is there, and it tests that
   vow alone, which you keep at a price or break. **It's offered only while the stake stands, and is
   played once in a life at most,** even if the stake is made anew.
6. A maker asks you to it from the season after the stake is made. Up to two get gold doors, after
   the usual ones: the oldest stake first, then by house from the left, then in the order of your
   vows, and one to a neighbor. Nobody asks in a conflict or the flood. They do where there's only
   one usual door, which you'd otherwise be taken straight through.
7. Everyone who's asking is passed over unless you play their big day, even if you go home from it,
   or break its vow elsewhere. Their next door is the last time of asking, and after a second pass
   they stop. A stake that's made anew has no passes. **Passing someone over disturbs no plan.**
8. **A stake comes good only when you keep its vow on its own big day.** Its lantern becomes a star.
   A break still disturbs it, and the star hangs dark. If it's made anew, it's an ordinary stake.

### Going home

9. Below its choices, a scene has a quieter way, "Turn round and go home", even if it tests no vow.
   The flood doesn't. **A conflict has no way home,** since that would break no vow.
10. Going home takes the season, and has no price. **It neither keeps a vow nor breaks one. It makes
    no plan, disturbs none, and makes none come good.** That scene never comes again, unless it's a
    big day, which hasn't been played. The news has the same words for any scene, and then says who
    has stopped asking. The picture has each neighbor at their own door.

### The eulogy

11. Under each vow, it names every plan that rested on it, and tells its big days in order, kept or
    broken. It then names those who stopped asking, and about what, once each and by house. That
    holds even if the plan fell later, but not if its big day was played in the end. Just before its
    last line, it gives the seasons in which you went home, in order.
12. A neighbor gives a tribute for each stake of theirs that stands at the end. **No tribute denies
    a big day that you played, or quotes one that you didn't,** except as rule 17 requires. If you
    broke the vow that day, each neighbor has one tribute for any vow, which owns that you let them
    down and were trusted again. If you never played it, Duc and Bi have other words for "I never
    tell a lie". Mr. Quang keeps his, since he hears "not yet" every month. So does Mai, whose "You
    said I was good enough" is read as the word that got her the loan, though you say it again on
    her big day.

### The picture

13. Each bubble leads to its own door, and a gold one has a question mark. **A click or tap on a
    neighbor who's asking takes their gold door, and never passes them over,** even while they walk
    home. So does one on the doorway around them. One on anyone else takes the usual door at their
    house, if it has one.
14. A habit's lantern is small and a stake's is large, whether they hang still, sway or tremble. The
    bar of seasons has a cross for each in which you broke a vow, and a dot for each other that
    you've lived. A season at home looks like one in which no vow bound you, but its label says that
    you went home. In a contrast theme the marks take the text's color, and those to come are
    hollow.

### Saved lives

The browser keeps a life under the key `life`, as its name, vows, seed, steps and eulogy's edition.
All the rest is replayed from those.

15. A life is saved as you go, and is the same in every tab. If a tab has missed another's change, its
    next click only catches up.
16. **No saved life is forgotten or replaced without your yes,** and a yes does nothing if another
    life has been saved since the question. If a life can't be read, the builder says so, and
    swearing asks first. Its text stays exactly as it was until you say yes, and is then copied to
    the key `life.unread`, if there's room. With no saved life, there's no notice and no question.
17. **No change may rewrite a saved life's past.** An old life keeps every season that it has lived,
    and a finished one keeps its eulogy word for word, with its old tributes. An unfinished one gets
    the newest tributes, and the way home from the scene that it's in or its next one. If it's from
    before big days, asking starts with the next doors that it shows, and no earlier season is a
    pass.

Adding, reordering or recasting a scene would break rule 17, and so would rewording a eulogy. To
change the story, add a step that marks where the change begins, as `start_asking` does for big
days. To reword only the eulogy, add an `Edition`, and make it the newest. An older build skips an
`edition` field that it doesn't have, but can't read a life with a step or an edition that's new to
it.

## Limits

- A plan doesn't change with its vow's circumstance, so Bi's walk to school can rest on "I never
  hurry after dark".
- A plan has one story of its upset, even after it has come good.
- A scene can deny an earlier one, as "You have never seen the sea" does after the voyage in "The
  tonic".
- Rule 2 covers only the six neighbors. The scooters flow around you whatever you swore, and bend
  earlier as plans of any kind pile up.
- The picture has you walking over the crossing even on a day when you went home.
- A finger can't bring up the label of a season, a lantern or a neighbor.
- A browser that's killed can forget the last few moves.
- A reload forgets the name and the vows until they're sworn.

## What's proved

These hold for any vows and any run of days. They cover what the game works out, and stop short of
what the page shows.

- **Plans (rules 2 and 3).** Every plan rests on a vow that you swore, and dates from a day on which
  its maker saw it kept. Outside its circumstance, no choice keeps a vow or breaks it. A neighbor
  has a habit just when they've seen it kept since its last break, and a stake just when they've
  seen that twice, and never holds a plan twice at once. A choice breaks one vow at most. That
  disturbs just the plans that stand on it, which are those worked out for the warning.
- **Conflicts (rule 4).** A scene counts as one just when every choice breaks a vow, and nobody gets
  through one without a break. Of the conflicts that the story considers, it picks the one whose
  gentlest choice disturbs the most plans.
- **Big days (rules 5 to 8).** The maker is there and the vow binds you. One choice keeps it at a
  price, and the other breaks it. Only a standing stake's is offered, and none is played twice. At
  most two neighbors are picked to ask, about one stake each, and none who's due is left out while
  there's room. After you take a door, just the askers whose day you didn't play are passed over,
  which changes no plan. A stake has come good just when you kept its vow on its big day, and it
  hasn't been made anew since.
- **Going home (rules 9 and 10).** You can do so just when it's one of the first fifteen seasons and
  some choice breaks no vow. It takes one season, plays no big day, and changes no plan, no count of
  vows kept or broken, and nothing that has come good.
- **Moving on.** A door leads to the scene that it offered. You leave a scene only by one of its
  choices or by going home, which is what's recorded, and nothing else changes a plan. The eulogy
  follows the sixteenth season's news.
- **The eulogy (rules 11 and 12).** Each vow's two lists have just the plans that stand, and just
  those that fell for good. Each big day that was played has one sentence, in order, and just the
  seasons at home are given. Nobody is said to have stopped asking about a day that you played, or
  never passed over. Just the standing stakes get tributes: the forgiving one, the one for no big
  day or the usual one, by what came of that day. A first edition always has the usual one.
- **Asking first (rule 16).** "Start over" and "Live another life" forget a life only after a yes,
  and nothing asks to save over a life that can't be read without one.

That the vows are about different actions isn't proved, but is checked as they're built and loaded.

## What's only tested

- **What the page shows is only tested,** including which step each button takes, the picture, the
  copied text, double clicks, keyboards and phones. Eighteen whole lives are held at every screen to
  a plain tally that uses none of the game's rules. The scripts in test/ look at what moves, and at
  contrast themes. Those themes and phones are emulated.
- **Tests alone say which doors a season has.** That includes whether a conflict or a big day ever
  comes up, who asks first, how passes are counted, that nobody is passed over in a season without
  doors, and that no scene comes again. Rule 4's collisions are tried for all 4,320 sets of vows.
- **Tests alone tie the words to the rules.** They cover when each circumstance holds, which action
  each choice counts as, that going home has no price, and which words go with each plan, big day
  and tribute. Whether the words fit is one reader's judgment. They also cover the rest of the
  eulogy: its opening, counts, prices, dates and wording, and whether a big day is told as kept.
- **Saving is only tested.** That covers reloads, other tabs, old lives and their editions, that a
  yes was about the same life, and that nothing else overwrites one. For rule 17, story/pasts.tests
  has fingerprints of 2,800 lives.

Nothing checks that an outcome fits its choice, that a plan's story fits its name, that a big day's
sentence fits its outcome, or that a scene suits its hour in ways that it doesn't name. A scene's
words never mention its onlookers.

## The code

| In site/src | What's there |
|-|-|
| rules/ | Vows, plans, who asks, and the search for conflicts |
| story/ | The scenes and all their words, the storyteller, the eulogy and the tributes |
| street/, panels/ | The picture, and the screens beside it |
| game.stet, saved.stet, draft.stet | The life, its saved text, and the vows being built |
| playing/ | The tests that play across screens, and their helpers |

A file's tests are beside it. In playing/ they're named for their rules: big days, going home,
tributes, saving, other tabs, old lives and unreadable lives.

The page uses Stet's look, icons, dialog, tabs, toasts and tooltips. It leaves out combobox, since a
choice of six fits a plain select, and extra/data_table, since a vow's plans are a short list with
nothing to sort. It leaves out shortcuts, since Tab and Enter reach every choice.
