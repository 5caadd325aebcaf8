# Three Things I Never Do

A short story game. You move to Tamarind Lane with three vows, such as "I never hurry" or "I never
refuse tea in the rain". Neighbors who see you keep one begin to steer around it, and then to depend
on it. The story looks for occasions where your vows collide, and your eulogy tells what rested on
each.

It's a page of HTML and SVG, written in Stet. Stet's pages are experimental, and this one has only
been tried in Chromium.

    stet run --watch    # serves it at http://127.0.0.1:8080 (needs Node 22.15 or later)
    stet test           # runs the tests, a few of them in Chromium
    stet test --scripts # also runs those in test/, on the built page
    stet prove          # proves the claims
    stet release        # writes the site to site/dist

## How to play

Build three vows from six actions and six circumstances. A life is sixteen seasons. In most of them
you choose whose door to go to, and then what to do there. If you'd sooner lose the season than pay
the price or break your word, you can turn round and go home.

Each vow is a cord over the lane, and each plan that rests on it is a lantern above its maker's
house. A habit's lantern is small and a stake's is large, whether they hang still, sway or tremble.
Every choice says beforehand which plans it would disturb. The cards under the picture list the
plans, and when each neighbor saw the vow kept. Your life is saved in the browser as you go, and the
page asks before it forgets one.

The bar of seasons has a cross for each in which you broke a vow, and a dot for each other that
you've lived. In a contrast theme they all take the text's color, and the seasons to come are
hollow.

A neighbor who has staked something on a vow comes to ask you to that plan's big day. Their door is
gold, and their bubble has a question mark. Keep the vow there, and their lantern becomes a star.

In the picture, each bubble leads to its own door. **A click or tap on a neighbor who's asking takes
their gold door, and never passes them over,** even while they're walking home. So does one on the
doorway around them. One on anyone else takes the usual door at their house, if it has one.

## The rules

The first three are the brief's.

1. **A neighbor relies on a vow only after seeing it kept.** They have to be there, on a day when
   the vow's circumstance holds and you could have broken it.
2. **A scene is presented as a conflict only when every available action breaks a vow.**
3. **Breaking a vow disturbs exactly the plans that depended on it at that moment.** Word gets
   round, so that includes the plans of neighbors who weren't there.
4. One sighting makes a habit, and a second makes a stake. After a break, everyone starts again from
   nothing, and can make the same plans anew.
5. Outside its circumstance, a vow can be neither kept nor broken.
6. The three vows are about three different actions.
7. Each pair of vows collides once, and in the last season all three do. The exception is a vow for
   the morning and one for the night, which never meet.

### Big days

8. Each of the 36 stakes has a scene of its own, its big day. The maker is there, the vow's
   circumstance holds, and no other vow is tested. You keep the vow at a price, or break it.
9. A stake is due from the season after it's made, while it stands, its big day hasn't been played,
   and it hasn't been passed over twice. Up to two due stakes get doors after the usual ones: the
   oldest first, then by house from the left, then in the order of your vows, and one to a neighbor.
   Nobody asks in a conflict or the flood. They do ask in a season that has only one usual door,
   which you'd otherwise be taken straight through.
10. **A big day is offered only for a stake that stands at that moment, and is played once in a life
    at most,** even if the stake is made anew.
11. Taking any other door passes a stake over, and so does going home from its own. Its next door is
    the last time of asking, and after a second pass the neighbor stops asking. A stake that's made
    anew starts with no passes. **Passing someone over disturbs no plan.** A pass counts even if you
    break the stake's vow behind the other door.
12. **A stake comes good only when you keep its vow on its own big day.** It still rests on the vow,
    and a break disturbs it like any other plan. Its star then hangs dark, and if it's made
    anew, it's an ordinary stake.
13. Under each vow, the eulogy tells its big days in order, kept or broken. It then says who stopped
    asking, and about what, unless that big day was played in the end. They're named once each, by
    house, even if the plan fell later.

### Saved lives

14. **No change may rewrite a saved life's past.** A life that was saved before there were big days
    keeps every season that it has lived, and a finished one keeps its eulogy word for word. Asking
    starts with the next doors that it shows, and no earlier season counts as a pass. Any saved life
    has the way home from the scene that it's in, or its next one. A life that had reached its
    eulogy before rules 20 to 22 keeps its old tributes, and every other life gets the new ones.

### Going home

15. Below its choices, a scene has a quieter way, "Turn round and go home", even if it tests no vow.
    The flood doesn't. **A conflict has no way home,** since that would be a way that breaks no vow.
16. Going home takes the season, and has no price. **It never counts as keeping a vow, or as
    breaking one. It makes no plan, disturbs none, and makes none come good.**
17. A scene that you went home from doesn't come again, unless it's a big day. That one hasn't been
    played, and everyone who was asking is passed over, its own maker included.
18. The news has the same words wherever you went home from, and then says who has stopped asking.
    The picture has each neighbor at their own door. In the bar of seasons it looks like a season in
    which no vow bound you, and its label says that you went home.
19. The eulogy gives the seasons in which you went home, in order, just before its last line.

### Tributes

20. A neighbor gives a tribute for each stake of theirs that stands at the end. **No tribute denies
    a big day that you played, or quotes one that you didn't,** except as rule 14 requires.
21. If you broke the vow on that stake's big day, the tribute owns that you let them down, and that
    they trusted you again. Each neighbor has one such tribute, whatever the vow.
22. If you never played its big day, the tribute quotes nothing that you'd have said only there. So
    Duc and Bi have other words for "I never tell a lie". Mr. Quang keeps his, since he hears "not
    yet" every month. So does Mai, whose "You said I was good enough" is read as the word that got
    her the loan, though you say it again on her big day.

### A life that can't be read

23. **No saved life is replaced without your yes.** If one can't be read, the builder says so, and
    swearing asks before it takes that life's place. Until you say yes, the saved text stays exactly
    as it was. With no saved life, there's no notice and no question.

## Limits

- A plan doesn't change with its vow's circumstance. There's one story for each neighbor and action,
  so Bi's walk to school can rest on "I never hurry after dark".
- A vow for the morning and one for the night are allowed, with a hint that it's a loophole. The
  flood then has a way that breaks nothing.
- The scooters flow around you whatever you swore, and bend earlier as plans of any kind pile up.
  Rule 1 is applied to the six neighbors alone.
- A plan has one story of its upset, even after it has come good. If you break the vow later, Bi
  sings to an empty chair, and that has to be read as another concert.
- The picture still has you walking over the crossing on a day when you went home.
- Vows that aren't sworn yet don't outlast a reload, and nor does the name.
- A finger can't bring up the label of a season, a lantern or a neighbor.
- A browser that's killed can forget the last few moves.
- A scene can deny an earlier one, as "You have never seen the sea" does after the voyage in "The
  tonic".

## What's proved

These hold for any vows and any run of days. The claims are in site/src/rules, site/src/story and
app.stet.

The proofs cover what the game works out, and stop short of the page. These are only tested:

- What the page shows, which step each button takes, and saving and reloading.
- When each circumstance holds, and which action each choice counts as.
- Which words go with each plan and each big day.
- Which doors a season has, and so whether a conflict or a big day ever comes up.
- Counting a stake's passes, and so when it's the last time of asking and who stops asking.

Within those bounds:

- **Rule 1.** Every plan rests on a vow that you swore. It dates from a day on which its maker was
  present, the vow's circumstance held, and you could have broken it but didn't.
- **Rule 2.** A scene counts as a conflict just when every choice breaks a vow, and nobody gets
  through one without breaking a vow. If any scene that the story considers is a conflict, it picks
  one: the one whose gentlest choice disturbs the most plans.
- **Rule 3.** Breaking a vow disturbs each plan that stands on it, and changes no other. They're the
  same plans that are worked out for the warning. A choice breaks one vow at most.
- **Rule 4.** A neighbor has a habit just when they've seen the vow kept since its last break, and a
  stake just when they've seen that twice. Nobody holds the same plan twice at once.
- **Rule 5.** Outside its circumstance, no choice keeps a vow or breaks it.
- **Rule 8.** On a big day, the maker is there and the vow's circumstance holds. One choice keeps
  the vow at a price, and the other breaks it.
- **Rule 9.** At most two due stakes are picked to ask, and never two of one neighbor's. While
  there's room, no neighbor with a due stake is left out. Who goes first is only tested.
- **Rule 10.** A big day is offered only for a stake that stands, and whose big day hasn't been
  played. No life plays the same one twice.
- **Rule 11.** When you take a door and make a choice, just the other stakes that had doors are
  passed over. If you go home instead, all that had doors are. A pass changes no plan. That nobody
  is passed over in a season without doors, such as a conflict, is only tested.
- **Rule 12.** A stake has come good just when you kept its vow on its own big day, and it hasn't
  been made anew since.
- **Rule 15.** You can go home from a scene just when it's in the first fifteen seasons and one of
  its choices breaks no vow.
- **Rule 16.** Going home takes one season. Every vow has been kept and broken as often as before,
  the plans are the same, and the same ones have come good. That it has no price is only tested.
- **Rule 17.** A big day that you went home from doesn't count as played, and its maker is passed
  over. That no other scene comes again is only tested.
- **Moving through the story.** A door leads to the scene that it offered. The only ways out of a
  scene are to make one of its choices or to go home, and that's what is recorded for the season.
  Nothing else changes a plan. The eulogy follows the sixteenth season's news.
- **Leaving.** "Start over" and "Live another life" forget a life only after a yes in a dialog.
  Nothing asks to save over a life that can't be read without such a yes either (rule 23). That the
  yes was about the same life, and that nothing else overwrites one, is only tested.
- **The eulogy's plans.** Under each vow, it names every plan that ever rested on it. One list has
  just those that stand at the end, and another just those that fell and weren't made again. A
  neighbor gives a tribute just when their stake stands at the end.
- **Which tribute is given (rules 20 to 22).** It's the forgiving one if you broke the vow on that
  stake's big day, the one for no big day if you never played it, and otherwise the usual one. In a
  first-edition eulogy it's always the usual one. What those tributes say, and which edition a life
  gets, are only tested.
- **The eulogy's seasons (rules 13 and 19).** Each big day that was played has one sentence, in
  order. Nobody is said to have stopped asking about a big day that you played, or never passed
  over. If you ever went home, the last paragraph but one gives just those seasons, in order.

The rest of the eulogy is only tested: its opening, counts and prices, the dates of breaks and big
days, whether a big day is told as kept or broken, how lists and seasons are worded, and all of the
copied text.

## What's checked at run time

Rule 6 is part of the type of a set of vows. A saved life that breaks it isn't loaded, and the
builder's changes are checked as they're made.

## What's only tested

- **What the page shows.** lives.tests plays twelve whole lives, which between them have each action
  in each circumstance, and six more that often go home. It holds them to a plain tally in
  bystander.tests, which goes by the page and the two lists below, and uses none of the game's
  rules. That covers the doors, who asks and whether for the last time, the conflict banner, the
  warnings, the way home, the witnesses' names and faces, the news, the lanterns and stars, the
  knots, the cards, the bar of seasons, and the eulogy's opening, counts, dates, lists, big days,
  who stopped asking, tributes, prices and seasons at home. going_home.tests has rule 18's picture.
- **Rule 14.** story/pasts.tests has a fingerprint of the seasons and eulogies of 300 lives, taken
  before there were big days, another of 2,000 lives with them, and a third of 500 that can go home.
  The 2,000 have one for each edition. panels/tributes.tests has which edition a saved life gets.
- **What the tributes say.** story/eulogy.tests takes all 36 stakes through each thing that can come
  of a big day. It goes by phrases such as "you said", and a reader's list of what's said elsewhere.
- **That a choice's mark fits its words.** story/readings.tests lists what all 156 choices read as,
  so a test fails if one is added, reworded or marked differently. It's one reader's judgment.
- **That the prose fits its staging.** story/staging.tests quotes the words that put each of a
  scene's cast in sight, and those that say what becomes of each cup of tea. That too is a reader's
  judgment. It also refuses a list of words for hours, weathers and seasons, in scenes and in plans.
- **That each plan has the right name,** against a list of all 72 in story/hopes.tests.
- **That each circumstance holds when its words say.**
- **Rule 7,** on one life for each of the 4,320 sets of vows, and on random lives.
- **Where a click on the picture leads, how large the lanterns are painted, and contrast themes.**
  street/clicks.tests has clicks and taps at rest. The scripts in test/ look at what page tests
  can't: people in the middle of a walk, the pixels of a running page, and forced colors, which are
  emulated.
- Saving, replaying and reloading, lives that can't be read, a tab that has fallen behind another,
  double clicks, reduced motion, a phone's width, and that a keyboard reaches the tooltips.
- That no scooter touches the walker, in ten minutes of traffic.

Nothing checks the rest of the prose: that an outcome fits its choice, that a scene suits its hour
in ways that it doesn't name, that a plan's story fits its name, or that a big day's sentence in the
eulogy fits its outcome. Onlookers who aren't in a scene's cast are listed and drawn, but its words
never mention them.

## The code

| In site/src | What's there |
|-|-|
| rules/ | Vows, occasions, plans, who asks, what rested on each vow, and the search for conflicts |
| story/ | The scenes, the big days, the neighbors' plans in words, the storyteller and the eulogy |
| street/ | The picture |
| panels/ | The screens beside it |
| game.stet, draft.stet | The saved life, and the vows that are being built |

A saved life is just its name, its vows, a seed, the steps taken and its eulogy's edition, and is
replayed through the rules. If another tab has changed the life without this one hearing of it, the
next click here only catches up. A yes to leaving, or to replacing a life that can't be read, does
nothing if another life has been saved since the question was asked.

So adding, reordering or recasting a scene would rewrite saved lives, and so would rewording what a
eulogy quotes. Rule 14 forbids that, and pasts.tests is there to catch it. Make such a change as big
days were made: the step `start_asking` marks where they begin in a life, and the steps before it
are replayed the old way. A build from before big days can't read a life that has this step, and
offers a fresh start. Going home needed no such mark, since it's a step of its own that no older
life has. A build from before it likewise can't read a life that has gone home.

To reword only the eulogy, add an `Edition`. Each step saves the newest one, so a finished life
keeps the one that it ended in. A build from before editions skips that field, and can still read
the life.

In the builder, picking another vow's action trades the two. Only the action that a list is left on
counts, so arrowing through it leaves the other vows alone.

The page uses Stet's look, icons, dialog, tabs, toasts and tooltips. It leaves out combobox, since a
choice of six fits a plain select, and extra/data_table, since a vow's plans are a short list of
sentences with nothing to sort. It leaves out shortcuts, since Tab and Enter reach every choice.
