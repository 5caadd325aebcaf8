# Three Things I Never Do

A short story game. You move to Tamarind Lane with three vows, such as "I never hurry" or "I never
refuse tea in the rain". Neighbors who see you keep one begin to steer around it, and then to depend
on it. The story looks for occasions where your vows collide, and your eulogy tells what rested on
each.

It's a page of HTML and SVG, written in Stet. Stet's pages are experimental, and this one has only
been tried in Chromium.

    stet run --watch    # serves it at http://127.0.0.1:8080 (needs Node 22.15 or later)
    stet test           # runs the tests, a few of them in Chromium
    stet prove          # proves the claims
    stet release        # writes the site to site/dist

## How to play

Build three vows from six actions and six circumstances. A life is sixteen seasons. In most of them
you choose whose door to go to, and then what to do there.

Each vow is a cord over the lane, and each plan that rests on it is a lantern above its maker's
house. Every choice says beforehand which plans it would disturb. The cards under the picture list
the plans, and when each neighbor saw the vow kept. Your life is saved in the browser as you go.

## The rules

The first three are the brief's.

1. **A neighbor relies on a vow only after seeing it kept.** They have to be there, on a day when the
   vow's circumstance holds and you could have broken it.
2. **A scene is presented as a conflict only when every available action breaks a vow.**
3. **Breaking a vow disturbs exactly the plans that depended on it at that moment.** Word gets round,
   so that includes the plans of neighbors who weren't there.
4. One sighting makes a habit, and a second makes a stake. After a break, everyone starts again from
   nothing, and can make the same plans anew.
5. Outside its circumstance, a vow can be neither kept nor broken.
6. The three vows are about three different actions.
7. Each pair of vows collides once, and in the last season all three do. The exception is a vow for
   the morning and one for the night, which never meet.

## What's proved

These hold for any vows and any run of days. The claims are in site/src/rules.

- Every plan dates from a day on which its maker was present, the vow's circumstance held, and you
  passed up a way to break it. Everyone who sees that has a plan resting on the vow afterwards.
- A day disturbs each standing plan whose vow it breaks, and changes no other. Those are the same
  plans that `at_risk` lists beforehand, from which the warning is written.
- `is_conflict` is true just when every action breaks a vow.
- The search for a conflict returns only a conflict, and finds one if any of its candidates is.

## What's only tested

- That each circumstance holds when its words say, and that to break a vow is to do its action in
  its circumstance. The proofs take those as given.
- Rule 4, against a plain count of sightings, and rules 6 and 7. The candidates that the search is
  given, and its preference for the hardest conflict.
- Everything that the page shows: the conflict banner, the warnings, the lanterns, the counts and the
  eulogy. Tests read them back from one life that was worked out by hand. Six more lives, with random
  vows, check that what happens is what the page said would happen.
- Saving, reloading, two tabs, double clicks, and a phone's width.
- That no scooter touches the walker, in ten minutes of traffic.

Nothing checks that a scene's prose fits the action that it's marked with.

## The code

| In site/src | What's there |
|-|-|
| rules/ | Vows, occasions, plans and the search for conflicts |
| story/ | The scenes, the neighbors' plans in words, the storyteller and the eulogy |
| street/ | The picture |
| panels/ | The screens beside it |
| game.stet, draft.stet | The saved life, and the vows that are being built |

A saved life is just its vows, a seed and the steps taken, and is replayed through the rules. So
adding or reordering scenes changes the story of a life that's already under way.

The page uses Stet's look, icons, dialog, tabs, toasts and tooltips. It leaves out combobox, since a
choice of six fits a plain select, and extra/data_table, since a vow's plans are a short list of
sentences with nothing to sort. It leaves out shortcuts, since Tab and Enter reach every choice.
