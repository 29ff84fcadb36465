# Just One More Lullaby

Write a short lullaby, and give a toddler tokens for putting off its last chord. The page finds the
places where the tune is about to end, and spends each token on a musical way of stalling.

| Token | Detour | Bars |
|-|-|-|
| A sip of water | The note that was due comes over a surprise chord, and the tune approaches again | 2 |
| Another story | The approach is repeated | 1 to 4 |
| A missing bear | The last phrase comes round again at half speed | 2, 4 or 6 |

Press **Play**, or any bar of the diagram. Give or take tokens and move bedtime to see the detours
rearrange themselves. Below that, press spots on the strip to write a melody, and pick a chord for
each bar. The lullaby is kept in the browser, and can be shared as a link or a WAV file. The page
works out every sample of the sound itself.

    stet run --watch    # serves it at http://127.0.0.1:8080, and needs Node 22.15 or later
    stet test           # some of the tests need Chromium
    stet prove
    stet release        # writes the site to site/dist

It's written in Stet, whose pages are experimental. It has only been tried in Chromium.

## Where the brief is silent

- **Time to spare.** Detours grow to fill the time before bed. If they still can't, the lullaby
  starts late, after some bars of rocking on the home chord with no melody. The page then offers an
  earlier bedtime. **Remove the detours** takes the rocking away too.
- **An ending** is a bar of C after G, G7 or F, in which the melody rests on a note of the chord for
  more than half the bar, or runs out.
- **An opening chord fits** if it can follow the chord before it, and holds the first note that's
  sung over it. Dm, F, G, G7, Am and A♭ can follow G, G7 or F. Em and E♭ can follow only G, and Fm
  only F. There are no other pairs, so the home chord never fits.
- **Nesting.** Each detour stops one step from home, so the next can stall it in turn. The diagram
  draws that one inside it. No ending is stalled twice in the same way.
- **Limits.** A tune is in C, has 2 to 32 bars with one chord in each, and ends on C. There are up to
  four tokens of each kind. Bedtime is at most bar 80, and a tune that outgrows it pushes it later.
- **Any change stops the music,** so that what's heard is always what's shown.

## What's proved

These hold of the score, which is the list of bars that the diagram and the sound are made from, for
every tune, set of tokens and bedtime. The claims are in score.stet and plan.stet.

- The score has exactly as many bars as bedtime, and the last is the tune's own, on the home chord.
- Taking out the detours and the rocking leaves the original bars, in order.
- Each detour's opening chord fits the bar that really comes before it, and is never the home chord.
- Every token is either heard as a detour of its kind or handed back. One is handed back only if
  each detour that it could buy doesn't fit, is already used, or is longer than the time that's left.
- Each detour adds one delay and nothing else does, and each number of delays has a lower volume
  than the one before.

## What's only tested

- The musical judgments that the proofs rely on: which bars are endings, which notes a chord holds,
  which chords fit, and the notes that each detour plays.
- That the search spends as many tokens as possible, and then leaves the fewest spare bars. It's
  compared with an exhaustive one on generated tunes.
- The sound, from the score to its samples: pitch, timing, softening and headroom.
- Everything on the page, including the diagram, the reasons for handing a token back, the editor,
  saving and links. Those tests use a fake speaker, so no test covers speaker.stet, which passes the
  samples to the browser.

## The code

It's all in site/src.

| | |
|-|-|
| The rules | music, tune, endings, detours, plan, search and score, in that order |
| The sound | arrangement, synth, wav and speaker |
| The state | evening, state and player |
| The views | app, bargain, tonight, diagram, nursery, toddler, editor, roll, findings and sharing |

It uses Stet's look, icons, menus, dialog, toasts, shortcuts and extra/undo. It leaves out
extra/tree_view, which draws rows to open and close, because the diagram has to show time from left
to right. It leaves out widgets/list_keys, because in the melody Up and Down change a note while
Left and Right move, and letters are notes.
