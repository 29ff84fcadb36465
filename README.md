# Just One More Lullaby

Write a short lullaby, and give a toddler tokens for putting off its last chord. The page finds the
places where the tune is about to end, and spends each token on a musical way of stalling.

| Token | Detour | Bars |
|-|-|-|
| A sip of water | The note that was due comes over a surprise chord, and the tune approaches again | 2 |
| Another story | The approach is repeated | 1 to 4 |
| A missing bear | The last phrase comes round again at half speed | 2, 4 or 6 |

Press **Play**, or any bar of the diagram, where the arrow keys go from bar to bar. Give or take
tokens and move bedtime to see the detours rearrange themselves. Below that, press spots on the strip
to write a melody, and pick a chord for each bar. The lullaby is kept in the browser, and can be
shared as a link or a WAV file. The page works out every sample of the sound itself.

    stet run --watch     # serves it at http://127.0.0.1:8080, and needs Node 22.15 or later
    stet test            # some of the tests need Chromium
    stet test --scripts  # also presses the built page, and records its sound
    stet prove
    stet release         # writes the site to site/dist

It's written in Stet, whose pages are experimental. It has only been tried in Chromium.

## When there's time to spare

Detours grow to fill the time before bed. The bars that they still can't fill are **spare**, and hold
as many whole **verses** as fit. What's left over is **rocking**, on the home chord with no melody, so
that's always shorter than the tune. The rocking comes first, then the verses, and then the lullaby
with its detours.

- **A verse** is the tune from its first bar to its last, note for note and at full volume. It costs
  no token, and nothing stalls it. The toddler listens, and stays awake, so its last bar is played like
  any other, and not as the night's last chord.
- **The diagram and the caption** call them "Verse 1", "Verse 2" and so on. Their bars can be pressed,
  and are in the download.
- **The sum** counts the verses' bars by themselves, and only the rocking is "to spare".
- **A bedtime is never refused** for being late. The page offers the earlier one that leaves no spare
  bars, and so neither rocking nor verses.
- **Remove the detours** takes the rocking and the verses away too, which leaves the tune once.

## When the toddler presses

Turn on **Let the toddler press**, which is off at every load, and hand over the phone. The night
then starts with no detours, and the buttons Water, Story and Bear buy them while it plays.

- **Waiting.** The rocking and the verses are the same as with the switch off. The bars that detours
  would have filled wait just before the last bar, on the chord of the tune's last bar but one, with no
  melody. Those that come after both the sounding bar and the last detour are **free**.
- **A tap** counts once, as the finger lifts, whatever other fingers are resting and however long it
  was held. A finger that slides, as to scroll the page, buys nothing.
- **A press** buys one detour, and uses up as many free bars. It goes to the first ending not yet begun
  that has one which fits, is unused and is no longer than the free bars. There it takes the longest
  that leaves two free bars for each token that's then in hand, or else the shortest. Among surprises
  it takes the first in the list of endings. A press in a bar's last half second may count as made in
  the next bar. A verse's endings don't count, so a press during a verse buys what it would during
  the rocking.
- **The detour** follows any others at its ending. At the last bar it takes the earliest free bars.
  It's drawn inside the ending's detour before it, and so is any waiting that comes between the two.
- **If nothing can be bought,** the token stays in hand. The page gives the reason, counting only
  endings not yet begun, until the next press, playing or change. A button with no token does nothing,
  so it leaves that sentence too.
- **At the last bar,** tokens still in hand are handed back as not asked for. They're in hand again if
  the night is played from an earlier bar.
- **The night stays** after Stop, an interruption or bedtime, and pressing a bar plays it from there.
  Play starts afresh. So does any change of the tune, tokens, bedtime or tempo, or turning the switch,
  which also turns **Remove the detours** off. A press is no edit, so saves, links and Undo know
  nothing of it.
- **Remove the detours** removes the waiting too, and the buttons don't work meanwhile. Turning it off
  brings the same night back, even if Play was pressed to hear the tune alone.
- **The other controls stay unlocked** all night, since the parent must always be able to stop it.

## Where the brief is silent

- **An ending** is a bar of C after G, G7 or F, in which the melody begins on a note of the chord
  and rests on it for more than half the bar. In the last bar, the melody may do anything.
- **The last chord** is the one in the last bar that the parent wrote, even if the tune ends G, C, C.
  No token can stall it unless that bar is an ending. If it isn't, the tune still plays, and the page
  asks for G, G7 or F in the last bar but one. It does so beside the list of endings, or in place of
  the list if there are none.
- **An opening chord fits** if it can follow the chord before it, and holds its bar's first note, if
  there is one. Dm, F, G, G7, Am and A♭ can follow G, G7 or F. Em and E♭ can follow only G, and Fm
  only F. There are no other pairs, so the home chord never fits.
- **A surprise chord** is A♭, Am, Fm, F, Em or E♭, and is never the chord that's already playing.
- **Nesting.** Each detour stops one step from home, so the next can stall it in turn. The diagram
  draws that one inside it. No ending is stalled twice in the same way.
- **A box's name** in the diagram is shown whole, or else just its icon is. What a detour does, as in
  "a surprise chord", is likewise whole or left out.
- **With high contrast on,** the strip takes the theme's colors. A note is a disc, an empty spot is a
  dot, the rows that suit the chord are shaded, and the bar that Listen is playing is highlighted.
- **Limits.** A tune is in C, has 2 to 32 bars with one chord in each, and ends on C. There are up to
  four tokens of each kind. Bedtime is at most bar 80, and a tune that outgrows it pushes it later.
- **Any change stops the music,** so that what's heard is always what's shown. A toddler's press
  doesn't, since it changes only bars that haven't begun.
- **The control that was used stays where it is on the screen,** unless it goes away, as a bedtime
  offer does. The page scrolls to make up for whatever grows or shrinks. If it can't scroll that far,
  it leaves blank space at its top or its end, until that's scrolled out of sight. A bar that's pressed
  in the diagram stays put until the music goes on to the next. **Add a bar** slides the strip sideways
  to show the new bar.
- **While the last bar is out of sight,** or partly so, a button at the diagram's right edge names it
  and scrolls to it. The diagram then stays there for a few seconds before it follows the music again.
- **If the device pauses the sound,** as a phone may for a call, the lullaby or Listen stops, as it
  does at Stop. Nothing that was sounding comes back, not even a fade or a single note. If the lullaby
  was playing, the page names the diagram's bar until the next playing or change. Once the last bar is
  over, nothing is said and the toddler sleeps on, though its chord may still have been ringing. The
  page can act only once the browser tells it, so a pause that's already over by then stops it late.
- **Leaving the page is such a pause,** and so is the browser's freezing it in the background. If Back
  or Forward restores the page, it's silent, and names the bar that was lit when it was left. A page
  that's loaded afresh starts as usual, and a tab that's merely hidden keeps playing.
- **A browser that makes no sound from the start** still lets you watch.
- **A change of Beats asks first if it would drop notes,** and says how many. Keeping them, or closing
  the question, changes nothing. Dropping them is one step for Undo. The question closes if the tune
  changes meanwhile, as from another tab. **Remove the last bar** doesn't ask.
- **One lullaby is kept.** The page asks before a song or a link replaces it, unless it's a song that
  hasn't been changed. A song keeps the tokens, and a link brings its own.
- **Undo** takes back an edit to the tune, or all that a song or a link replaced. It forgets its steps
  at a reload, or when another tab makes a change.

## Known limits

- **A box's name can be partly hidden** by the diagram's edge, or by the button that names bedtime, even
  before any scrolling.
- **A stray press during the toddler's night can edit the tune,** since the editor stays unlocked. Undo
  takes that back, but not after a reload.
- **A browser that's killed may lose the latest edits,** up to about a minute of them.
- **Back may load the page afresh,** as the browser chooses. The toddler's night is then gone, and no bar
  is named.

## What's proved

**The score** is the list of bars that the diagram and the sound are made from. The proofs stop at
the score and its notes. That the page shows and plays them, and keeps the two in step, is only tested.

**Every score** keeps these rules, for any tune, tokens and bedtime, and whatever the toddler presses.
The claims are in plan.stet, score.stet and night.stet.

- It has exactly as many bars as bedtime, and the last is the tune's own, on the home chord.
- Taking out the detours, waiting, verses and rocking leaves the original bars, in order and at full
  volume.
- Each detour costs one token of its kind, and is played once and whole. It comes before the ending
  that it stalls, with only other detours or waiting in between.
- Each detour's opening chord fits the bar that really comes before it, and is never the home chord.
- Rocking and verses take just the spare bars, all before the lullaby, so they move no detour.
- The rocking comes first, on the home chord and with no melody, and is shorter than the tune.
- Verses take all the other spare bars. Each is the whole tune, note for note and at full volume, with
  nothing in between, and they're numbered from 1.
- The volume starts at 100%. It drops by at least a tenth wherever a detour begins, and changes
  nowhere else. It's never below 10%.

**With "Let the toddler press" off,** every token is either heard as a detour or handed back, with a
true reason. One is handed back only if each detour that it could buy doesn't fit, is already used, or
is longer than the time that the chosen detours leave. That no other choice would have spent more
tokens is only tested.

**With "Let the toddler press" on,** these hold after any presses, in any bars and in any order.

- A press changes neither the bar that it counts as made in, nor any before that. Picking that bar
  is only tested.
- A press buys the detour that "When the toddler presses" describes, and puts it where that says. It's
  refused only if there's none. The night is then unchanged, and the reason is true. Which bars are
  free is proved, but counting them, on which the choice and the refusal depend, is only tested.
- Waiting has the chord of the tune's last bar but one, and no melody. Only detours come between it
  and the last bar.
- The rocking and the verses are the same as with the switch off, and no press changes or moves them.
  A press buys the same detour, in the same place, whichever of their bars it's made in.

**The musical rules** are just as "Where the brief is silent" and the table of tokens give them: which
bars are endings, which chords can follow which, which detours fit where, and the notes that each
plays. A chord holds just the melody notes that a musician would spell it with. The claims are in
music.stet, endings.stet and detours.stet.

**Edits** have their claims in tune.stet.

- Setting a note or a chord, or adding an empty bar, leaves the rest of the tune as it was.
- Removing the last bar gives the one before it the home chord, and changes nothing else.
- A change of beats drops exactly as many notes as are counted for its question, and the others stay
  where they were. That the page asks first is only tested.

**The notes** that are made from a score have their claims in arrangement.stet. A music box plays the
melody, and a harp the chords.

- Every bar is sounded, and each note is struck within its own bar, at any tempo that can be set.
- The music box plays just the bar's melody, on its beats. The harp plays only notes of the bar's
  chord, with the root on the first beat. That each note is in the right octave, and that the harp
  has the right flats, are only tested.
- Every note of both instruments is scaled by its bar's volume, and never down to nothing. Of two
  that are struck equally hard, the one after more detours is weaker.

**A finger** that lands on one of the toddler's buttons makes at most one tap, and lifting it leaves the
other fingers there as they were. The claims are in taps.stet. Telling a tap from a swipe, and that the
browser's click doesn't spend a second token, are only tested.

A proof says nothing of a step that stops with an error. Laying out the chosen detours as a score,
starting the toddler's night and spending a token that's in hand are proved never to do that.

## What's only tested

- That the search always gives an answer, spends as many tokens as possible, and then leaves the
  fewest spare bars. It's compared with an exhaustive one on generated tunes.
- How hard each note is struck before it's softened, and so that a detour really sounds softer. Also
  the harp's pattern and its flats, and when it's damped.
- The samples: each key's pitch, timing, twelve delays' softening, and that they don't clip.
- Everything on the page, including the words for a reason, the editor, Undo, saving and links. The
  diagram is read back and compared with the score on generated tunes. On fixed ones, the speaker is
  given that score, and the download has the diagram's melody and the same samples as Play.
- That no box cuts its own name short, which is measured in Chromium at 1280 and 390 wide.
- That the page makes a sound. site/test/sound_matches_download.mjs plays the built site in Chromium, and records what
  reaches the loudspeaker. That has to match the download, stop at Stop, and never be two playings at
  once.
- That the music goes on through a press. The night_ scripts press while it plays,
  also in a verse, before the sound has begun, on a bar line, on a busy page and in the longest night.
  What's recorded has to match the download made afterwards, sample for sample.
- When a night is kept or starts afresh, handing tokens back at the last bar, and the layout on a phone.
- That a pause stops it for good. The pause_ scripts suspend each kind
  of sound, resume it, and have to record silence. No real phone has been tried. The page tests use a
  fake speaker.
- That coming back starts no sound. leave_for_long_then_go_on.mjs leaves the first lullaby for up to 45 seconds, and
  leave_every_sound.mjs leaves and freezes the page during each kind of sound. Both have to record silence.
- That a control stays under the finger. steady_same_spot.mjs and steady_add_bar.mjs press one place on the screen
  again and again. The steady_every_control_ scripts use each kind of control at drawn scroll
  positions, from 320 to 1280 wide.
- What each tap, long press and swipe spends, with other fingers resting, in fingers.tests. The touches
  are Chromium's emulation.
- That the strip can be read with high contrast on. high_contrast.mjs reads every spot from a picture, with
  forced colors emulated, dark and light.

Nothing checks that it sounds good, or that these rules suit a musician's ear.

## What's checked as it runs

- A link or a saved lullaby is refused unless it's within the limits above, and the page says so. A
  saved one is then kept in the browser's storage, under "evening.unread", before it's written over.
- Each sound is measured before it's played or saved. One that would clip is turned down as a whole.
  The toddler's night can't be known beforehand, so it's turned down from the sample that would clip.
- A press is taken only if the browser has time to change the next bar. Otherwise it counts as made in
  that bar.

## The code

It's all in site/src.

| | |
|-|-|
| The rules | music, tune, endings, detours, plan, search, score and night, in that order |
| The sound | arrangement, synth, wav, bar_queue, leaving and speaker |
| The state | evening, state and player |
| The views | app, bargain, tonight, buttons, diagram, nursery, toddler, editor, roll, findings, question and sharing |
| The screen | sight, scrolling, steady and taps |

It uses Stet's look, icons, menus, dialog, toasts, shortcuts, list_keys and extra/undo. It leaves out
extra/tree_view, which draws rows to open and close, because the diagram has to show time from left
to right. The melody does without list_keys, because there Up and Down change a note while Left and
Right move, and letters are notes.
