# Just One More Lullaby

This web page plays a lullaby whose last chord a toddler can put off, though never past bedtime. A
parent writes a short tune, gives the toddler some tokens and sets a bedtime, which is counted in bars.

Every tune ends on the chord of C, which is called **home**. An **ending** is a place where the tune
comes home and sounds as if it could stop. Each token buys a **detour**, which is a few bars of stalling
just before an ending. The music gets softer with each detour, and the last chord still arrives exactly
on the bedtime bar. A diagram shows the detours nested inside the lullaby, and the page works out every
sample of the sound itself.

## Put a child to bed

Run this with Node 22.15 or later, and open http://127.0.0.1:8080. The page is written in Stet, whose
pages are experimental, and it has only been tried in Chromium.

    stet run --watch

On your first visit, the page has a tune of eight bars, five tokens and a bedtime of bar 22.

1. The caption beside Play says "22 bars, 0:39". Press **Play**.
2. In bar 4 the toddler says "Wait! I'm thirsty." The caption says "Water: Am turns up where C was due"
   and "Bar 4 of 22, at 82% volume".
3. After four more detours, it says "The home chord, at last" and "Bar 22 of 22, at 38% volume". The
   toddler is asleep.
4. Now let your own child do the stalling. Turn on **Let the toddler press**, press **Play**, and have
   them press **Bear** in bar 1. In bar 4 the toddler says "Wheeere's Beeear?"
5. At bar 22 the lullaby ends all the same. Beside both the waters and the stories, the page says
   "2 handed back: not asked for".

You can give or take tokens, move bedtime, and press any bar to play from there. To write your own tune,
press spots on the strip below the diagram, and pick a chord for each bar. The lullaby is kept in the
browser, and you can share it as a link or a WAV file.

## What's proved, and what's only tested

    stet prove           # proves the claims
    stet test            # runs the tests, some of which need Chromium
    stet test --scripts  # also presses the built page, and records its sound
    stet release         # writes the site to site/dist

The diagram and the sound are both made from one list of bars, the **score**. The proofs stop at the
score and its notes. They say nothing of a step that stops with an error, but laying out the chosen
detours, starting the toddler's night and spending a token that's in hand are proved never to do that.

These things are **proved**, for any tune, tokens and bedtime, and whatever the toddler presses.

- Every score keeps the rules under [Every score](#every-score).
- Endings, the chords that fit and each detour's notes are as [Tunes and detours](#tunes-and-detours)
  gives them. A chord holds just the melody notes that a musician would spell it with.
- With "Let the toddler press" off, a token is handed back only if each detour that it could buy doesn't
  fit, is already used, or is longer than the time that the chosen detours leave. The reason is true.
- With it on, the waiting, the rocking and the verses are as [the rules](#when-the-toddler-presses) say,
  and so are the detour that a press buys and its place. A press changes no bar up to the one that it
  counts as made in. It's refused only if it could buy nothing, and then changes nothing, and the reason
  is true.
- Setting a note or a chord, or adding a bar, leaves the rest of the tune alone. Removing the last bar only
  gives the one before it the home chord. A change of beats drops just as many notes as were counted, and
  moves no others.
- Every bar is sounded, and each note is struck within its own bar. A music box plays just the melody, on
  its beats, and a harp only notes of the bar's chord, with the root first. Every note is scaled by its
  bar's volume, and never to nothing.
- A finger makes at most one tap, and lifting it leaves the other fingers on that button as they were.

Everything else is **only tested**.

- The search always gives an answer, spends as many tokens as possible, and then leaves the fewest spare
  bars. It's compared with an exhaustive search on generated tunes.
- Tests cover counting the free bars, on which a press's choice and its refusal depend, and picking the
  bar that it counts as made in. They also cover when a night ends or starts afresh, and what's a tap.
- Tests check each note's octave and strength, and so that a detour really sounds softer. They also check
  the harp's flats, pattern and damping, and the samples' pitch, timing and clipping.
- Page tests, which have a fake speaker, read back all that the page shows, saves and downloads. They
  compare the diagram with the score on generated tunes.
- Scripts record the built page in Chromium. The sound has to match the download sample for sample, even
  through a press, and never be two playings at once. It has to stay silent after Stop, a pause or leaving
  the page. The scripts for Back turn finalizers off, so that the page is always restored and never loaded
  afresh.
- Other scripts check that each control stays under the finger, from 320 to 1280 pixels wide, and that
  the strip can be read with high contrast on.

Touches and high contrast are Chromium's emulation, and no real phone has been tried. Nothing checks that
it sounds good, or that the rules suit a musician's ear.

## Rules that must always hold

### Every score

- It has exactly as many bars as bedtime, and the last is the tune's own, on the home chord.
- Taking out all that was added leaves the original bars, in order and at full volume.
- Each detour costs one token of its kind, and is played once and whole. It comes before the ending that
  it stalls, with only other detours or waiting in between. No ending is stalled twice in the same way.
- Each detour's opening chord fits the bar that really comes before it, and is never the home chord.
- Every token is heard as a detour, is still in hand, or is handed back.
- The volume starts at 100%. It drops by at least a tenth wherever a detour begins, changes nowhere else,
  and is never below 10%.
- The bars that the tune and its planned detours can't fill are **spare**, and all come before the
  lullaby. They hold as many **verses** as fit, each of which is the whole tune, note for note and at full
  volume. What's left over is **rocking**, which comes first, on the home chord and with no melody, and
  is shorter than the tune.

### The page

- What's heard is always what's shown.
- The parent can always stop the music, so no control is locked while the toddler presses.
- No sound clips. Each is measured before it's played or saved, and turned down as a whole if need be. The
  toddler's night can't be known beforehand, so it's turned down from the sample that would clip.

## The other rules

### Tunes and detours

- A tune is in C, has 2 to 32 bars with one chord in each, and ends on C. There are up to four tokens of
  each kind. Bedtime is at most bar 80, and a tune that outgrows it pushes it later.
- An ending is a bar of C after G, G7 or F, in which the melody begins on a note of the chord and rests on
  it for more than half the bar. In the last bar, the melody may do anything.
- The last chord is the one in the last bar that the parent wrote, even if the tune ends G, C, C. If that
  bar is no ending, the tune still plays, but no token can stall it there. The page then asks for G, G7
  or F in the last bar but one, beside the list of endings or in place of an empty one.
- A detour's opening chord fits if it can follow the chord before it, and holds its bar's first note, if
  there is one. Dm, F, G, G7, Am and A♭ can follow G, G7 or F. Em and E♭ can follow only G, and Fm only F.
- A surprise chord is A♭, Am, Fm, F, Em or E♭, and is never the chord that's already playing.
- Each detour stops one step from home, so the next can stall it in turn.

| Token | Detour | Bars |
|-|-|-|
| A sip of water | The note that was due comes over a surprise chord, and the tune approaches again. | 2 |
| Another story | The approach is repeated. | 1 to 4 |
| A missing bear | The last phrase comes round again at half speed. | 2, 4 or 6 |

### Time to spare

- Detours grow to fill the time before bed. If bars are still spare, the page offers the earlier bedtime
  that leaves none.
- A verse costs no token, and nothing stalls it. The toddler stays awake through it, so its last bar is
  played like any other. The diagram and the caption call them "Verse 1", "Verse 2" and so on.
- The page's sum counts the verses' bars by themselves, and only the rocking is "to spare".

### When the toddler presses

- **Let the toddler press** is off at every load. With it on, the **night** starts with no detours, and
  the buttons Water, Story and Bear buy them while it plays. The rocking and the verses stay as they
  are with it off.
- The bars that detours would have filled are **waiting**. They come just before the last bar, on the
  chord of the tune's last bar but one and with no melody, and only detours come between them and the last
  bar. Those that come after both the sounding bar and the last detour are **free**.
- A tap counts once, as the finger lifts, however long it was held and whatever other fingers are resting.
  A finger that slides, as to scroll the page, buys nothing.
- A press buys one detour, and uses up as many free bars. It goes to the lullaby's first ending not yet
  begun that has one which fits, is unused and is no longer than the free bars. There it takes the longest
  that leaves two free bars for each token that's then in hand, or else the shortest. Among surprises it
  takes the first in the list of endings. It buys the same in any spare bar.
- The detour follows any others at its ending. At the last bar it takes the earliest free bars.
- A press changes only bars that haven't begun, so the music goes on. If the browser has no time to change
  the next bar, as may happen in a bar's last half second, the press counts as made in that next bar.
- If nothing can be bought, the token stays in hand. The page gives the reason, counting only endings not
  yet begun, until the next press, playing or change. A button with no token does nothing at all.
- At the last bar, the tokens in hand are handed back as not asked for. They're in hand again if the night
  is played from an earlier bar.
- The night is kept after Stop, an interruption or bedtime, and pressing a bar plays it from there. It
  starts afresh at Play, at a turn of its switch, and at a change of the tune, tokens, bedtime or tempo.
- A press is no edit, so saves, links and Undo know nothing of it.

### Removing the detours

- **Remove the detours** leaves the tune once, with no rocking, verses or waiting.
- It's turned off by changing the tune, the tokens or bedtime, and by turning **Let the toddler press**
  either way. A change of tempo leaves it on.
- The toddler's buttons don't work meanwhile. Turning it off by hand brings the same night back, even if
  Play was pressed to hear the tune alone.

### Stopping

- The lullaby or Listen stops at Stop, at any change, and at an **interruption**. That's when the device
  pauses the sound, as a phone may for a call, or when the page is left or frozen in the background. A
  tab that's merely hidden keeps playing.
- After an interruption nothing that was sounding comes back, not even a fade or a single note. If the
  lullaby was playing, the page names the bar that was lit, until the next playing or change. Once the
  last bar is over, nothing is said and the toddler sleeps on.
- A browser that makes no sound from the start still lets you watch.

### Editing and saving

- One lullaby is kept. The page asks before a song or a link replaces it, unless it's a song that hasn't
  been changed. A song keeps the tokens, and a link brings its own.
- A link or a saved lullaby that isn't within the limits is refused, and the page says so. A saved one is
  then kept in the browser's storage, under "evening.unread", before it's written over.
- A change of Beats asks first if it would drop notes, and says how many. Keeping them, or closing the
  question, changes nothing. The question closes if the tune changes meanwhile, as from another tab.
- Undo takes back one edit to the tune, such as dropping those notes, or all that a song or a link
  replaced. It forgets its steps at a reload, or when another tab makes a change.

### The screen

- The diagram draws each detour inside the one before it at the same ending, along with any waiting that
  comes between the two. The arrow keys go from bar to bar.
- A box's name is shown whole, or else just its icon is. What a detour does, as in "a surprise chord", is
  likewise whole or left out.
- While the last bar is out of sight, or partly so, a button at the diagram's right edge names it and
  scrolls to it. The diagram stays there for a few seconds before it follows the music again.
- The control that was used stays where it is on the screen, unless it goes away, as a bedtime offer does.
  The page scrolls to make up for whatever grows or shrinks. If it can't scroll that far, it leaves blank
  space at its top or its end, until that's scrolled out of sight. A bar that's pressed in the diagram
  stays put until the music goes on to the next. **Add a bar** slides the strip to show the new bar.
- With high contrast on, the strip takes the theme's colors. A note is a disc, an empty spot is a dot, the
  rows that suit the chord are shaded, and the bar that Listen is playing is highlighted.

## Known limits

- A box's name can be partly hidden by the diagram's edge, or by the button that names bedtime, even
  before any scrolling.
- A stray press during the toddler's night can edit the tune, since the editor stays unlocked. Undo takes
  that back, but not after a reload.
- A browser that's killed may lose the latest edits, up to about a minute of them.
- Back may load the page afresh, as the browser chooses. The toddler's night is then gone, and no bar is
  named.
- The page can act on a pause only once the browser tells it, so one that's already over by then stops
  the music late.

## The code

Each name below is a .stet file in site/src, with any styles and tests beside it. The tests share
helpers.tests and page_helpers.tests.

| Subject | Files |
|-|-|
| The tune and its edits | `music`, `tune`, `notation`, `harmony`, `typing`, `songbook` |
| Choosing the detours | `endings`, `detours`, `plan`, `search`, `evening` |
| Laying out the bars | `score`, `score_proofs`, `night`, `night_proofs` |
| Making the sound | `arrangement`, `synth`, `delivery`, `wav`, `speaker`, `bar_queue` |
| Saving, changes and Undo | `saved`, `edits`, `history` |
| The two questions | `replacing`, `trimming` |
| Tonight's state | `toddler`, `showing`, `player` |
| The page and its words | `app`, `bargain`, `sharing`, `words`, `token_icon` |
| The bedroom | `scene`, `nursery`, `bed` |
| Play, the buttons and the diagram | `tonight`, `toddler_buttons`, `taps`, `nesting`, `diagram` |
| The editor | `editor`, `roll`, `findings` |
| The browser's window | `leaving`, `sight`, `scrolling`, `steady` |

The scripts are in site/test, and each name begins with its subject. The `pause_` scripts have the device
pause the sound, the `leave_` ones leave the page, the `night_` ones press the toddler's buttons while it
plays, and the `steady_` ones check that controls stay put.

The page uses Stet's look, icons, menus, dialog, toasts, shortcuts, list_keys and extra/undo. It leaves
out extra/tree_view, which draws rows to open and close, because the diagram has to show time from left
to right. The melody does without list_keys, because there Up and Down change a note while Left and
Right move, and letters are notes.
