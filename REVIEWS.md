# Reviews

## 2027-01-09, of ba0d69d

I drove the built page in Chromium 156, at 1280, 390 and 320 wide, and found one bug. No real phone
was tried.

### Bug: after Back and Forward, the music resumes by itself, out of step and even with no Stop button

**Input.** On a fresh page, press Play. In bar 3, go to another page in the same tab. Wait, and come
back with the browser's Back button. Leaving by Back and returning by Forward does the same, and a
toddler who holds the phone can do that with a swipe. The browser has to restore the page and not
load it again, as Chromium did each time with the server in site/test/support.

**The right answer.** The browser pauses the sound while the page is away. README.md says that the
lullaby or Listen then stops, that nothing that was sounding comes back, and that the page names the
bar. It also says that what's heard is always what's shown, and that the parent must always be able
to stop it. SPEC.md says that the final home chord arrives exactly on the bedtime bar.

**What it did.** Each time, the music went on from bar 3 at full volume, with nothing pressed and no
word of an interruption. I found that bar by matching the loudspeaker's recording with the download.

| Time away | What the page showed while bar 3 sounded |
|-|-|
| 11 s | Bar 9 was lit. It stayed six bars ahead, so the toddler fell asleep at about the sound's bar 16. |
| 45 s | The toddler was asleep, no bar was lit, and the button said Play. The music went on for 35 s more, with no Stop button. |
| 45 s, with "Let the toddler press" on | The same, and all five tokens had been handed back as not asked for. |
| 15 s, during Listen | The button said Listen again, and not Enough. |

### For the owner to decide

README.md names each of these gaps, and I saw each happen.

- **Names are still cut short at some bedtimes, before any scrolling.** README.md says only that it
  happens as the diagram scrolls. With the first lullaby at 390 wide, bedtime 28 shows "Th" for "The
  lullaby", and 36 shows a third of "Verse 1", both under the button that names bedtime. Of the 73
  bedtimes, 10 cut a name at 390 and 9 at 1280, by that button or the diagram's edge. The ticket's
  bedtime of 50 isn't one of them.
- **A toddler's stray press can change the tune for good.** The editor stays unlocked, as the ticket
  asks. During a night, I pressed "Remove the last bar", which doesn't ask, and reloaded. The bar was
  gone, the G7 before it had become C, and Undo was disabled.
- **A browser that's killed loses edits without a word.** I wrote eight notes in 20 s and killed
  Chromium. Six were gone when it opened again.

### What I tried that held

- The proved rules, on the built page, against a model that I wrote from README.md. That was 318
  generated tunes in every meter, of 2 to 32 bars, and 1,614 presses in bars picked at random. Every
  bar's chord, melody and box agreed, as did the volume of each bar with notes, the sum, the coins,
  the reason for a refused press, and what "Remove the detours" leaves.
- The first lullaby at bedtimes 22, 30, 31, 50 and 80, the captions of its verses, and a press in one.
- Typing in bursts and on a slowed processor, Undo and Redo across a song, and closing each question.
- Links that were percent-encoded, cut short, opened twice or opened over another's question.
- A save that was cut short, and another tab's edits while this one was frozen or away. None was lost.
- The longest night, at 5:20. Play and the download each took 0.6 s or less, and it didn't clip.

## 2027-01-09, a second review, of 9494356

The code is the same as above, so that bug is still open. I drove the built page in Chromium 156 with
mouse, touch and key events at places on the screen, and found three more bugs. No real phone was
tried. Each case starts on a fresh page, and its presses are at one place, 0.6 or 0.7 s apart.

### Bug: pressing "Add a bar" twice adds one bar, and writes over a note of the tune

**Input.** At 390 by 800, scroll down 800 pixels, so that "Add a bar" is about two thirds of the way
down the screen. Tap it twice.

**The right answer.** Ten bars, with the first eight as they were. README.md says that adding a bar
leaves the rest of the tune alone, and pressing + again is the only way to add several.

**What it did.** The first tap moved the page by 261 pixels, which put the strip under the finger.
The second changed bar 7's first note from G to A. That was saved, and the tune had nine bars.
Scrolled by 600, 700 or 900, the same note became low A, D or high D. At 1280 by 800, with no
scrolling, the second click wrote a low A in the new bar. With the button near the top of the screen,
both taps added a bar.

### Bug: an edit moves the controls, so that the next press makes a different edit

**The right answer.** A second press at the same place acts on the same control. The page itself says
"Press a spot to put a note there, and again to take it away."

**What it did.** With part of the diagram on the screen, what's below it jumped by 31 or 62 pixels.
A row of the strip is 22 high. Each wrong edit was saved.

| Window, and how far it's scrolled | Input | Right | What it did |
|-|-|-|-|
| 1280 by 800, 500 | Click G on bar 4's second beat, twice | No note there | Left a high C there |
| 1280 by 800, 500, or 1920 by 1080, 357 | Click the E that begins bar 4, twice | The E is back | Replaced it with A |
| 390 by 800, 700 | Tap "Remove the last bar" twice | Six bars | Left seven, and pressed "Suggest chords", which changed bar 6 from Dm to F |
| 390 by 800, 300 | Tap "Give a story token" three times | Four stories, and still two waters | Gave a third water as well |

At 1280 by 800, 39 of the first lullaby's 312 spots move the strip. In the first case, it did so even
with the page scrolled to its very end.

### Bug: with high contrast on, the strip shows no notes

**Input.** Open the page with forced colors, which a Windows contrast theme turns on. I used
Chromium's emulation of `forced-colors: active`.

**The right answer.** The melody can be seen, since SPEC.md has the parent enter it, and the strip is
the only place to do so.

**What it did.** The strip had only its labels and some upright lines. It showed none of the first
lullaby's 17 notes, no spots to press and no shaded rows. The diagram's notes were still shown.

### For the owner to decide

- **The toddler's buttons ignore a tap while another finger rests on the screen.** With one held at
  the picture's edge, Bear bought nothing, and gave no reason. That's usual for a button, but
  README.md has a toddler holding the phone. A long press with one finger worked.

### What I tried that held

- About 2,500 random steps by mouse, touch and keyboard, at 1280 and 390 wide, with songs, Undo,
  reloads and the toddler's presses among them. After each, I read the page back. It had as many bars
  as bedtime, the original tune, whole verses, short rocking and opening chords that fit. The strip,
  sliders, coins and sum agreed with the save or the diagram, and there was no error.
- 131 offers of an earlier or a later bedtime. Each left no spare bars, or no token short of time.
- A night in a hidden tab, and a press after the page was stuck for 8 s. The lit bar kept to the
  audio's clock. Stop and the toddler's buttons stayed put all night, at 320, 390 and 700 wide.
- Two downloads, one with twelve detours. Each grew softer as the detours went by.
- Back with a fresh load, which brought back no stale control. Links to a site in a subfolder, to
  index.html and with a query. Storage that's blocked or full, which the page reports.
- Undo of 260 edits, its key from each kind of control, and Escape from the question about beats.
- Two tunes of 32 bars with twelve tokens. A step of bedtime took under 50 ms. Forty presses of a bar
  took about 0.4 s each, and the memory was given back.
