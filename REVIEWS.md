# Reviews

## 2027-01-09, of ba0d69d

I drove the built page in Chromium 156, at 1280, 390 and 320 wide, and found one bug. No real phone
was tried.

### Bug: after Back and Forward, the music resumes by itself, out of step and even with no Stop button

**Input.** On a fresh page, press Play. In bar 3, go to another page in the same tab. Wait, and come
back with the browser's Back button. Leaving by Back and returning by Forward does the same, and a
toddler who holds the phone can do that with a swipe. The browser has to restore the page and not
load it again, as Chromium did each time with the server in site/test/support.

**The right answer.** The browser pauses the sound while the page is away. README.md says that the
lullaby or Listen then stops, that nothing that was sounding comes back, and that the page names the
bar. It also says that what's heard is always what's shown, and that the parent must always be able
to stop it. SPEC.md says that the final home chord arrives exactly on the bedtime bar.

**What it did.** Each time, the music went on from bar 3 at full volume, with nothing pressed and no
word of an interruption. I found that bar by matching the loudspeaker's recording with the download.

| Time away | What the page showed while bar 3 sounded |
|-|-|
| 11 s | Bar 9 was lit. It stayed six bars ahead, so the toddler fell asleep at about the sound's bar 16. |
| 45 s | The toddler was asleep, no bar was lit, and the button said Play. The music went on for 35 s more, with no Stop button. |
| 45 s, with "Let the toddler press" on | The same, and all five tokens had been handed back as not asked for. |
| 15 s, during Listen | The button said Listen again, and not Enough. |

### For the owner to decide

README.md names each of these gaps, and I saw each happen.

- **Names are still cut short at some bedtimes, before any scrolling.** README.md says only that it
  happens as the diagram scrolls. With the first lullaby at 390 wide, bedtime 28 shows "Th" for "The
  lullaby", and 36 shows a third of "Verse 1", both under the button that names bedtime. Of the 73
  bedtimes, 10 cut a name at 390 and 9 at 1280, by that button or the diagram's edge. The ticket's
  bedtime of 50 isn't one of them.
- **A toddler's stray press can change the tune for good.** The editor stays unlocked, as the ticket
  asks. During a night, I pressed "Remove the last bar", which doesn't ask, and reloaded. The bar was
  gone, the G7 before it had become C, and Undo was disabled.
- **A browser that's killed loses edits without a word.** I wrote eight notes in 20 s and killed
  Chromium. Six were gone when it opened again.

### What I tried that held

- The proved rules, on the built page, against a model that I wrote from README.md. That was 318
  generated tunes in every meter, of 2 to 32 bars, and 1,614 presses in bars picked at random. Every
  bar's chord, melody and box agreed, as did the volume of each bar with notes, the sum, the coins,
  the reason for a refused press, and what "Remove the detours" leaves.
- The first lullaby at bedtimes 22, 30, 31, 50 and 80, the captions of its verses, and a press in one.
- Typing in bursts and on a slowed processor, Undo and Redo across a song, and closing each question.
- Links that were percent-encoded, cut short, opened twice or opened over another's question.
- A save that was cut short, and another tab's edits while this one was frozen or away. None was lost.
- The longest night, at 5:20. Play and the download each took 0.6 s or less, and it didn't clip.
