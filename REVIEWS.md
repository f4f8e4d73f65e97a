# Reviews

## 2027-01-08, at ff89bfa

**No bug found.**

Tried on the built page, in Chromium:

- The ticket's six cases, and about 3,000 random steps in windows from 320 to 2560 pixels wide: adding, rewording, removing, moving, unpicking, sliding, dragging and reloading. After each, the words, the verdict, the account, the needle's word and the graph's names matched a separate model, and no button covered a word.
- Odd names and text, such as "Cat", "check", a lone "?", accents, emoji and invisible marks. A 200,000-character paste is refused in about 3 seconds. The largest speech, of 9,108 words, opens in about one.
- Links that were cut, re-escaped or given extra parameters, a link pasted over unsent work and then Back, and Copy link.
- Double clicks and taps, drags that are cancelled or end where they began, and 500 quick changes of a slider.

For the owner to decide:

1. **Two taps on Remove can remove two people.** At 390 pixels, add three guests, the first two of one line each, and tap the first Remove twice, 0.45 s apart. The second guest's button has moved under the finger, so both go. A quicker double tap, or a double click, removes only one. The ticket settles that Remove needs no undo, but may not have had this in mind.
2. **A scroll that starts on a slider moves it.** At 390 pixels, swipe up from the right end of "Width of the legs". The page scrolls, and the legs go from slim to flares. The evening's slider does the same. That's how the browser's sliders behave, and only the graph guards against it.
3. **Thread that was given back is used again by a change that undoes nothing.** Drag to notch 380 and unpick the committee, the agent and the cat, which leaves 23.8 m used. Set rambling to 10, and it's 26.7 m. README.md promises that jump only for undoing.
4. **A link whose `=` and `&` have all been escaped,** as in `#v%3D2%26legs…`, opens the usual speech with no notice, so its reader can't tell that anything was lost.
5. **The layout is tight in a wider font,** which README.md names as untried. In DejaVu Serif at 900 by 620, the opening verdict spills over the top and bottom of its label. At 320 pixels with a scroll bar, a one-line guest's Later touches their scissors. Everything could still be read.
6. **At 320 pixels with a scroll bar, the bar can cover the bottom of the focused button.** Add Ann, move her up to the greeting, drag to the end, and press Enter on "Move Ann later". At 640 pixels high, 6 of its 24 pixels are hidden. It didn't happen in a phone's window, which has no scroll bar.

## 2027-01-08, at ec6c672

**Two bugs found,** both in how the page is shown. I found none in the figures, the words or the links.

1. **In high-contrast mode, all four sliders are invisible.**
   - *Input:* open the plain address with forced colours, as Windows' contrast themes give. I used Chromium's `--force-high-contrast`, and its emulation of the light and dark themes.
   - *Right answer:* each slider shows a track and a thumb, as the buttons still show their outlines. SPEC.md has the visitor slide the three settings and drag through the evening.
   - *What it did:* there's only blank cloth under "Width of the legs", "Fineness of the knit", "How much he rambles" and "Drag through the evening". A slider gets an outline while it has the keyboard's focus, and works then. Someone with a mouse sees nothing to take hold of.
2. **On paper, and at one zoomed width, the needle is in the wrong word.**
   - *Input:* open the plain address at 1280 by 720, drag to notch 200, and print to an A4 PDF. Or, on the screen, zoom to 110% and make the window exactly 990 pixels wide.
   - *Right answer:* the needle is where the stitches stop, in the rivals' "were". SPEC.md says that the man, graph and speech agree at every moment.
   - *What it did:* the stitches stop in "were", but the needle and its thread are two lines lower, at the teacher's unstitched "Now,". The man and the speech are also squeezed side by side into the narrow cloth, at about half size. Windows of 989 and 991 pixels get their proper layouts, as do those on each side of the change at 125% and 150%.

Also tried on the built page, in Chromium, where the last review hadn't looked:

- Leaving for another page and coming Back, with and without the browser's cache of pages, and Back, Forward and a reload among pasted links.
- Composing an accent with a dead key, Escape in the middle of that, undo, and typing in the middle of a field. The open form kept its text through unpicking, rambling, resizing, playing and Copy link. Holding Enter moves or removes just once.
- How each letter, digit and accent looks when it's stitched.
- The labels inside the graph, in 600 speeches and knits at both 390 and 1280 pixels, where none overlapped. The verdict with 12 awkward words in 12 windows, where it always fitted.
- Turning a phone or a tablet, a pinch, and Tab in windows down to 320 by 256.
- His pace, which holds on a processor that's six times slower, and drops by about a quarter in a speech of 9,000 words.

For the owner to decide:

1. **A second click on Earlier or Later can undo the first.** Add Ann and then Bob, of one line each, and click "Move Bob earlier" twice, 0.7 s apart, without moving the mouse. Ann's Earlier has come under the pointer, so Bob ends where he began. The focus does follow him, as the ticket asks.
2. **With the browser's type set to 24 pixels, buttons overlap.** On a phone 320 pixels wide, move Ann up to the greeting. Her Earlier lies over part of her scissors, and her Later hangs off the cloth, so the page scrolls sideways. At 1366 by 650, the rivals' and the teacher's scissors overlap by 10 pixels.
3. **A guest can be called "the cat",** and a screen reader then hears two buttons called "Unpick the cat". Only "cat" is refused.
4. **A huge link freezes the tab before it's refused.** One whose `says` has 1.5 million characters took 23 seconds, even with a wrong checksum. Someone would have to make it on purpose.
5. **README.md says that the man and the speech stay above the bar from 620 pixels high,** and makes no exception for guests. With Ann and Tom at 1280 by 720, his mother's paragraph needs a scroll. An earlier ticket allowed that, so it's probably the sentence that should change.
